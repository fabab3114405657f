#!/usr/bin/env python3
"""Tries the built tool on models that last a season or longer, at their real size."""
import hashlib
import itertools
import os
import subprocess
from concurrent.futures import ThreadPoolExecutor
from fractions import Fraction

TIME_LIMIT = 60  # seconds, for one command

# Each factor is caused by these others in its own week, and by itself the week before.
SAME_WEEK = dict(a="", b="a", c="ab", d="cb", e="d", f="dc", g="c", h="c", i="d")


def croprisk(*arguments, time_limit=TIME_LIMIT):
    command = [os.environ["PROGRAM"], *arguments]
    done = subprocess.run(command, capture_output=True, encoding="utf-8", timeout=time_limit)
    assert done.returncode == 0, done
    return done.stdout


def write_network(lines):
    with open("network", "w", encoding="utf-8") as file:
        print(*lines, sep="\n", file=file)


def check_compiles(causes_by_name, target, method, megabytes):
    """A network of these yes-or-no factors has to give a program that's under this size."""
    lines = []
    for name, causes in causes_by_name.items():
        lines.append(" ".join(["factor", name] + ["given"] * bool(causes) + causes) + ": no yes")
        for at, label in enumerate(itertools.product(["no", "yes"], repeat=len(causes))):
            lines.append(f"  {' '.join(label)}: {90 - 11 * at}% {10 + 11 * at}%")
    write_network([*lines, f"ask {target}"])
    report = croprisk("compile", "network", "-o", "program")
    assert os.path.getsize("program") < megabytes * 10**6, report.splitlines()[1]
    assert report.startswith(f"Order ({method}): "), report


def check_answer(words, target, percents, yes):
    printed = croprisk("run", "program", *words.split())
    assert printed.splitlines() == [
        f"{target}=no    {percents[0]}  {1 - yes}",
        f"{target}=yes   {percents[1]}  {yes}",
    ], printed


def weekly(week_count):
    return {
        f"{name}{week}": [f"{other}{week}" for other in others] + [f"{name}{week - 1}"] * (week > 0)
        for week in range(week_count)
        for name, others in SAME_WEEK.items()
    }


def test_season_declared_week_by_week():
    check_compiles(weekly(26), "i25", "as declared", megabytes=10)
    yes = Fraction(
        "62449129861990588275681372217861819568014219938716135972923321642817992082568886"
        "6104054333605178553858798724747149063173996030361160791633280966047910842554079"
        "/31421889191876386022455232539687783177742645938786848677383897970002134973463227"
        "51523133209063110265631968750000000000000000000000000000000000000000000000000000"
    )
    check_answer("a3=yes e20=no g25=yes", "i25", ["80.1%", "19.9%"], yes)
    check_compiles(weekly(40), "i39", "as declared", megabytes=16)


def test_season_declared_factor_by_factor():
    by_letter = dict(sorted(weekly(26).items(), key=lambda factor: factor[0][0]))
    check_compiles(by_letter, "i25", "from end to end", megabytes=50)
    yes = Fraction(
        "1244361281843291312901789291393923998205291246782238570629955758"
        "6886897832128850262445930953614376639688965941269094822411838514"
        "24084584102860572959502498006813498762016513349439866815673069"
        "/604469652262270107005885798280195693104022812084077696250875267"
        "6270526320099378763809644812358331627051422348177238544990200980"
        "878567605125000000000000000000000000000000000000000000000000000"
    )
    check_answer("c0=yes h13=no f24=yes i23=yes", "i25", ["79.4%", "20.6%"], yes)


def test_months_with_a_yearly_lag():
    months = {f"m{at}": [f"m{at - lag}" for lag in (1, 12) if lag <= at] for at in range(144)}
    check_compiles(months, "m143", "as declared", megabytes=50)
    yes = Fraction(
        "367289198160959660656667161945960073488427837915856157811860893982383748567757664078"
        "318177385387678741369259150608268692984264470476002788759638744125900935943666921895"
        "30206209088139622265642987995532097875990091889653336525756880610316574784851094099"
        "/149304629705144709647868357915173541974812923738827197107941327595032421213249031632"
        "1287843345483031215545616966577897804741478249533153713580431363275133801414741216971"
        "68002668511610564944035391255734964142667049167344869630834981214013126417075200000"
    )
    check_answer("m100=yes m131=yes m140=no", "m143", ["75.4%", "24.6%"], yes)


def test_year_of_days_with_a_forecast_each_month():
    states = [f"s{k}" for k in range(10)]
    lines = [f"factor d0: {' '.join(states)}", " 1/10" * 10]
    for day in range(1, 365):
        lines.append(f"factor d{day} given d{day - 1}: {' '.join(states)}")
        for k in range(10):
            row = [f"{200 + k if state == k else 100}/{1100 + k}" for state in range(10)]
            lines.append(f"  s{k}: {' '.join(row)}")
    even = ",".join(f"{state}:10%" for state in states)
    words = [f"d{day}={even}" for day in range(15, 365, 30)]
    write_network([*lines, "ask d364"])
    croprisk("compile", "network", "-o", "program")
    write_network([*lines, "ask d364", f"case monthly: {' '.join(words)}"])
    with ThreadPoolExecutor() as pool:
        answer = pool.submit(croprisk, "run", "program", *words, time_limit=180)
        report = pool.submit(croprisk, "compile", "network", time_limit=180)

    # The answer is 9.6 MB long. This digest is from an evaluator that kept every step's result.
    digest = hashlib.sha256(answer.result().encode()).hexdigest()
    assert digest == "860f3279d0987900c8342e32e421ace8400df035e31e9e7ef3e3d1f0a684d2cd", digest
    sample = [line.strip() for line in report.result().splitlines()[4:]]
    assert sample == answer.result().splitlines()


test_season_declared_week_by_week()
test_season_declared_factor_by_factor()
test_months_with_a_yearly_lag()
test_year_of_days_with_a_forecast_each_month()
