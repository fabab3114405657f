#!/usr/bin/env python3
"""Tries the built tool on models that last a season or longer, at their real size."""
import hashlib
import os
from concurrent.futures import ThreadPoolExecutor
from fractions import Fraction

from harness import compile_network, croprisk, run_tests, write_network
from networks import Factor, words, yes_or_no_factor

# Each factor is caused by these others in its own week, and by itself the week before.
SAME_WEEK = dict(a="", b="a", c="ab", d="cb", e="d", f="dc", g="c", h="c", i="d")


def check_compiles(causes_by_name, target, method, megabytes):
    """A network of these yes-or-no factors has to give a program that's under this size."""
    factors = {
        name: yes_or_no_factor(name, causes, lambda row: 10 + 11 * row)
        for name, causes in causes_by_name.items()
    }
    report = compile_network(factors.values(), factors[target]).stdout
    assert os.path.getsize("program") < megabytes * 10**6, report.splitlines()[1]
    assert report.startswith(f"Order ({method}): "), report


def check_run(known, target, percents, yes):
    printed = croprisk("run", "program", *known.split()).stdout
    assert printed.splitlines() == [
        f"{target}=no    {percents[0]}  {1 - yes}",
        f"{target}=yes   {percents[1]}  {yes}",
    ], printed


def weekly(week_count):
    return {
        f"{name}{week}": [f"{other}{week}" for other in others] + [f"{name}{week - 1}"] * (week > 0)
        for week in range(week_count)
        for name, others in SAME_WEEK.items()
    }


def test_season_declared_week_by_week():
    check_compiles(weekly(26), "i25", "as declared", megabytes=10)
    yes = Fraction(
        "62449129861990588275681372217861819568014219938716135972923321642817992082568886"
        "6104054333605178553858798724747149063173996030361160791633280966047910842554079"
        "/31421889191876386022455232539687783177742645938786848677383897970002134973463227"
        "51523133209063110265631968750000000000000000000000000000000000000000000000000000"
    )
    check_run("a3=yes e20=no g25=yes", "i25", ["80.1%", "19.9%"], yes)
    check_compiles(weekly(40), "i39", "as declared", megabytes=16)


def test_season_declared_factor_by_factor():
    by_letter = dict(sorted(weekly(26).items(), key=lambda factor: factor[0][0]))
    check_compiles(by_letter, "i25", "from end to end", megabytes=50)
    yes = Fraction(
        "1244361281843291312901789291393923998205291246782238570629955758"
        "6886897832128850262445930953614376639688965941269094822411838514"
        "24084584102860572959502498006813498762016513349439866815673069"
        "/604469652262270107005885798280195693104022812084077696250875267"
        "6270526320099378763809644812358331627051422348177238544990200980"
        "878567605125000000000000000000000000000000000000000000000000000"
    )
    check_run("c0=yes h13=no f24=yes i23=yes", "i25", ["79.4%", "20.6%"], yes)


def test_months_with_a_yearly_lag():
    months = {f"m{at}": [f"m{at - lag}" for lag in (1, 12) if lag <= at] for at in range(144)}
    check_compiles(months, "m143", "as declared", megabytes=50)
    yes = Fraction(
        "367289198160959660656667161945960073488427837915856157811860893982383748567757664078"
        "318177385387678741369259150608268692984264470476002788759638744125900935943666921895"
        "30206209088139622265642987995532097875990091889653336525756880610316574784851094099"
        "/149304629705144709647868357915173541974812923738827197107941327595032421213249031632"
        "1287843345483031215545616966577897804741478249533153713580431363275133801414741216971"
        "68002668511610564944035391255734964142667049167344869630834981214013126417075200000"
    )
    check_run("m100=yes m131=yes m140=no", "m143", ["75.4%", "24.6%"], yes)


def test_year_of_days_with_a_forecast_each_month():
    states = [f"s{k}" for k in range(10)]
    rows = {
        (before,): [Fraction(200 + k if state == before else 100, 1100 + k) for state in states]
        for k, before in enumerate(states)
    }
    days = [Factor("d0", states, [], {(): [Fraction(1, 10)] * 10})]
    days += [Factor(f"d{day}", states, [f"d{day - 1}"], rows) for day in range(1, 365)]
    even = ",".join(f"{state}:10%" for state in states)
    monthly = [(f"d{day}", even) for day in range(15, 365, 30)]
    compile_network(days, days[-1])
    write_network(days, days[-1], [monthly])
    with ThreadPoolExecutor() as pool:
        answer = pool.submit(croprisk, "run", "program", *words(monthly), time_limit=180)
        report = pool.submit(croprisk, "compile", "network", time_limit=180)

    # The answer is 9.6 MB long. This digest is from an evaluator that kept every step's result.
    digest = hashlib.sha256(answer.result().stdout.encode()).hexdigest()
    assert digest == "860f3279d0987900c8342e32e421ace8400df035e31e9e7ef3e3d1f0a684d2cd", digest
    sample = [line.strip() for line in report.result().stdout.splitlines()[4:]]
    assert sample == answer.result().stdout.splitlines()


if __name__ == "__main__":
    run_tests(globals())
