#!/usr/bin/env python3
"""Compares the answers of the run command and the sample evaluator with a slow model's."""
import itertools
import math
import os
import random
import re
import subprocess
import sys
import zlib
from collections import Counter, namedtuple
from fractions import Fraction
from pathlib import Path

sys.path.insert(0, str(Path(__file__).resolve().parents[1] / "examples"))
from phone import RefusedProgram, RefusedWord, phone_answer

random.seed(1)
STATES = ("no", "yes")
TIME_LIMIT = 60  # seconds, for one command
IMPOSSIBLE = "impossible: the tables give these observations no chance"

# Any of these may name a factor or a state, though most look like a part of a file's format.
NAMES = "end factor given ask case input output r0 + * 0 1/2 5% <300mm -5°C mbũri ng'ombe".split()

# `rows` has a list of chances for each tuple of the causes' states.
Factor = namedtuple("Factor", "name states causes rows")


def croprisk(*arguments, exit_code=0):
    command = [os.environ["PROGRAM"], *arguments]
    done = subprocess.run(command, capture_output=True, encoding="utf-8", timeout=TIME_LIMIT)
    assert done.returncode == exit_code, done
    return done


def spell(chance):
    """Writes a chance as a fraction or, if that's exact, as a decimal or a percentage."""
    millionths = chance * 10**6
    if millionths.denominator > 1:
        return str(chance)
    decimal = "%d.%06d" % divmod(millionths, 10**6)
    percent = "%d.%04d" % divmod(millionths, 10**4)
    return random.choice(
        [str(chance), decimal.rstrip("0").rstrip("."), percent.rstrip("0").rstrip(".") + "%"]
    )


def words(seen):
    return [f"{name}={state}" for name, state in seen]


def compile_network(factors, target, cases=()):
    with open("network", "w", encoding="utf-8") as file:
        for factor in factors:
            given = "".join(f" {cause}" for cause in ["given", *factor.causes] if factor.causes)
            print(f"factor {factor.name}{given}:", *factor.states, file=file)
            for label, chances in factor.rows.items():
                print(" ", *label, ":", *map(spell, chances), file=file)
        print("ask", target.name, file=file)
        for seen in cases:
            print("case sample:", *words(seen), file=file)
    done = croprisk("compile", "network", "-o", "program")
    size_line = done.stdout.splitlines()[1]
    assert size_line.endswith(f"), {os.path.getsize('program'):,} bytes"), size_line
    return done


def saved_program():
    return Path("program").read_bytes()


def check_printed(lines, target, chances):
    if chances is None:
        assert [line.strip() for line in lines] == [IMPOSSIBLE], lines
        return
    expected = [
        [f"{target.name}={state}", percent(chance), str(chance)]
        for state, chance in zip(target.states, chances)
    ]
    assert [line.split() for line in lines] == expected, (lines, expected)


def percent(chance):
    tenths = round(chance * 1000)
    if 0 < chance < 1 and tenths in (0, 1000):
        return ">99.9%" if tenths else "<0.1%"
    return "%d.%d%%" % divmod(tenths, 10)


def check_answer(target, seen, chances):
    """Both the phone and the run command have to give these chances."""
    assert phone_answer(saved_program(), seen) == chances, seen
    printed = croprisk("run", "program", "--", *words(seen), exit_code=0 if chances else 3)
    check_printed(printed.stdout.splitlines(), target, chances)


def check_refused(seen):
    """Neither the phone nor the run command may answer."""
    assert croprisk("run", "program", "--", *words(seen), exit_code=2).stdout == "", seen
    try:
        chances = phone_answer(saved_program(), seen)
    except RefusedWord:
        return
    raise AssertionError(f"the phone answered {chances} for {seen}")


def check_copy_refused(copy):
    """Neither the phone nor the run command may answer from these bytes."""
    with open("program", "wb") as file:
        file.write(copy)
    assert croprisk("run", "program", exit_code=1).stdout == "", copy
    try:
        chances = phone_answer(copy, [])
    except RefusedProgram:
        return
    raise AssertionError(f"the phone answered {chances} from {copy}")


def every_world(factors):
    """Yields each combination of states, with its chance."""
    for states in itertools.product(*(factor.states for factor in factors)):
        world = {factor.name: state for factor, state in zip(factors, states)}
        yield world, math.prod(
            own.rows[tuple(world[cause] for cause in own.causes)][own.states.index(state)]
            for own, state in zip(factors, states)
        )


def visit_every_world(factors, target, seen):
    worlds = list(every_world(factors))
    multipliers = []
    unobserved = [(factor.name, "unknown") for factor in factors if "unknown" not in factor.states]
    for name, text in seen:
        if (name, text) in unobserved:
            continue
        by_state = {}
        for state, _, written in (entry.partition(":") for entry in text.split(",")):
            if not written:
                by_state[state] = 1
            elif forecast := Fraction(written.replace("%", "e-2")):
                usual = sum(chance for world, chance in worlds if world[name] == state)
                if usual == 0:
                    return None
                by_state[state] = forecast / usual
        multipliers.append((name, by_state))
    totals = dict.fromkeys(target.states, 0)
    for world, chance in worlds:
        totals[world[target.name]] += chance * math.prod(
            by_state.get(world[name], 0) for name, by_state in multipliers
        )
    total = sum(totals.values())
    return [part / total for part in totals.values()] if total else None


def draw_row(state_count):
    """A small total makes many chances zero, and so many observations impossible."""
    total = random.choice([1, 2, 3, 7, 20, 100, 1000, 10**6, 10**30 + 57])
    cuts = sorted(random.randint(0, total) for _ in range(state_count - 1))
    return [Fraction(high - low, total) for low, high in zip([0, *cuts], [*cuts, total])]


def draw_network(names=NAMES):
    factors = []
    for name in random.sample(names, random.randint(1, 5)):
        states = random.sample(names, random.randint(1, 4))
        causes = random.sample(factors, random.randint(0, min(3, len(factors))))
        labels = list(itertools.product(*(cause.states for cause in causes)))
        random.shuffle(labels)
        rows = {label: draw_row(len(states)) for label in labels}
        factors.append(Factor(name, states, [cause.name for cause in causes], rows))
    return factors


def draw_seen(factors):
    """May name the target, or name one factor twice."""
    observed = random.choices(factors, k=random.randint(1, len(factors)))
    return [(factor.name, random.choice(factor.states)) for factor in observed]


def as_list(factor, count):
    return factor.name, ",".join(random.sample(factor.states, count))


def as_forecast(factor, chances):
    entries = [f"{state}:{spell(chance)}" for state, chance in zip(factor.states, chances)]
    return factor.name, ",".join(random.sample(entries, len(entries)))


def draw_unsure(factors):
    """Draws lists and forecasts, in any order. A factor may have both."""
    listed = random.choices(factors, k=random.randint(0, 2))
    forecast = random.sample(factors, random.randint(1, min(3, len(factors))))
    seen = [as_list(factor, random.randint(1, len(factor.states))) for factor in listed]
    seen += [as_forecast(factor, draw_row(len(factor.states))) for factor in forecast]
    return random.sample(seen, len(seen))


def draw_undeclared(factors):
    """Any observation that the network doesn't have, such as one factor in another's state."""
    known = [(factor.name, state) for factor in factors for state in factor.states]
    name = random.choice([random.choice(factors).name, random.choice(NAMES)])
    return random.choice([(name, state) for state in NAMES if (name, state) not in known])


def yes_or_no_network(causes):
    factors = []
    for at, own in enumerate(causes):
        rows = {}
        for label in itertools.product(STATES, repeat=len(own)):
            yes = Fraction(random.randint(1, 99), 100)
            rows[label] = [1 - yes, yes]
        factors.append(Factor(f"f{at}", STATES, [f"f{cause}" for cause in own], rows))
    return factors


def grid(side):
    return [[at - 1] * (at % side > 0) + [at - side] * (at >= side) for at in range(side * side)]


def test_drawn_networks_match_every_world():
    met = Counter()
    for _ in range(150):
        factors = draw_network()
        target = random.choice(factors)
        cases = [[]] + [draw_seen(factors) for _ in range(4)]
        reports = compile_network(factors, target, cases).stdout.split("\n\n")[1:]
        assert len(reports) == len(cases), reports
        check_refused(draw_seen(factors) + [draw_undeclared(factors)])
        for seen, report in zip(cases, reports):
            chances = visit_every_world(factors, target, seen)
            check_answer(target, seen, chances)
            check_printed(report.splitlines()[1:], target, chances)
            if chances is None:
                met["contradiction" if len(dict(seen)) < len(set(seen)) else "chance of zero"] += 1
            else:
                met["many states"] += sum(chance > 0 for chance in chances) > 2
    assert len(met) == 3 and min(met.values()) >= 30, met


def test_drawn_lists_and_forecasts_match_every_world():
    met = Counter()
    for _ in range(80):
        factors = draw_network()
        target = random.choice(factors)
        cases = [draw_unsure(factors) for _ in range(4)]
        reports = compile_network(factors, target, cases).stdout.split("\n\n")[1:]
        assert len(reports) == len(cases), reports
        for seen, report in zip(cases, reports):
            chances = visit_every_world(factors, target, seen)
            check_answer(target, seen, chances)
            heading, *lines = report.splitlines()
            assert heading == " ".join(["Case sample:", *words(seen)]), heading
            check_printed(lines, target, chances)
            if chances is None:
                met["impossible"] += 1
            elif sum(chance > 0 for chance in chances) > 1:
                met["several forecasts"] += sum(":" in text for _, text in seen) > 1
                met["list"] += any("," in text and ":" not in text for _, text in seen)
    assert len(met) == 3 and min(met.values()) >= 20, met


def test_forecast_alone_comes_out_and_no_news_changes_nothing():
    for _ in range(40):
        factors = draw_network()
        target, other = random.choices(factors, k=2)
        compile_network(factors, target)
        usual = visit_every_world(factors, target, [])
        chances = draw_row(len(target.states))
        possible = all(before > 0 or after == 0 for before, after in zip(usual, chances))
        check_answer(target, [as_forecast(target, chances)], chances if possible else None)
        seen = [
            (name, text)
            for name, text in draw_unsure(factors)
            if name != other.name or ":" not in text
        ]
        all_states = as_list(other, len(other.states))
        as_usual = as_forecast(other, visit_every_world(factors, other, []))
        check_answer(target, [all_states, *seen, as_usual], phone_answer(saved_program(), seen))


def test_drawn_unknowns_match_every_world():
    """With so few names, a factor or a state is often called unknown too."""
    met = Counter()
    for _ in range(60):
        factors = draw_network(["unknown", "Unknown", *NAMES[:5]])
        target = random.choice(factors)
        cases = []
        for others in ([], draw_seen(factors), draw_unsure(factors)):
            ticked = random.choices(factors, k=random.randint(1, 3))
            seen = others + [(factor.name, "unknown") for factor in ticked]
            cases.append(random.sample(seen, len(seen)))
        reports = compile_network(factors, target, cases).stdout.split("\n\n")[1:]
        assert len(reports) == len(cases), reports
        for seen, report in zip(cases, reports):
            chances = visit_every_world(factors, target, seen)
            check_answer(target, seen, chances)
            heading, *lines = report.splitlines()
            assert heading == " ".join(["Case sample:", *words(seen)]), heading
            check_printed(lines, target, chances)
            left_out = [(name, text) for name, text in seen if text != "unknown"]
            if chances != visit_every_world(factors, target, left_out):
                met["observes a state"] += 1
            else:
                met["says nothing" if chances else "stays impossible"] += 1
    assert len(met) == 3 and min(met.values()) >= 20, met


def test_malformed_list_or_forecast_is_refused():
    factors = yes_or_no_network([[], [0]])
    compile_network(factors, factors[1])
    for text in ["no,maybe", "no,", "no,no", "no:1", "no:1,yes", "no:1,yes:0,no:0", "no:.6,yes:.5"]:
        check_refused([("f0", text)])
    for zero in ["", ".", "%", "-0", "+0", "0/0", "0/1%", "0e0", "0_0", " 0", "0:0", "٠"]:
        check_refused([("f0", f"no:1,yes:{zero}")])
    check_refused([("f0", "no:1,yes:0")] * 2)


def test_small_grid_matches_every_world():
    factors = yes_or_no_network(grid(3))
    compile_network(factors, factors[-1])
    for seen in ([], [("f0", "yes")], [("f2", "no"), ("f6", "yes")], [("f8", "no")]):
        check_answer(factors[-1], seen, visit_every_world(factors, factors[-1], seen))


def test_misspelled_observation_is_refused():
    factors = yes_or_no_network([[], [0]])
    compile_network(factors, factors[1])
    check_refused([("F0", "yes")])
    check_refused([("f0", "Yes")])
    check_refused([("F0", "unknown")])
    for text in ["Unknown", "", "unknown,", "no,unknown", "unknown:1", "no:.5,yes:.5,unknown:0"]:
        check_refused([("f0", text)])


def test_damaged_copy_is_refused():
    factors = yes_or_no_network([[]])
    compile_network(factors, factors[0])
    saved = saved_program()
    for at, byte in enumerate(saved):
        check_copy_refused(saved[:at])
        check_copy_refused(saved[:at] + bytes([byte ^ 1]) + saved[at + 1 :])
    check_copy_refused(saved + b"# for Nakuru\n")
    check_copy_refused(saved.replace(b"\n", b"\r\n"))
    check_copy_refused(saved[:-13].replace(b"program 2", b"program 1") + b"end\n")
    inside_a_line = b"croprisk program 2\nfactor f0: no "
    check_copy_refused(inside_a_line + b"end %08x\n" % zlib.crc32(inside_a_line))


def test_long_chain_stays_exact():
    factors = yes_or_no_network([[]] + [[at] for at in range(2999)])
    warning = compile_network(factors, factors[-1]).stderr
    yes = Fraction(1)
    for factor in factors[1:]:
        yes = yes * factor.rows[("yes",)][1] + (1 - yes) * factor.rows[("no",)][1]
    check_answer(factors[-1], [("f0", "yes")], [1 - yes, yes])
    check_answer(factors[-1], [("f2999", "no:1/3,yes:2/3")], [Fraction(1, 3), Fraction(2, 3)])
    assert warning == "", warning


def test_tangled_network_compiles_with_a_warning():
    factors = yes_or_no_network(grid(13))
    warning = compile_network(factors, factors[-1]).stderr
    assert "too large for a phone" in warning, warning
    check_answer(factors[-1], [("f167", "yes"), ("f155", "no")], factors[-1].rows[("yes", "no")])


def test_many_signs_of_a_few_causes_compile_with_a_warning():
    """Eliminating a cause leaves only a small table, but multiplies scores of others to get it."""
    factors = yes_or_no_network([[]] * 15 + list(itertools.combinations(range(15), 3)))
    done = compile_network(factors, factors[0])
    assert re.search(r"Size: \d+,\d{3},\d{3} steps", done.stdout), done.stdout
    assert "too large for a phone" in done.stderr, done.stdout.splitlines()[1]


def test_many_causes_of_one_state_compile():
    causes = [Factor(f"f{at}", ["so"], [], {(): [Fraction(1)]}) for at in range(3000)]
    chances = [Fraction(1, 4), Fraction(3, 4)]
    effect = Factor("effect", STATES, [cause.name for cause in causes], {("so",) * 3000: chances})
    compile_network([*causes, effect], effect)
    check_answer(effect, [("f7", "so")], chances)


def test_any_shape_with_a_small_program_compiles_in_time():
    """Each shape gives a position's number of states, and the positions of its causes."""
    count = 6000
    shapes = {
        "unrelated": lambda at: (2, []),
        "one cause of all": lambda at: (2, [0][:at]),
        "two causes of all": lambda at: (2, [0, 1][:at]),
        "tree": lambda at: (3, [random.randrange(at)] if at else []),
        "many states": lambda at: (count if at == 0 else 1, []),
        "tangle of one state": lambda at: (1, random.sample(range(at), min(at, 4))),
        "chain with a fixed cause": lambda at: (min(at + 1, 2), {0, at - 1} if at else []),
    }
    for title, shape in shapes.items():
        print(title, flush=True)
        factors = []
        for at in range(count):
            state_count, positions = shape(at)
            causes = [factors[position] for position in positions]
            labels = itertools.product(*(cause.states for cause in causes))
            states = [f"s{state}" for state in range(state_count)]
            total = state_count * (state_count + 1) // 2
            chances = [Fraction(share + 1, total) for share in range(state_count)]
            rows = dict.fromkeys(labels, chances)
            factors.append(Factor(f"f{at}", states, [cause.name for cause in causes], rows))
        assert compile_network(factors, factors[-1]).stderr == ""
        check_answer(factors[-1], [], chances)


test_drawn_networks_match_every_world()
test_drawn_lists_and_forecasts_match_every_world()
test_forecast_alone_comes_out_and_no_news_changes_nothing()
test_drawn_unknowns_match_every_world()
test_malformed_list_or_forecast_is_refused()
test_small_grid_matches_every_world()
test_misspelled_observation_is_refused()
test_damaged_copy_is_refused()
test_long_chain_stays_exact()
test_tangled_network_compiles_with_a_warning()
test_many_signs_of_a_few_causes_compile_with_a_warning()
test_many_causes_of_one_state_compile()
test_any_shape_with_a_small_program_compiles_in_time()
