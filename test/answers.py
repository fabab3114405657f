#!/usr/bin/env python3
"""Compares sample cases, the run command and the sample evaluator with a slow model."""
import random
from collections import Counter

from harness import (
    check_answer, check_printed, check_refused, compile_network, run_tests, saved_answer,
)
from model import visit_every_world
from networks import (
    NAMES, as_forecast, as_list, draw_network, draw_row, draw_seen, draw_undeclared, draw_unsure,
    grid, words, yes_or_no_network,
)


def check_cases(factors, target, cases):
    """The report, the run command and the phone all have to give the model's chances.

    Returns each case with those chances, so that a test can count the kinds that it has met.
    """
    reports = compile_network(factors, target, cases).stdout.split("\n\n")[1:]
    assert len(reports) == len(cases), reports
    answers = [(seen, visit_every_world(factors, target, seen)) for seen in cases]
    for (seen, chances), report in zip(answers, reports):
        check_answer(target, seen, chances)
        heading, *lines = report.splitlines()
        assert heading == f"Case sample: {' '.join(words(seen)) or 'nothing observed'}", heading
        check_printed(lines, target, chances)
    return answers


def test_drawn_networks_match_every_world():
    met = Counter()
    for _ in range(150):
        factors = draw_network()
        target = random.choice(factors)
        cases = [[]] + [draw_seen(factors) for _ in range(4)]
        answers = check_cases(factors, target, cases)
        check_refused(draw_seen(factors) + [draw_undeclared(factors)])
        for seen, chances in answers:
            if chances is None:
                met["contradiction" if len(dict(seen)) < len(set(seen)) else "chance of zero"] += 1
            else:
                met["many states"] += sum(chance > 0 for chance in chances) > 2
    assert len(met) == 3 and min(met.values()) >= 30, met


def test_drawn_lists_and_forecasts_match_every_world():
    met = Counter()
    for _ in range(80):
        factors = draw_network()
        target = random.choice(factors)
        cases = [draw_unsure(factors) for _ in range(4)]
        for seen, chances in check_cases(factors, target, cases):
            if chances is None:
                met["impossible"] += 1
            elif sum(chance > 0 for chance in chances) > 1:
                met["several forecasts"] += sum(":" in text for _, text in seen) > 1
                met["list"] += any("," in text and ":" not in text for _, text in seen)
    assert len(met) == 3 and min(met.values()) >= 20, met


def test_forecast_alone_comes_out_and_no_news_changes_nothing():
    for _ in range(40):
        factors = draw_network()
        target, other = random.choices(factors, k=2)
        compile_network(factors, target)
        usual = visit_every_world(factors, target, [])
        chances = draw_row(len(target.states))
        possible = all(before > 0 or after == 0 for before, after in zip(usual, chances))
        check_answer(target, [as_forecast(target, chances)], chances if possible else None)
        seen = [
            (name, text)
            for name, text in draw_unsure(factors)
            if name != other.name or ":" not in text
        ]
        all_states = as_list(other, len(other.states))
        as_usual = as_forecast(other, visit_every_world(factors, other, []))
        check_answer(target, [all_states, *seen, as_usual], saved_answer(seen))


def test_drawn_unknowns_match_every_world():
    """With so few names, a factor or a state is often called unknown too."""
    met = Counter()
    for _ in range(60):
        factors = draw_network(["unknown", "Unknown", *NAMES[:5]])
        target = random.choice(factors)
        cases = []
        for others in ([], draw_seen(factors), draw_unsure(factors)):
            ticked = random.choices(factors, k=random.randint(1, 3))
            seen = others + [(factor.name, "unknown") for factor in ticked]
            cases.append(random.sample(seen, len(seen)))
        for seen, chances in check_cases(factors, target, cases):
            left_out = [(name, text) for name, text in seen if text != "unknown"]
            if chances != visit_every_world(factors, target, left_out):
                met["observes a state"] += 1
            else:
                met["says nothing" if chances else "stays impossible"] += 1
    assert len(met) == 3 and min(met.values()) >= 20, met


def test_small_grid_matches_every_world():
    factors = yes_or_no_network(grid(3))
    compile_network(factors, factors[-1])
    for seen in ([], [("f0", "yes")], [("f2", "no"), ("f6", "yes")], [("f8", "no")]):
        check_answer(factors[-1], seen, visit_every_world(factors, factors[-1], seen))


if __name__ == "__main__":
    run_tests(globals())
