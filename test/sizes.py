#!/usr/bin/env python3
"""Large networks have to compile in time, and only the tangled ones with a warning."""
import itertools
import random
import re
from fractions import Fraction

from harness import check_answer, compile_network, run_tests
from networks import STATES, Factor, grid, yes_or_no_network


def test_long_chain_stays_exact():
    factors = yes_or_no_network([[]] + [[at] for at in range(2999)])
    warning = compile_network(factors, factors[-1]).stderr
    yes = Fraction(1)
    for factor in factors[1:]:
        yes = yes * factor.rows[("yes",)][1] + (1 - yes) * factor.rows[("no",)][1]
    check_answer(factors[-1], [("f0", "yes")], [1 - yes, yes])
    check_answer(factors[-1], [("f2999", "no:1/3,yes:2/3")], [Fraction(1, 3), Fraction(2, 3)])
    assert warning == "", warning


def test_tangled_network_compiles_with_a_warning():
    factors = yes_or_no_network(grid(13))
    warning = compile_network(factors, factors[-1]).stderr
    assert "too large for a phone" in warning, warning
    check_answer(factors[-1], [("f167", "yes"), ("f155", "no")], factors[-1].rows[("yes", "no")])


def test_many_signs_of_a_few_causes_compile_with_a_warning():
    """Eliminating a cause leaves only a small table, but multiplies scores of others to get it."""
    factors = yes_or_no_network([[]] * 15 + list(itertools.combinations(range(15), 3)))
    done = compile_network(factors, factors[0])
    assert re.search(r"Size: \d+,\d{3},\d{3} steps", done.stdout), done.stdout
    assert "too large for a phone" in done.stderr, done.stdout.splitlines()[1]


def test_many_causes_of_one_state_compile():
    causes = [Factor(f"f{at}", ["so"], [], {(): [Fraction(1)]}) for at in range(3000)]
    chances = [Fraction(1, 4), Fraction(3, 4)]
    effect = Factor("effect", STATES, [cause.name for cause in causes], {("so",) * 3000: chances})
    compile_network([*causes, effect], effect)
    check_answer(effect, [("f7", "so")], chances)


def test_any_shape_with_a_small_program_compiles_in_time():
    """Each shape gives a position's number of states, and the positions of its causes."""
    count = 6000
    shapes = {
        "unrelated": lambda at: (2, []),
        "one cause of all": lambda at: (2, [0][:at]),
        "two causes of all": lambda at: (2, [0, 1][:at]),
        "tree": lambda at: (3, [random.randrange(at)] if at else []),
        "many states": lambda at: (count if at == 0 else 1, []),
        "tangle of one state": lambda at: (1, random.sample(range(at), min(at, 4))),
        "chain with a fixed cause": lambda at: (min(at + 1, 2), {0, at - 1} if at else []),
    }
    for title, shape in shapes.items():
        print(title, flush=True)
        factors = []
        for at in range(count):
            state_count, positions = shape(at)
            causes = [factors[position] for position in positions]
            labels = itertools.product(*(cause.states for cause in causes))
            states = [f"s{state}" for state in range(state_count)]
            total = state_count * (state_count + 1) // 2
            chances = [Fraction(share + 1, total) for share in range(state_count)]
            rows = dict.fromkeys(labels, chances)
            factors.append(Factor(f"f{at}", states, [cause.name for cause in causes], rows))
        assert compile_network(factors, factors[-1]).stderr == ""
        check_answer(factors[-1], [], chances)


if __name__ == "__main__":
    run_tests(globals())
