#!/usr/bin/env python3
"""Evaluates saved programs as a phone's app would, knowing only what README.md says of them.

The answers are compared with the run command's, and with ones worked out here in exact fractions.
"""
import itertools
import math
import os
import random
import subprocess
import sys
from fractions import Fraction

if hasattr(sys, "set_int_max_str_digits"):
    sys.set_int_max_str_digits(0)
random.seed(1)
STATES = ("no", "yes")


def croprisk(*arguments):
    command = [os.environ["PROGRAM"], *arguments]
    return subprocess.run(command, capture_output=True, text=True, check=True)


def compile_network(causes):
    """Draws tables for factors with these causes. Returns them, and what compiling warned of."""
    tables = []
    with open("network", "w") as file:
        for factor, own in enumerate(causes):
            given = " given " + " ".join(f"f{cause}" for cause in own) if own else ""
            print(f"factor f{factor}{given}: no yes", file=file)
            tables.append({})
            for label in itertools.product(STATES, repeat=len(own)):
                yes = Fraction(random.randint(1, 99), 100)
                tables[-1][label] = {"no": 1 - yes, "yes": yes}
                print(" ", *label, ":", 1 - yes, yes, file=file)
        print(f"ask f{len(causes) - 1}", file=file)
    return tables, croprisk("compile", "network", "-o", "program").stderr


def phone_answer(seen):
    registers = {}
    with open("program") as file:
        for line in file:
            name, *words = line.split()
            if name == "output":
                weights = [registers[word] for word in words[1:]]
                return [Fraction(weight, sum(weights)) for weight in weights]
            if words[0] != "=":
                continue
            if words[1] == "input":
                factor, state = words[2].split("=")
                registers[name] = int(seen.get(factor, state) == state)
            elif len(words) == 2:
                registers[name] = int(words[1])
            else:
                operate = {"+": sum, "*": math.prod}[words[2]]
                registers[name] = operate([registers[words[1]], registers[words[3]]])


def answer(seen):
    printed = croprisk("run", "program", *(f"{factor}={state}" for factor, state in seen.items()))
    chances = [Fraction(line.split()[-1]) for line in printed.stdout.splitlines()]
    assert chances == phone_answer(seen), seen
    return chances


def grid(side):
    return [[at - 1] * (at % side > 0) + [at - side] * (at >= side) for at in range(side * side)]


def test_small_grid_matches_every_world():
    causes = grid(3)
    tables, _ = compile_network(causes)
    for seen in ({}, {"f0": "yes"}, {"f2": "no", "f6": "yes"}, {"f8": "no"}):
        totals = dict.fromkeys(STATES, 0)
        for world in itertools.product(STATES, repeat=len(causes)):
            if all(seen.get(f"f{at}", state) == state for at, state in enumerate(world)):
                totals[world[-1]] += math.prod(
                    tables[at][tuple(world[cause] for cause in own)][world[at]]
                    for at, own in enumerate(causes)
                )
        assert answer(seen) == [totals[state] / sum(totals.values()) for state in STATES], seen


def test_long_chain_stays_exact():
    tables, warning = compile_network([[]] + [[at] for at in range(2999)])
    yes = Fraction(1)
    for table in tables[1:]:
        yes = yes * table[("yes",)]["yes"] + (1 - yes) * table[("no",)]["yes"]
    assert answer({"f0": "yes"}) == [1 - yes, yes]
    assert warning == "", warning


def test_tangled_network_compiles_with_a_warning():
    tables, warning = compile_network(grid(13))
    assert "too large for a phone" in warning, warning
    row = tables[-1][("yes", "no")]
    assert answer({"f167": "yes", "f155": "no"}) == [row["no"], row["yes"]]


test_small_grid_matches_every_world()
test_long_chain_stays_exact()
test_tangled_network_compiles_with_a_warning()
