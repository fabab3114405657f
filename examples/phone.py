"""A sample evaluator, which answers from a saved program as a phone's app would.

It follows "Evaluating a program on a phone" in README.md, and shares no code with croprisk. Start
at `phone_answer`.
"""
import itertools
import math
import re
import sys
import zlib
from fractions import Fraction

# A program's constants may have more digits than Python reads by default.
if hasattr(sys, "set_int_max_str_digits"):
    sys.set_int_max_str_digits(0)


class RefusedWord(Exception):
    pass


class RefusedProgram(Exception):
    pass


def phone_answer(saved, seen):
    """Returns each state's chance, or None if what's given is impossible.

    `saved` is the program's bytes. `seen` has a pair for each word, such as ("soil", "loam,clay")
    or ("pests", "few:0.2,many:0.8"). It raises RefusedProgram or RefusedWord if one is refused.
    """
    *body, output = checked_lines(saved)
    declarations = itertools.takewhile(lambda line: line.startswith("factor "), body)
    headings = (line[len("factor ") :].split(": ") for line in declarations)
    factors = {factor: states.split(" ") for factor, states in headings}
    steps = body[len(factors) :]
    lists, forecasts = read_words(factors, seen)
    forecast_inputs = {}
    for factor, chances in forecasts.items():
        divisors = {
            state: chance.denominator * sum(run_steps(steps, output, [(factor, {state})], {}))
            for state, chance in chances.items()
            if chance > 0
        }
        if 0 in divisors.values():
            return None
        common = math.lcm(*divisors.values())
        for state, chance in chances.items():
            forecast_inputs[factor, state] = (
                chance.numerator * common // divisors[state] if chance > 0 else 0
            )
    weights = run_steps(steps, output, lists, forecast_inputs)
    return [Fraction(weight, sum(weights)) for weight in weights] if any(weights) else None


def checked_lines(saved):
    """Takes a program's bytes. Returns the lines between its first and its last, if it's intact."""
    covered, ending = saved[:-13], saved[-13:]
    if not covered.startswith(b"croprisk program 2\n"):
        raise RefusedProgram("this isn't a program, or its network has to be compiled again")
    if not covered.endswith(b"\n") or ending != b"end %08x\n" % zlib.crc32(covered):
        raise RefusedProgram("the program is damaged or cut short")
    return covered.decode("utf-8").split("\n")[1:-1]


def read_chance(text):
    """Reads a fraction, a percentage or a decimal, as a table would."""
    if not re.fullmatch(r"[0-9]+/0*[1-9][0-9]*|([0-9]+\.?[0-9]*|\.[0-9]+)%?", text):
        raise RefusedWord(f"{text} isn't a chance")
    return Fraction(text[:-1]) / 100 if text.endswith("%") else Fraction(text)


def read_words(factors, seen):
    """Returns a (factor, states) pair for each list, and each forecast's chances by its factor."""
    lists, forecasts = [], {}
    for factor, text in seen:
        if text == "unknown" and factor in factors and "unknown" not in factors[factor]:
            continue
        entries = [entry.partition(":") for entry in text.split(",")]
        states = {state for state, _, _ in entries}
        if len(states) < len(entries) or not states <= set(factors.get(factor, [])):
            raise RefusedWord(f"{factor}={text} has a state that's undeclared or named twice")
        if ":" not in text:
            lists.append((factor, states))
            continue
        if factor in forecasts:
            raise RefusedWord(f"{factor} already has a forecast")
        forecasts[factor] = {state: read_chance(chance) for state, _, chance in entries}
        if states != set(factors[factor]) or sum(forecasts[factor].values()) != 1:
            raise RefusedWord(f"{factor}={text} leaves a state out, or doesn't total one")
    return lists, forecasts


def run_steps(steps, output, lists, forecast_inputs):
    """Returns the output's weights. Every other result is dropped after its last use."""
    outputs = output.split(": ")[1].split(" ")
    last_use = {}
    for at, line in enumerate(steps):
        _, _, *parts = line.split(" ")
        if len(parts) == 3:
            last_use[parts[0]] = last_use[parts[2]] = at
    last_use.update(dict.fromkeys(outputs, len(steps)))
    registers = {}
    for at, line in enumerate(steps):
        name, step = line.split(" = ")
        assert name == f"r{at}", line
        if step.startswith("input "):
            factor, state = step[len("input ") :].split("=")
            allowed = all(state in states for which, states in lists if which == factor)
            registers[name] = forecast_inputs.get((factor, state), 1) if allowed else 0
        elif re.fullmatch("[0-9]+", step):
            registers[name] = int(step)
        else:
            a, symbol, b = step.split(" ")
            registers[name] = {"+": sum, "*": math.prod}[symbol]([registers[a], registers[b]])
            for operand in {a, b}:
                if last_use[operand] == at:
                    del registers[operand]
    return [registers[name] for name in outputs]
