"""A slow model of the answers. It shares no code with the tool or the sample evaluator."""
import itertools
import math
from fractions import Fraction


def every_world(factors):
    """Yields each combination of states, with its chance."""
    for states in itertools.product(*(factor.states for factor in factors)):
        world = {factor.name: state for factor, state in zip(factors, states)}
        yield world, math.prod(
            own.rows[tuple(world[cause] for cause in own.causes)][own.states.index(state)]
            for own, state in zip(factors, states)
        )


def visit_every_world(factors, target, seen):
    worlds = list(every_world(factors))
    multipliers = []
    unobserved = [(factor.name, "unknown") for factor in factors if "unknown" not in factor.states]
    for name, text in seen:
        if (name, text) in unobserved:
            continue
        by_state = {}
        for state, _, written in (entry.partition(":") for entry in text.split(",")):
            if not written:
                by_state[state] = 1
            elif forecast := Fraction(written.replace("%", "e-2")):
                usual = sum(chance for world, chance in worlds if world[name] == state)
                if usual == 0:
                    return None
                by_state[state] = forecast / usual
        multipliers.append((name, by_state))
    totals = dict.fromkeys(target.states, 0)
    for world, chance in worlds:
        totals[world[target.name]] += chance * math.prod(
            by_state.get(world[name], 0) for name, by_state in multipliers
        )
    total = sum(totals.values())
    return [part / total for part in totals.values()] if total else None
