"""Networks and words for the tests: how they're drawn, and how they're written.

What's known is called `seen`. It has a pair for each word, such as ("soil", "loam,clay").
"""
import itertools
import random
from collections import namedtuple
from fractions import Fraction

STATES = ("no", "yes")

# Any of these may name a factor or a state, though most look like a part of a file's format.
NAMES = "end factor given ask case input output r0 + * 0 1/2 5% <300mm -5°C mbũri ng'ombe".split()

# `rows` has a list of chances for each tuple of the causes' states.
Factor = namedtuple("Factor", "name states causes rows")


def spell(chance):
    """Writes a chance as a fraction or, if that's exact, as a decimal or a percentage."""
    millionths = chance * 10**6
    if millionths.denominator > 1:
        return str(chance)
    decimal = "%d.%06d" % divmod(millionths, 10**6)
    percent = "%d.%04d" % divmod(millionths, 10**4)
    return random.choice(
        [str(chance), decimal.rstrip("0").rstrip("."), percent.rstrip("0").rstrip(".") + "%"]
    )


def words(seen):
    return [f"{name}={state}" for name, state in seen]


def network_file(factors, target, cases=()):
    lines = []
    for factor in factors:
        given = ["given", *factor.causes] if factor.causes else []
        lines.append(f"factor {' '.join([factor.name, *given])}: {' '.join(factor.states)}")
        for label, chances in factor.rows.items():
            lines.append(" ".join([" ", *label, ":", *map(spell, chances)]))
    lines.append(f"ask {target.name}")
    lines += [" ".join(["case sample:", *words(seen)]) for seen in cases]
    return "\n".join(lines) + "\n"


def draw_row(state_count):
    """A small total makes many chances zero, and so many observations impossible."""
    total = random.choice([1, 2, 3, 7, 20, 100, 1000, 10**6, 10**30 + 57])
    cuts = sorted(random.randint(0, total) for _ in range(state_count - 1))
    return [Fraction(high - low, total) for low, high in zip([0, *cuts], [*cuts, total])]


def draw_network(names=NAMES):
    factors = []
    for name in random.sample(names, random.randint(1, 5)):
        states = random.sample(names, random.randint(1, 4))
        causes = random.sample(factors, random.randint(0, min(3, len(factors))))
        labels = list(itertools.product(*(cause.states for cause in causes)))
        random.shuffle(labels)
        rows = {label: draw_row(len(states)) for label in labels}
        factors.append(Factor(name, states, [cause.name for cause in causes], rows))
    return factors


def draw_seen(factors):
    """May name the target, or name one factor twice."""
    observed = random.choices(factors, k=random.randint(1, len(factors)))
    return [(factor.name, random.choice(factor.states)) for factor in observed]


def as_list(factor, count):
    return factor.name, ",".join(random.sample(factor.states, count))


def as_forecast(factor, chances):
    entries = [f"{state}:{spell(chance)}" for state, chance in zip(factor.states, chances)]
    return factor.name, ",".join(random.sample(entries, len(entries)))


def draw_unsure(factors):
    """Draws lists and forecasts, in any order. A factor may have both."""
    listed = random.choices(factors, k=random.randint(0, 2))
    forecast = random.sample(factors, random.randint(1, min(3, len(factors))))
    seen = [as_list(factor, random.randint(1, len(factor.states))) for factor in listed]
    seen += [as_forecast(factor, draw_row(len(factor.states))) for factor in forecast]
    return random.sample(seen, len(seen))


def draw_undeclared(factors):
    """Any observation that the network doesn't have, such as one factor in another's state."""
    known = [(factor.name, state) for factor in factors for state in factor.states]
    name = random.choice([random.choice(factors).name, random.choice(NAMES)])
    return random.choice([(name, state) for state in NAMES if (name, state) not in known])


def yes_or_no_factor(name, causes, percent_yes):
    """`percent_yes` is given each row's position, and returns that row's chance of yes."""
    rows = {}
    for at, label in enumerate(itertools.product(STATES, repeat=len(causes))):
        yes = Fraction(percent_yes(at), 100)
        rows[label] = [1 - yes, yes]
    return Factor(name, STATES, causes, rows)


def yes_or_no_network(causes):
    """Takes the positions of each factor's causes, and draws the chances."""
    return [
        yes_or_no_factor(f"f{at}", [f"f{cause}" for cause in own], lambda _: random.randint(1, 99))
        for at, own in enumerate(causes)
    ]


def grid(side):
    return [[at - 1] * (at % side > 0) + [at - side] * (at >= side) for at in range(side * side)]
