"""Runs the built tool, $PROGRAM, and checks it and the sample evaluator against what's expected.

A script starts in an empty folder, where these helpers keep two files: `network` and `program`.
"""
import os
import random
import subprocess
import sys
from pathlib import Path

from networks import network_file, words

sys.path.insert(0, str(Path(__file__).resolve().parents[1] / "examples"))
from phone import RefusedProgram, RefusedWord, phone_answer

TIME_LIMIT = 60  # seconds, for one command
IMPOSSIBLE = "impossible: the tables give these observations no chance"


def run_tests(script_globals):
    """Runs each function whose name begins with test_, in order, with the same draws every time."""
    random.seed(1)
    for name, test in script_globals.items():
        if name.startswith("test_"):
            print(name, flush=True)
            test()


def croprisk(*arguments, exit_code=0, time_limit=TIME_LIMIT):
    command = [os.environ["PROGRAM"], *arguments]
    done = subprocess.run(command, capture_output=True, encoding="utf-8", timeout=time_limit)
    assert done.returncode == exit_code, done
    return done


def write_network(factors, target, cases=()):
    Path("network").write_text(network_file(factors, target, cases), encoding="utf-8")


def compile_network(factors, target, cases=()):
    write_network(factors, target, cases)
    done = croprisk("compile", "network", "-o", "program")
    size_line = done.stdout.splitlines()[1]
    assert size_line.endswith(f"), {os.path.getsize('program'):,} bytes"), size_line
    return done


def saved_program():
    return Path("program").read_bytes()


def saved_answer(seen):
    """What the phone answers from the program that was compiled last."""
    return phone_answer(saved_program(), seen)


def check_printed(lines, target, chances):
    if chances is None:
        assert [line.strip() for line in lines] == [IMPOSSIBLE], lines
        return
    expected = [
        [f"{target.name}={state}", percent(chance), str(chance)]
        for state, chance in zip(target.states, chances)
    ]
    assert [line.split() for line in lines] == expected, (lines, expected)


def percent(chance):
    tenths = round(chance * 1000)
    if 0 < chance < 1 and tenths in (0, 1000):
        return ">99.9%" if tenths else "<0.1%"
    return "%d.%d%%" % divmod(tenths, 10)


def check_answer(target, seen, chances):
    """Both the phone and the run command have to give these chances."""
    assert saved_answer(seen) == chances, seen
    printed = croprisk("run", "program", "--", *words(seen), exit_code=0 if chances else 3)
    check_printed(printed.stdout.splitlines(), target, chances)


def check_refused(seen):
    """Neither the phone nor the run command may answer."""
    assert croprisk("run", "program", "--", *words(seen), exit_code=2).stdout == "", seen
    try:
        chances = saved_answer(seen)
    except RefusedWord:
        return
    raise AssertionError(f"the phone answered {chances} for {seen}")


def check_copy_refused(copy):
    """Neither the phone nor the run command may answer from these bytes."""
    Path("program").write_bytes(copy)
    assert croprisk("run", "program", exit_code=1).stdout == "", copy
    try:
        chances = phone_answer(copy, [])
    except RefusedProgram:
        return
    raise AssertionError(f"the phone answered {chances} from {copy}")
