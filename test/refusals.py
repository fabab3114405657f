#!/usr/bin/env python3
"""The run command and the sample evaluator both have to refuse bad words and damaged programs."""
import zlib

from harness import check_copy_refused, check_refused, compile_network, run_tests, saved_program
from networks import yes_or_no_network


def test_malformed_list_or_forecast_is_refused():
    factors = yes_or_no_network([[], [0]])
    compile_network(factors, factors[1])
    for text in ["no,maybe", "no,", "no,no", "no:1", "no:1,yes", "no:1,yes:0,no:0", "no:.6,yes:.5"]:
        check_refused([("f0", text)])
    for zero in ["", ".", "%", "-0", "+0", "0/0", "0/1%", "0e0", "0_0", " 0", "0:0", "٠"]:
        check_refused([("f0", f"no:1,yes:{zero}")])
    check_refused([("f0", "no:1,yes:0")] * 2)


def test_misspelled_observation_is_refused():
    factors = yes_or_no_network([[], [0]])
    compile_network(factors, factors[1])
    check_refused([("F0", "yes")])
    check_refused([("f0", "Yes")])
    check_refused([("F0", "unknown")])
    for text in ["Unknown", "", "unknown,", "no,unknown", "unknown:1", "no:.5,yes:.5,unknown:0"]:
        check_refused([("f0", text)])


def test_damaged_copy_is_refused():
    factors = yes_or_no_network([[]])
    compile_network(factors, factors[0])
    saved = saved_program()
    for at, byte in enumerate(saved):
        check_copy_refused(saved[:at])
        check_copy_refused(saved[:at] + bytes([byte ^ 1]) + saved[at + 1 :])
    check_copy_refused(saved + b"# for Nakuru\n")
    check_copy_refused(saved.replace(b"\n", b"\r\n"))
    check_copy_refused(saved[:-13].replace(b"program 2", b"program 1") + b"end\n")
    inside_a_line = b"croprisk program 2\nfactor f0: no "
    check_copy_refused(inside_a_line + b"end %08x\n" % zlib.crc32(inside_a_line))


if __name__ == "__main__":
    run_tests(globals())
