#!/usr/bin/env python3
# What --report does with real folders, pipes and devices.
import os, subprocess
from helpers import CUT, read, run, with_demo


@with_demo
def file_may_be_in_any_folder():
    report = run(f"{CUT} --out client.demo")
    os.mkdir("elsewhere")
    os.symlink("elsewhere/linked.txt", "linked")
    for file in [os.path.abspath("elsewhere/a b.txt"), "tour/../elsewhere/.hidden", "./-", "linked"]:
        run(f"{CUT} --out client.demo --report '{file}'")
        assert read(file) == report


@with_demo
def a_file_that_cant_be_used_stops_nothing_else():
    report = run(f"{CUT} --out plain.demo")
    os.symlink("loop", "loop")
    too_long = "0" * 300
    for file in ["missing/report", "missing/", "tour", "whole.demo/report", "loop", too_long,
                 "/dev/full"]:
        assert run(f"{CUT} --out client.demo --report {file}", exit_code=3, error_has=file) == report
        assert read("client.demo") == read("plain.demo")
        os.remove("client.demo")


# Reading one would wait forever.
@with_demo
def a_pipe_isnt_read_to_see_if_its_a_demo():
    report = run(f"{CUT} --out client.demo")
    assert run(f"{CUT} --out client.demo --report /dev/stderr 2>&1 > /dev/null", timeout=10) == report
    os.mkfifo("pipe")
    assert run(f"{CUT} --out client.demo --report pipe", exit_code=3, timeout=10) == report


@with_demo
def the_saved_report_is_whole_even_if_the_printed_one_is_lost():
    run(f"{CUT} --out client.demo --report saved > /dev/full", exit_code=3)
    assert read("saved") == run(f"{CUT} --out client.demo")


@with_demo
def the_saved_report_is_whole_even_if_nobody_reads_the_printed_one():
    reader, writer = os.pipe()
    os.close(reader)
    command = [os.environ["PROGRAM"], *f"{CUT} --out client.demo --report saved".split()]
    assert subprocess.run(command, stdout=writer).returncode != 0
    assert read("saved") == run(f"{CUT} --out client.demo")
