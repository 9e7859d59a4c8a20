#!/usr/bin/env python3
# What happens when --out or --report names standard output, or /dev/null.
from helpers import CUT, read, run, with_demo

# The names of standard output, when that's the file "printed".
NAMES = ["/dev/stdout", "/dev/fd/1", "printed"]


# The report names the removed screens.
@with_demo
def a_demo_is_never_written_where_the_report_is_printed():
    message = "where the report is printed"
    for name in NAMES:
        for command in [CUT, "pack tour"]:
            run(f"{command} --out {name} > printed", exit_code=2, error_has=message)
            assert read("printed") == b""
    assert run(f"{CUT} --out /dev/stdout", exit_code=2, error_has=message) == b""


@with_demo
def draw_has_no_report_so_may_write_to_standard_output():
    assert run("draw whole.demo a --out /dev/stdout") == read("tour/a.ppm")


@with_demo
def a_report_saved_to_standard_output_is_there_once():
    report = run(f"{CUT} --out client.demo")
    assert run(f"{CUT} --out client.demo --report /dev/stdout") == report
    for name in NAMES:
        run(f"{CUT} --out client.demo --report {name} > printed")
        assert read("printed") == report


@with_demo
def a_report_thats_only_added_to_an_older_one_doesnt_count_as_saved():
    for name in NAMES:
        run(f"{CUT} --out client.demo > printed")
        report = read("printed")
        message = f"{name}: it's standard output too"
        run(f"{CUT} --out client.demo --report {name} >> printed", exit_code=3, error_has=message)
        assert read("printed") == report * 2


@with_demo
def everything_may_be_thrown_away_to_see_if_a_cut_is_allowed():
    run(f"{CUT} --out /dev/null > /dev/null")
    run(f"{CUT} --out /dev/null --report /dev/null > /dev/null")
    run(f"{CUT} --out /dev/null --report /dev/null > printed")
    assert read("printed") == run(f"{CUT} --out client.demo")
