#!/usr/bin/env python3
# No other name for a demo, such as a link, gets it overwritten.
import os, shutil
from helpers import CUT, read, run, with_demo


def links_to(path):
    os.symlink(path, "symbolic")
    os.link(path, "hard")
    return ["symbolic", "hard"]


@with_demo
def out_spares_the_original_whichever_of_them_is_the_link():
    original = read("whole.demo")
    for link in links_to("whole.demo"):
        run(f"{CUT} --out {link}", exit_code=2, error_has="would overwrite")
        run(f"trim {link} --cut x --out whole.demo", exit_code=2, error_has="would overwrite")
    assert read("whole.demo") == original


@with_demo
def the_report_spares_the_original():
    original = read("whole.demo")
    for link in links_to("whole.demo"):
        message = f"{link}: --report would overwrite the original demo"
        run(f"{CUT} --out client.demo --report {link}", exit_code=3, error_has=message)
    assert read("whole.demo") == original


@with_demo
def the_report_spares_the_clients_demo_even_if_the_link_leads_nowhere_at_first():
    run(f"{CUT} --out plain.demo")
    os.symlink("client.demo", "link")
    for names in ["--out client.demo --report link", "--out link --report client.demo"]:
        run(f"{CUT} {names}", exit_code=3, error_has="would overwrite the client's demo")
        assert read("client.demo") == read("plain.demo")
        os.remove("client.demo")


@with_demo
def the_report_spares_a_third_demo():
    report = run(f"{CUT} --out client.demo")
    shutil.copy("whole.demo", "other")
    for name in ["other", *links_to("other"), "/dev/fd/3"]:
        message = f"{name}: --report would overwrite a demo"
        command = f"{CUT} --out client.demo --report {name} 3>> other"
        assert run(command, exit_code=3, error_has=message) == report
        assert read("other") == read("symbolic") == read("hard") == read("whole.demo")
