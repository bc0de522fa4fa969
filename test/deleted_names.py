#!/usr/bin/env python3
"""Real jobs whose files lose a name, and may still have another."""
import os

from harness import ONLY_OPEN, expect, in_order, job, redraw, run_tests


def link_log_and_keep():
    open("log", "w").close()
    os.link("log", "keep")


def test_deleted_name_and_living_one_share_no_answer():
    link_log_and_keep()
    with in_order("sleep 30 2>>log", "sleep 31 2>>keep") as pids:
        expect(redraw("--follow", "stderr", *pids), pids, """
            stderr of sleep 30 (pid 1) appends to DIR/log (file)
            The same goes for:
              sleep 31 (pid 2)
            """)
        os.remove("log")
        expect(redraw("--follow", "stderr", *pids), pids, """
            stderr of sleep 30 (pid 1) appends to DIR/log (file, deleted)

            stderr of sleep 31 (pid 2) appends to DIR/keep (file)
            """)
        os.remove("keep")
        expect(redraw("--follow", "stderr", *pids), pids, """
            stderr of sleep 30 (pid 1) appends to DIR/log (file, deleted)
            The same goes for:
              sleep 31 (pid 2)
            """)


def test_deleted_name_and_living_one_share_no_entry():
    link_log_and_keep()
    with job("sleep 30 2>&1 | cat 2>>log | cat 2>>keep", "bash sleep cat cat") as pids:
        os.remove("log")
        expect(redraw("--follow", "stderr", pids[1]), pids, f"""
            stderr of sleep 30 (pid 2) writes to pipe A, and can end up in:
              DIR/log (file, deleted)
                via cat (pid 3), whose stderr appends to it
              /dev/null (discarded)
                via cat (pid 3) → cat (pid 4), whose stdout writes to it
              DIR/keep (file)
                via cat (pid 3) → cat (pid 4), whose stderr appends to it

            {ONLY_OPEN}
            """)


run_tests(globals())
