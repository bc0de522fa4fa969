#!/usr/bin/env python3
"""Real jobs whose files lose a name, and may still have another."""
import os

from harness import ONLY_OPEN, expect, job, jobs, redraw, run_tests, strangers


def link_log_and_keep():
    open("log", "w").close()
    os.link("log", "keep")


def test_deleted_name_and_living_one_share_no_answer():
    link_log_and_keep()
    with strangers("sleep 30 2>>log", "sleep 31 2>>keep") as pids:
        expect(redraw("--follow", "stderr", *pids), pids, """
            stderr of sleep 30 (pid 1) appends to DIR/log (file)
            The same goes for:
              sleep 31 (pid 2)
            """)
        os.remove("log")
        expect(redraw("--follow", "stderr", *pids), pids, """
            stderr of sleep 30 (pid 1) appends to DIR/log (file, deleted)

            stderr of sleep 31 (pid 2) appends to DIR/keep (file)
            """)
        os.remove("keep")
        expect(redraw("--follow", "stderr", *pids), pids, """
            stderr of sleep 30 (pid 1) appends to DIR/log (file, deleted)
            The same goes for:
              sleep 31 (pid 2)
            """)


def test_deleted_name_and_living_one_share_no_entry():
    link_log_and_keep()
    with job("sleep 30 2>&1 | cat 2>>log | cat 2>>keep", "bash sleep cat cat") as pids:
        os.remove("log")
        expect(redraw("--follow", "stderr", pids[1]), pids, f"""
            stderr of sleep 30 (pid 2) writes to pipe A, and can end up in:
              DIR/log (file, deleted)
                via cat (pid 3), whose stderr appends to it
              /dev/null (discarded)
                via cat (pid 3) → cat (pid 4), whose stdout writes to it
              DIR/keep (file)
                via cat (pid 3) → cat (pid 4), whose stderr appends to it

            {ONLY_OPEN}
            """)


def expect_notes(picture, pids, expected):
    expect(picture.rpartition("\n\n")[2], pids, expected)


def test_notes_tell_a_deleted_log_from_its_replacement():
    first, second = "{ sleep 30 | cat; } 2>log", "rm log; sleep 31 2>log | cat 2>log"
    with jobs((first, "bash sleep cat"), (second, "bash sleep cat")) as pids:
        expect_notes(redraw(pids[1], pids[4]), pids, """
            # DIR/log (deleted, on stderr of pid 2) was opened once for all these streams, so they don't overwrite each other.
            # DIR/log was opened more than once, so its writers can overwrite each other.
            """)
        os.remove("log")
        expect_notes(redraw(pids[1], pids[4]), pids, """
            # DIR/log (deleted, on stderr of pid 2) was opened once for all these streams, so they don't overwrite each other.
            # DIR/log (deleted, on stderr of pid 5) was opened more than once, so its writers can overwrite each other.
            """)


def test_note_gives_a_living_name_if_one_is_drawn():
    link_log_and_keep()
    with strangers("sleep 30 2>log", "sleep 31 2>keep") as pids:
        os.remove("log")
        expect_notes(redraw(*pids), pids, """
            # DIR/keep was opened more than once, so its writers can overwrite each other.
            """)


def test_note_gives_the_deleted_name_of_the_stream_that_it_points_to():
    link_log_and_keep()
    with strangers("sleep 30 2>keep", "sleep 31 2>log") as pids:
        os.remove("log")
        os.remove("keep")
        expect_notes(redraw(*pids), pids, """
            # DIR/keep (deleted, on stderr of pid 1) was opened more than once, so its writers can overwrite each other.
            """)


def test_note_on_readers_says_that_their_list_is_deleted():
    open("list", "w").close()
    with strangers("sleep 30 <&{list}", "sleep 31 <&{list}", list=open("list")) as pids:
        os.remove("list")
        expect_notes(redraw(*pids), pids, """
            # One position in DIR/list (deleted, on stdin of pid 1) is shared by stdin of pid 1, stdin of pid 2, so what one reads, the others miss.
            """)


run_tests(globals())
