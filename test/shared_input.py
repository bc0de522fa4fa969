#!/usr/bin/env python3
"""Real jobs in which several processes read one file."""
import os
import pty
import re

from harness import expect, job, redraw, run_tests


def reading_job(script, programs):
    with open("list", "w") as file:
        file.writelines(f"{line}\n" for line in range(100))
    return job(script, programs)


def expect_sharers(picture, pids, *openings, name="DIR/list"):
    notes = "".join(line for line in picture.splitlines(True) if re.search("position|unknown", line))
    note = f"# One position in {name} is shared by {{}}, so what one reads, the others miss.\n"
    expect(notes, pids, "".join(map(note.format, openings)))


def test_command_that_can_swallow_the_lines_of_its_loop():
    with reading_job("exec <list; while read x; do sleep 60; done", "bash sleep") as pids:
        expect(redraw(pids[0]), pids, """
            bash job.sh <DIR/list >/dev/null 2>&1  # pid 1
            # /dev/null discards what's written to it
            # pid 1 also reads DIR/job.sh (file) on fd 255

            sleep 60 <DIR/list >/dev/null 2>&1  # pid 2
            # /dev/null discards what's written to it

            # One position in DIR/list is shared by stdin of pid 1, stdin of pid 2, so what one reads, the others miss.
            """)
        expect_sharers(redraw(pids[1]), pids)


def test_list_that_is_shared_on_another_descriptor():
    with reading_job("exec 3<list; sleep 60 <&3 3<&- & wait", "bash sleep") as pids:
        expect_sharers(redraw(pids[0]), pids, "fd 3 of pid 1, stdin of pid 2")


def test_list_that_has_been_deleted():
    with reading_job("exec <list; rm list; while read x; do sleep 60; done", "bash sleep") as pids:
        name = "DIR/list (deleted, on stdin of pid 1)"
        expect_sharers(redraw(pids[0]), pids, "stdin of pid 1, stdin of pid 2", name=name)


def test_two_openings_that_are_each_shared():
    script = "exec 3<list 4<list; for n in 3 3 4 4; do sleep 60 <&$n 3<&- 4<&- & done; exec 3<&- 4<&-; wait"
    with reading_job(script, "bash" + " sleep" * 4) as pids:
        expect_sharers(redraw(pids[0]), pids, "stdin of pid 2, stdin of pid 3", "stdin of pid 4, stdin of pid 5")


def test_inputs_that_need_no_note():
    for script, programs in [
        ("exec <list; while read x; do sleep 60 <list; done", "bash sleep"),
        ("exec 3<list; sleep 60 & wait", "bash sleep"),
        ("exec sleep 60 <list 3<&0", "sleep"),
        ("sleep 60; true", "bash sleep"),
    ]:
        with reading_job(script, programs) as pids:
            expect_sharers(redraw(pids[0]), pids)
    master, terminal = pty.openpty()
    with job("sleep 60; true", "bash sleep", stdin=terminal) as pids:
        expect_sharers(redraw(pids[0]), pids)
    os.close(master)


def test_a_thousand_readers():
    script = "exec <list; for _ in {1..1000}; do sleep 60 %s & done; wait"
    with reading_job(script % "<&0", "bash" + " sleep" * 1000) as pids:
        expect_sharers(redraw(pids[0]), pids, ", ".join(f"stdin of pid {n}" for n in range(1, 1002)))
    with reading_job(script % "<list", "bash" + " sleep" * 1000) as pids:
        expect_sharers(redraw(pids[0]), pids)


run_tests(globals())
