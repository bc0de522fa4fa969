#!/usr/bin/env python3
"""Real jobs whose wiring needs a diagram."""
import os
import pty

from harness import expect, job, redraw, run, run_tests, session_members


def test_branch_through_a_named_pipe():
    os.mkfifo("queue")
    script = "sort <queue >>sorted & sleep 60 <&- | tee queue | wc -l >count"
    with job(script, "bash sort sleep tee wc") as pids:
        expect(redraw(pids[3]), pids, """
                   ┌ sleep 60  (pid 3)
                   │ stdin  is closed
              ╭─◄──┤ stdout writes to  pipe A
              │    └ stderr writes to  /dev/null (discarded)
              │
              │    ┌ tee queue  (pid 4)
              ╰───►┤ stdin  reads      pipe A
              ╭─◄──┤ stdout writes to  pipe B
              │    │ stderr writes to  /dev/null (discarded)
            ╭─│─◄──┴ fd 3   writes to  DIR/queue (named pipe)
            │ │
            │ │    ┌ sort  (pid 2)
            ╰─│───►┤ stdin  reads      DIR/queue (named pipe)
              │    │ stdout appends to DIR/sorted (file)
              │    └ stderr writes to  /dev/null (discarded)
              │
              │    ┌ wc -l  (pid 5)
              ╰───►┤ stdin  reads      pipe B
                   │ stdout writes to  DIR/count (file)
                   └ stderr writes to  /dev/null (discarded)
            """)


def test_open_ended_pipes():
    reading, closed_writer = os.pipe()
    closed_reader, writing = os.pipe()
    with job("exec sleep 60", "sleep", stdin=reading, stdout=writing) as pids:
        for end in (reading, closed_writer, closed_reader, writing):
            os.close(end)
        expect(redraw(pids[0]), pids, """
                 ┌ sleep 60  (pid 1)
            ?───►┤ stdin  reads      pipe A (open-ended: no writer found)
            ?─◄──┤ stdout writes to  pipe B (open-ended: no reader found)
                 └ stderr writes to  /dev/null (discarded)
            """)


def test_named_pipe_that_nobody_else_has_opened():
    os.mkfifo("q")
    with job("exec sleep 60 1<>q 2>&1", "sleep") as pids:
        expect(redraw(pids[0]), pids, """
                 ┌ sleep 60  (pid 1)
                 │ stdin  reads      /dev/null (empty)
            ?─◄►─┤ stdout reads and writes DIR/q (named pipe, open-ended: no reader found)
            ╰─◄►─┴ stderr reads and writes DIR/q (named pipe, open-ended: no reader found)
            """)


def test_loop_through_a_named_pipe():
    os.mkfifo("q")
    with job("exec cat <>q >&0", "cat") as pids:
        expect(redraw(pids[0]), pids, """
                 ┌ cat  (pid 1)
            ╭─◄►─┤ stdin  reads and writes DIR/q (named pipe)
            ╰─◄►─┤ stdout reads and writes DIR/q (named pipe)
                 └ stderr writes to  /dev/null (discarded)
            """)


def test_deleted_file_and_one_that_only_looks_it():
    script = "exec >'kept (deleted)' 2>>errors; rm errors; exec sleep 60"
    with job(script, "sleep") as pids:
        expect(redraw(pids[0]), pids, """
            ┌ sleep 60  (pid 1)
            │ stdin  reads      /dev/null (empty)
            │ stdout writes to  'DIR/kept (deleted)' (file)
            └ stderr appends to DIR/errors (file, deleted)
            """)


def test_outputs_that_feed_two_pseudo_terminals():
    (first, _), (second, _) = pty.openpty(), pty.openpty()
    name = os.readlink(f"/proc/self/fd/{first}")
    with job("exec sleep 60", "sleep", stdout=first, stderr=second) as pids:
        expect(redraw(pids[0]).replace(name, "PTMX"), pids, """
            ┌ sleep 60  (pid 1)
            │ stdin  reads      /dev/null (empty)
            │ stdout reads and writes PTMX (pseudo-terminal master, far end: TESTER)
            └ stderr reads and writes PTMX (pseudo-terminal master, far end: TESTER)
            """)
        assert redraw("--follow", "stdin", pids[0]).count(name) == 2


def test_looking_does_not_count_as_opening_a_named_pipe():
    """The last two commands wait to open a pipe, and would go on if its other end were opened."""
    os.mkfifo("unread")
    os.mkfifo("unwritten")
    script = """sleep 60 3<>unread >unread 3<>unwritten <unwritten 3<&- & holder=$!
until read name </proc/$holder/comm && [ $name = sleep ]; do :; done
true >unread & true <unwritten & wait"""
    with job(script, "bash sleep bash bash") as pids:
        before = session_members(pids[0])
        assert redraw(pids[1]).count("open-ended") == 2
        assert session_members(pids[0]) == before


def test_no_such_process():
    missing, running = 2**31 - 1, os.getpid()
    for words in ([missing], [running, missing], ["-f", "stderr", running, missing]):
        result = run(*words)
        assert (result.returncode, result.stdout) == (1, ""), result
        assert result.stderr == "redraw: there's no process 2147483647\n", result


def test_usage():
    assert [run(*words).returncode for words in ([], ["0"], ["x"], ["--help"])] == [2, 2, 2, 0]


run_tests(globals())
