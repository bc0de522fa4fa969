#!/usr/bin/env python3
"""Follows the streams of real jobs."""
import os

from harness import expect, job, redraw, run, run_tests


def test_errors_through_a_substitution_and_a_named_pipe():
    os.mkfifo("queue")
    script = "sort <queue >>sorted & exec 2> >(exec tee queue >copy); exec sleep 60"
    with job(script, "sleep sort tee") as pids:
        expect(redraw("--follow", "stderr", pids[0]), pids, """
            stderr of sleep 60 (pid 1) writes to pipe A, and can end up in:
              DIR/copy (file)
                via tee (pid 3), whose stdout writes to it
              /dev/null (discarded)
                via tee (pid 3), whose stderr writes to it
              DIR/sorted (file)
                via tee (pid 3) → sort (pid 2), whose stdout appends to it

            stderr of sort (pid 2) writes to /dev/null (discarded)

            stderr of tee queue (pid 3) writes to /dev/null (discarded)
            """)
        expect(redraw("--follow", 3, pids[2]), pids, """
            fd 3 of tee queue (pid 3) writes to DIR/queue (named pipe), and can end up in:
              DIR/sorted (file)
                via sort (pid 2), whose stdout appends to it
              /dev/null (discarded)
                via sort (pid 2), whose stderr writes to it
            """)


def test_no_such_stream():
    result = run("--follow", "errors", os.getpid())
    assert result.returncode == 2 and "expected stdin, stdout, stderr" in result.stderr, result


run_tests(globals())
