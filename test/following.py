#!/usr/bin/env python3
"""Follows the streams of real jobs."""
import os
import socket

from harness import ONLY_OPEN, expect, job, redraw, run, run_tests, wait_until


def test_errors_through_a_substitution_and_a_named_pipe():
    os.mkfifo("queue")
    script = "sort <queue >>sorted & exec 2> >(exec tee queue >copy); exec sleep 60"
    with job(script, "sleep sort tee") as pids:
        expect(redraw("--follow", "stderr", pids[0]), pids, f"""
            stderr of sleep 60 (pid 1) writes to pipe A, and can end up in:
              DIR/copy (file)
                via tee (pid 3), whose stdout writes to it
              /dev/null (discarded)
                via tee (pid 3), whose stderr writes to it
              DIR/sorted (file)
                via tee (pid 3) → sort (pid 2), whose stdout appends to it

            stderr of sort (pid 2) writes to /dev/null (discarded)
            The same goes for:
              tee queue (pid 3)

            {ONLY_OPEN}
            """)
        expect(redraw("--follow", 3, pids[2]), pids, f"""
            fd 3 of tee queue (pid 3) writes to DIR/queue (named pipe), and can end up in:
              DIR/sorted (file)
                via sort (pid 2), whose stdout appends to it
              /dev/null (discarded)
                via sort (pid 2), whose stderr writes to it

            {ONLY_OPEN}
            """)


def test_errors_that_a_loop_logs_a_line_at_a_time():
    script = '{ echo oops >&2; exec sleep 30; } 2>&1 | while read l; do echo "$l" >>errors.log; done'
    with job(script, "bash sleep bash") as pids:
        wait_until(lambda: os.path.exists("errors.log"), "the loop to open its log")
        wait_until(lambda: sorted(os.listdir(f"/proc/{pids[2]}/fd")) == list("012"), "it to close it")
        expect(redraw("--follow", "stderr", pids[1]), pids, f"""
            stderr of sleep 30 (pid 2) writes to pipe A, and can end up in:
              /dev/null (discarded)
                via bash (pid 3), whose stdout writes to it

            {ONLY_OPEN}
            """)
        assert ONLY_OPEN not in redraw(pids[1])


def test_errors_on_a_socket():
    near, far = socket.socketpair()
    with near, far, job("sleep 60 | sort >clean.csv", "bash sleep sort", stderr=near) as pids:
        for stream in ("stderr", 2):
            expect(redraw("--follow", stream, pids[2]), pids, """
                stderr of sort (pid 3) reads and writes socket A (far end: TESTER)
                """)


def test_errors_in_a_log_that_is_open_for_reading_and_appending():
    script = "sleep 60 | sort >clean.csv"
    with open("errors.log", "a+") as log, job(script, "bash sleep sort", stderr=log) as pids:
        expect(redraw("--follow", "stderr", pids[2]), pids, """
            stderr of sort (pid 3) reads and appends to DIR/errors.log (file)
            """)
        os.remove("errors.log")
        expect(redraw("--follow", "stderr", pids[2]), pids, """
            stderr of sort (pid 3) reads and appends to DIR/errors.log (file, deleted)
            """)


def test_errors_in_a_log_from_the_middle_of_a_chain():
    with job("sleep 60 | tr a b 2<>errors.log | sort >clean.csv", "bash sleep tr sort") as pids:
        expect(redraw("--follow", "stderr", pids[2]), pids, """
            stderr of tr a b (pid 3) reads and writes DIR/errors.log (file)
            """)


def test_output_on_a_socket():
    near, far = socket.socketpair()
    with near, far, job("sleep 60 | sort 2>>errors.log", "bash sleep sort", stdout=near) as pids:
        for stream in ("stdout", 1):
            expect(redraw("--follow", stream, pids[2]), pids, """
                stdout of sort (pid 3) reads and writes socket A (far end: TESTER)
                """)


def test_errors_through_a_pipe_to_a_socket():
    near, far = socket.socketpair()
    with near, far, job("sleep 60 2>&1 | sort >clean.csv", "bash sleep sort", stderr=near) as pids:
        expect(redraw("--follow", "stderr", pids[1]), pids, f"""
            stderr of sleep 60 (pid 2) writes to pipe A, and can end up in:
              DIR/clean.csv (file)
                via sort (pid 3), whose stdout writes to it
              socket B (far end: TESTER)
                via sort (pid 3), whose stderr reads and writes it

            {ONLY_OPEN}
            """)


def test_input_on_a_socket():
    near, far = socket.socketpair()
    with near, far, job("exec sort >clean.csv 2>>errors.log", "sort", stdin=near) as pids:
        expect(redraw("--follow", "stdin", pids[0]), pids, f"""
            stdin of sort (pid 1) reads and writes socket A (far end: TESTER), and can end up in:
              socket A (far end: TESTER)
                via sort (pid 1), whose stdin reads and writes it
              DIR/clean.csv (file)
                via sort (pid 1), whose stdout writes to it
              DIR/errors.log (file)
                via sort (pid 1), whose stderr appends to it

            {ONLY_OPEN}
            """)


def test_errors_on_a_named_pipe_that_is_open_both_ways():
    os.mkfifo("q")
    script = "cat <q >>errors.log & sleep 60 | sort >clean.csv 2<>q"
    with job(script, "bash cat sleep sort") as pids:
        expect(redraw("--follow", "stderr", pids[3]), pids, f"""
            stderr of sort (pid 4) reads and writes DIR/q (named pipe), and can end up in:
              DIR/errors.log (file)
                via cat (pid 2), whose stdout appends to it
              /dev/null (discarded)
                via cat (pid 2), whose stderr writes to it

            {ONLY_OPEN}
            """)


def test_errors_that_are_stuck_in_a_named_pipe():
    os.mkfifo("q")
    with job("exec 2<>q; seq 100000 >&2; true", "bash seq") as pids:
        expect(redraw("--follow", "stderr", pids[0]), pids, """
            stderr of bash job.sh (pid 1) reads and writes DIR/q (named pipe, open-ended: no reader found)
            The same goes for:
              seq 100000 (pid 2)
            """)
    with job("exec 2<>q; sleep 60 | cat >out", "bash sleep cat") as pids:
        row = f"stderr reads and writes {os.getcwd()}/q (named pipe, open-ended: no reader found)\n"
        assert redraw(pids[0]).count(row) == 3
        expect(redraw("--follow", "stderr", pids[1]), pids, """
            stderr of sleep 60 (pid 2) reads and writes DIR/q (named pipe, open-ended: no reader found)
            """)


def test_errors_that_are_read_only_by_another_process():
    os.mkfifo("q")
    with job("cat <q >errors & sleep 60 2<>q >out & wait", "bash cat sleep") as pids:
        assert "open-ended" not in redraw(pids[0])
        expect(redraw("--follow", "stderr", pids[2]), pids, f"""
            stderr of sleep 60 (pid 3) reads and writes DIR/q (named pipe), and can end up in:
              DIR/errors (file)
                via cat (pid 2), whose stdout writes to it
              /dev/null (discarded)
                via cat (pid 2), whose stderr writes to it

            {ONLY_OPEN}
            """)


def test_two_way_end_on_a_higher_descriptor_may_be_read():
    os.mkfifo("q")
    with job("exec 3<>q; sleep 60 2>&3 | cat >out", "bash sleep cat") as pids:
        assert "open-ended" not in redraw(pids[0])
        entry = f"/out (file)\n    via cat (pid {pids[2]}), whose stdout"
        assert entry in redraw("--follow", "stderr", pids[1])
    with job("exec sleep 60 3<>q 2>&3", "sleep") as pids:
        assert redraw(pids[0]).count("no other end found") == 2
        expect(redraw("--follow", "stderr", pids[0]), pids, f"""
            stderr of sleep 60 (pid 1) reads and writes DIR/q (named pipe, open-ended: no other end found), and can end up in:
              /dev/null (discarded)
                via sleep (pid 1), whose stdout writes to it
              DIR/q (named pipe, open-ended: no other end found)
                via sleep (pid 1), whose stderr reads and writes it

            {ONLY_OPEN}
            """)


def test_errors_discarded_by_dev_zero():
    with job("exec sleep 60 2>/dev/zero", "sleep") as pids:
        expect(redraw("--follow", "stderr", pids[0]), pids, """
            stderr of sleep 60 (pid 1) writes to /dev/zero (discarded)
            """)


def test_no_such_stream():
    result = run("--follow", "errors", os.getpid())
    assert result.returncode == 2 and "expected stdin, stdout, stderr" in result.stderr, result


run_tests(globals())
