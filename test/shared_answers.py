#!/usr/bin/env python3
"""Follows a stream that several real processes share."""
import os
import socket

from harness import ONLY_OPEN, expect, job, jobs, pseudo_terminal, redraw, run_tests, strangers


def pipes(*names):
    """Makes the two ends, from_NAME and to_NAME, of a pipe for each name."""
    return {
        f"{side}_{name}": open(end) for name in names for side, end in zip(("from", "to"), os.pipe())
    }


def test_stages_that_each_opened_one_log():
    commands = "sleep 30 >&{to_a} 2>>log", "cat <&{from_a} >&{to_b} 2>>log", "sort -n <&{from_b} 2>>log"
    with strangers(*commands, **pipes("a", "b")) as pids:
        expect(redraw("--follow", "stderr", pids[2], pids[0], pids[1], pids[0]), pids, """
            stderr of sleep 30 (pid 1) appends to DIR/log (file)
            The same goes for:
              cat (pid 2)
              sort -n (pid 3)
            """)
        expect(redraw("--follow", "stderr", pids[1]), pids, """
            stderr of cat (pid 2) appends to DIR/log (file)
            """)


def test_other_places_and_modes_have_their_own_answers():
    errors = ">>log", ">/dev/null", ">log", ">>log", ">/dev/null"
    with strangers(*(f"sleep {30 + at} 2{each}" for at, each in enumerate(errors))) as pids:
        expect(redraw("--follow", "stderr", *pids), pids, """
            stderr of sleep 30 (pid 1) appends to DIR/log (file)
            The same goes for:
              sleep 33 (pid 4)

            stderr of sleep 31 (pid 2) writes to /dev/null (discarded)
            The same goes for:
              sleep 34 (pid 5)

            stderr of sleep 32 (pid 3) writes to DIR/log (file)
            """)


def test_rotated_log_and_its_replacement_have_their_own_answers():
    with jobs(("exec sleep 30 2>>log", "sleep"), ("mv log log.1; exec sleep 31 2>>log", "sleep")) as pids:
        expect(redraw("-f", "stderr", *pids), pids, """
            stderr of sleep 30 (pid 1) appends to DIR/log.1 (file)

            stderr of sleep 31 (pid 2) appends to DIR/log (file)
            """)


def test_errors_on_one_pipe():
    commands = "cat <&{from_a} >>log", "sleep 30 2>&{to_a}", "sleep 31 2>&{to_a}"
    with strangers(*commands, **pipes("a")) as pids:
        expect(redraw("--follow", "stderr", *pids[1:]), pids, f"""
            stderr of sleep 30 (pid 2) writes to pipe A, and can end up in:
              DIR/log (file)
                via cat (pid 1), whose stdout appends to it
              /dev/null (discarded)
                via cat (pid 1), whose stderr writes to it
            The same goes for:
              sleep 31 (pid 3)

            {ONLY_OPEN}
            """)


def test_errors_on_one_socket():
    near, far = socket.socketpair()
    with strangers("cat <&{far} >>log", "sleep 30 2>&{near}", "sleep 31 2>&{near}", near=near, far=far) as pids:
        expect(redraw("--follow", "stderr", "--across", *pids[1:]), pids, f"""
            stderr of sleep 30 (pid 2) reads and writes socket A (far end: cat pid 1), and can end up in:
              socket B (far end: sleep pid 2, sleep pid 3)
                via cat (pid 1), whose stdin reads and writes it
              DIR/log (file)
                via cat (pid 1), whose stdout appends to it
              /dev/null (discarded)
                via cat (pid 1), whose stderr writes to it
            The same goes for:
              sleep 31 (pid 3)

            {ONLY_OPEN}
            """)
        expect(redraw("--follow", "stderr", *pids[1:]), pids, """
            stderr of sleep 30 (pid 2) reads and writes socket A (far end: cat pid 1)
            The same goes for:
              sleep 31 (pid 3)
            """)


def test_higher_descriptor_is_shared_and_a_closed_one_is_not():
    with strangers("sleep 30 3>>audit", "sleep 31 3>>audit") as pids:
        expect(redraw("--follow", 3, *pids), pids, """
            fd 3 of sleep 30 (pid 1) appends to DIR/audit (file)
            The same goes for:
              sleep 31 (pid 2)
            """)
        expect(redraw("--follow", 7, *pids), pids, """
            fd 7 of sleep 30 (pid 1) is closed

            fd 7 of sleep 31 (pid 2) is closed
            """)


def test_script_and_its_thousand_stages():
    with job("exec 2>>log; sleep 60" + " | cat" * 999, "bash sleep" + " cat" * 999) as pids:
        expect(redraw("--follow", "stderr", pids[0]), pids, (
            "stderr of bash job.sh (pid 1) appends to DIR/log (file)\n"
            "The same goes for:\n"
            "  sleep 60 (pid 2)\n"
        ) + "".join(f"  cat (pid {number})\n" for number in range(3, 1002)))


def test_readers_of_one_input_lose_none_of_their_outputs():
    with strangers("sleep 30 >x", "sleep 31 >y", "sleep 32 >x") as pids:
        expect(redraw("--follow", "stdin", *pids), pids, f"""
            stdin of sleep 30 (pid 1) reads /dev/null (empty), and can end up in:
              DIR/x (file)
                via sleep (pid 1), whose stdout writes to it
              /dev/null (discarded)
                via sleep (pid 1), whose stderr writes to it
            The same goes for:
              sleep 32 (pid 3)

            stdin of sleep 31 (pid 2) reads /dev/null (empty), and can end up in:
              DIR/y (file)
                via sleep (pid 2), whose stdout writes to it
              /dev/null (discarded)
                via sleep (pid 2), whose stderr writes to it

            {ONLY_OPEN}
            """)


def test_readers_of_one_input_are_given_none_of_the_others_outputs():
    open("in", "w").close()
    outputs = ">secret", "", ">&- 2>&-", ">secret", ""
    with strangers(*(f"sleep {30 + at} <in {each}" for at, each in enumerate(outputs))) as pids:
        expect(redraw("--follow", "stdin", *pids), pids, f"""
            stdin of sleep 30 (pid 1) reads DIR/in (file), and can end up in:
              DIR/secret (file)
                via sleep (pid 1), whose stdout writes to it
              /dev/null (discarded)
                via sleep (pid 1), whose stderr writes to it
            The same goes for:
              sleep 33 (pid 4)

            stdin of sleep 31 (pid 2) reads DIR/in (file), and can end up in:
              /dev/null (discarded)
                via sleep (pid 2), whose stdout writes to it
            The same goes for:
              sleep 34 (pid 5)

            stdin of sleep 32 (pid 3) reads DIR/in (file), and no way out was found from there

            {ONLY_OPEN}
            """)


def test_readers_of_an_unfamiliar_device_share_an_answer_only_for_their_errors():
    with strangers(*(f"sleep {time} </dev/urandom >>out 2>&1" for time in (30, 31))) as pids:
        expect(redraw("--follow", "stderr", *pids), pids, """
            stderr of sleep 30 (pid 1) appends to DIR/out (file)
            The same goes for:
              sleep 31 (pid 2)
            """)
        expect(redraw("--follow", "stdin", *pids), pids, f"""
            stdin of sleep 30 (pid 1) reads /dev/urandom (device), and can end up in:
              DIR/out (file)
                via sleep (pid 1), whose stdout appends to it

            stdin of sleep 31 (pid 2) reads /dev/urandom (device), and can end up in:
              DIR/out (file)
                via sleep (pid 2), whose stdout appends to it

            {ONLY_OPEN}
            """)


def test_dev_tty_is_shared_only_within_one_opening():
    """Each job's script leads a session, so the first terminal that it opens becomes its /dev/tty."""
    terminals = pseudo_terminal(), pseudo_terminal()
    first, second = (f"exec 3<>{name} 2>/dev/tty; sleep 30 & exec sleep 31" for _, _, name in terminals)
    with jobs((first, "sleep sleep"), (second, "sleep sleep")) as pids:
        expect(redraw("--follow", "stderr", *pids), pids, """
            stderr of sleep 31 (pid 1) writes to /dev/tty (terminal)
            The same goes for:
              sleep 30 (pid 2)

            stderr of sleep 31 (pid 3) writes to /dev/tty (terminal)
            The same goes for:
              sleep 30 (pid 4)
            """)


run_tests(globals())
