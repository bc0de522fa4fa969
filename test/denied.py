#!/usr/bin/env python3
"""Real jobs with a process that the kernel won't let us examine."""
import ctypes
import os
import re
import socket

from harness import expect, job, pseudo_terminal, python, redraw, run, run_tests, strangers, take_name

PR_CAPBSET_READ, PR_CAPBSET_DROP = 23, 24
CAP_NET_ADMIN, CAP_NET_RAW, CAP_SYS_PTRACE, CAP_SYS_ADMIN = 12, 13, 19, 21

# A process that isn't dumpable is closed even to its owner, as ssh-agent is.
HIDING = python("import hide")
HIDE_MODULE = f"""import ctypes, time
PR_SET_DUMPABLE = 4
ctypes.CDLL(None).prctl(PR_SET_DUMPABLE, 0)
{take_name("hidden")}
time.sleep(60)"""

CAVEAT = r"\n# \d{1,3}(,\d{3})* process(es)? on this machine couldn't be examined, so a pipe, socket or terminal may have ends that weren't found.\n$"


def give_up_examining_everything():
    """Root may examine anything, so the programs that this script starts go without those rights."""
    prctl = ctypes.CDLL(None).prctl
    for right in (CAP_NET_ADMIN, CAP_NET_RAW, CAP_SYS_PTRACE, CAP_SYS_ADMIN):
        if os.geteuid() == 0 and prctl(PR_CAPBSET_READ, right):
            assert prctl(PR_CAPBSET_DROP, right) == 0


def hiding_job(script, programs, **streams):
    with open("hide.py", "w") as file:
        file.write(HIDE_MODULE)
    return job(script, programs, **streams)


def incomplete(*arguments):
    result = run(*arguments)
    complaint = "redraw: part of the job couldn't be examined. Try as its owner, or as root\n"
    assert (result.returncode, result.stderr) == (1, complaint), result
    return re.sub(r"\S+ -c 'import hide'", "HIDDEN", result.stdout)


def test_hidden_stage_is_unknown_and_its_pipes_are_open_ended():
    with hiding_job(f"sleep 60 | {HIDING} | sort", "bash sleep hidden sort") as pids:
        picture = incomplete(*pids[1:])
        assert re.search(CAVEAT, picture), picture
        expect(picture, pids, """
                 ┌ sleep 60  (pid 2)
                 │ stdin  reads      /dev/null (empty)
            ?─◄──┤ stdout writes to  pipe A (open-ended: no reader found)
                 └ stderr writes to  /dev/null (discarded)

            ┌ HIDDEN  (pid 3)
            └ its streams are unknown: permission denied

                 ┌ sort  (pid 4)
            ?───►┤ stdin  reads      pipe B (open-ended: no writer found)
                 │ stdout writes to  /dev/null (discarded)
                 └ stderr writes to  /dev/null (discarded)
            """)
        expect(incomplete("--follow", "stderr", pids[2]), pids, """
            stderr of HIDDEN (pid 3) is unknown: permission denied
            """)


def test_answer_that_a_hidden_reader_would_change_has_a_caveat():
    script = f"sleep 60 | {{ {HIDING} <&0 & exec sort; }}"
    with hiding_job(script, "bash sleep sort hidden") as pids:
        for answer in (incomplete(pids[1]), redraw("--follow", "stdout", pids[1])):
            assert re.search(CAVEAT, answer), answer


def test_socket_whose_peer_is_hidden_is_open_ended_and_has_a_caveat():
    near, far = socket.socketpair()
    with near, hiding_job(HIDING, "hidden", stdin=far), job("exec sleep 60", "sleep", stderr=near) as pids:
        far.close()
        for answer in (redraw(pids[0]), redraw("--follow", "stderr", pids[0])):
            assert "(open-ended: no far end found)" in answer and re.search(CAVEAT, answer), answer


def test_crossing_needs_no_privilege():
    master, terminal, _ = pseudo_terminal()
    for near, far in (socket.socketpair(), (terminal, master)):
        with strangers("sleep 60 2>&{near}", "cat <&{far} >>errors", near=near, far=far) as pids:
            answer = redraw("--follow", "stderr", "--across", pids[0])
            assert f"/errors (file)\n    via cat (pid {pids[1]})" in answer, answer


give_up_examining_everything()
run_tests(globals())
