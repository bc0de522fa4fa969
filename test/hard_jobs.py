#!/usr/bin/env python3
"""Jobs that are large or odd, or that change while they're looked at."""
import concurrent.futures
import contextlib
import itertools
import os
import re
import shutil
import signal
import socket

from harness import (
    expect, job, pseudo_terminal, python, redraw, run_tests, session_members, strangers, take_name, wait_until,
    without_hidden_note,
)


def test_long_chain():
    with job("sleep 60" + " | cat" * 1000, "bash sleep" + " cat" * 1000) as pids:
        stages = re.findall(r"  # pid (\d+)", redraw(pids[500]))
        assert list(map(int, stages)) == pids[1:]
        assert redraw("--follow", "stdout", pids[1]).count("can end up in") == 1


def test_wide_merge():
    script = "{ for _ in {1..1000}; do sleep 60 & done; wait; } | sort"
    with job(script, "bash bash sort" + " sleep" * 1000) as pids:
        picture = redraw(pids[0])
        assert [picture.count(f" {name} ") for name in ("stdin", "stdout", "stderr")] == [1002] * 3
        assert picture.count("├─◄──┤ stdout") == 1000


# Ten processes, so that none needs more than the usual limit of 1,024 descriptors.
TEN_THOUSAND_SOCKETS = python(f"""import ctypes, os, socket, time
for _ in range(9):
    if os.fork() == 0:
        break
pairs = [socket.socketpair() for _ in range(500)]
{take_name("crowd")}
time.sleep(60)""")


def test_long_chain_with_errors_on_one_socket_or_terminal():
    master, terminal, _ = pseudo_terminal()
    for near, far in (socket.socketpair(), (terminal, master)):
        with contextlib.ExitStack() as running:
            running.enter_context(job(TEN_THOUSAND_SOCKETS, "crowd " * 10))
            [logger] = running.enter_context(strangers("cat <&{far} >>errors", far=far))
            pids = running.enter_context(job("sleep 60" + " | cat" * 1000, "bash sleep" + " cat" * 1000, stderr=near))
            near.close()
            assert f"far end: cat pid {logger}" in redraw(pids[0])
            answer = redraw("--follow", "stderr", "--across", pids[0])
            assert answer.count("/errors (file)") == answer.count(" and 999 more)") == 1
            listed = re.findall(r"^  .* \(pid (\d+)\)$", answer, re.MULTILINE)
            assert list(map(int, listed)) == pids[1:]
            assert redraw("--follow", "stdout", "--across", pids[0]).count("/errors (file)") == 1000


def test_stage_that_has_exited():
    with job("sleep 0.2 & exec sleep 60", "sleep sleep") as pids:
        wait_until(lambda: session_members(pids[0])[1][2] == "Z", "a zombie")
        assert redraw(pids[1]) == f"┌ sleep  (pid {pids[1]})\n└ has exited\n"


def test_stage_that_is_stopped_is_drawn_as_before_and_stays_stopped():
    with job("sleep 30 | cat 2>>log", "bash sleep cat") as pids:
        def is_stopped():
            return session_members(pids[0])[2] == (pids[2], "cat", "T")

        before = without_hidden_note(redraw(pids[1]))
        os.kill(pids[2], signal.SIGSTOP)
        wait_until(is_stopped, "cat to stop")
        assert without_hidden_note(redraw(pids[1])) == before
        assert is_stopped()


def test_log_whose_path_is_too_long_to_examine():
    folder = "a" * 200
    with job(f"mkdir -p {folder}; cd {folder}; " * 21 + "exec sleep 30 2>>log", "sleep") as pids:
        expect(redraw("--follow", "stderr", pids[0]), pids, """
            stderr of sleep 30 (pid 1) has something that couldn't be examined
            """)
        expect(redraw(pids[0]), pids, """
            ┌ sleep 30  (pid 1)
            │ stdin  reads      /dev/null (empty)
            │ stdout writes to  /dev/null (discarded)
            └ stderr has        something that couldn't be examined
            """)
    shutil.rmtree(folder)


THREADED = python(f"""import ctypes, signal, threading, time
signal.pthread_sigmask(signal.SIG_BLOCK, [signal.SIGUSR1])
threading.Thread(target=time.sleep, args=[60]).start()
{take_name("worker")}
signal.sigwait([signal.SIGUSR1])
ctypes.CDLL(None).pthread_exit(None)""")


def end_first_thread(pid):
    os.kill(pid, signal.SIGUSR1)
    wait_until(lambda: session_members(pid)[0][2] == "Z", "the first thread to end")


def test_process_that_outlives_its_first_thread():
    for written, shown in [("2>>log", r"2>>\S+/log"), (">log 2>&1", r">\S+/log 2>&1")]:
        with job(f"{THREADED} {written}", "worker") as pids:
            end_first_thread(pids[0])
            picture = redraw(pids[0])
            assert re.search(f" {shown}  # pid", picture), picture


def test_nothing_that_is_printed_changes_when_the_first_thread_ends():
    for streams in itertools.product(["", "<>log"], ["", ">log", ">>log"], ["2>log", "2>>log", "2>&1", "2>&-"]):
        with job(f"{THREADED} {' '.join(streams)}", "worker") as pids:
            questions = [pids, ["--follow", "stdin", *pids]]
            before = [redraw(*words) for words in questions]
            end_first_thread(pids[0])
            assert [redraw(*words) for words in questions] == before, streams


def test_process_whose_threads_keep_handing_over_is_still_running():
    code = f"""import ctypes, threading, time
def hand_over():
    time.sleep(0.001)
    threading.Thread(target=hand_over).start()
hand_over()
{take_name("relay")}
ctypes.CDLL(None).pthread_exit(None)"""
    with job(python(code), "relay") as pids:
        for _ in range(100):
            picture = redraw(pids[0])
            assert not re.search("has exited|is closed|&-", picture), picture


def test_stream_that_keeps_being_reopened_never_gets_the_wrong_mode():
    code = f"""import ctypes, os, threading
files = [os.open("written", os.O_WRONLY | os.O_CREAT), os.open("appended", os.O_WRONLY | os.O_CREAT | os.O_APPEND)]
os.dup2(files[0], 1)
def flip():
    while True:
        for file in files:
            os.dup2(file, 1)
thread = threading.Thread(target=flip)
thread.start()
{take_name("flipper")}
thread.join()"""
    with job(python(code), "flipper") as pids:
        for _ in range(50):
            line = redraw("--follow", "stdout", pids[0])
            assert re.search(r"\) (writes to \S+/written|appends to \S+/appended|has something) ", line), line


def test_busy_script_is_never_shown_with_openings_that_it_never_had():
    """For each echo, bash points its own streams elsewhere and then puts them back."""
    os.mkfifo("wake")
    for streams, echo, falsehood in [
        (">log 2>&1", "echo >/dev/null", r"/log 2>\S+/log|more than once"),
        (">log 2>log", "echo >/dev/null 2>&1", r"/log 2>&1"),
    ]:
        with job(f"exec {streams}; read <wake; while :; do {echo}; done", "bash") as pids:
            open("wake", "w").close()
            for _ in range(100):
                picture = redraw(pids[0])
                assert not re.search(falsehood, picture), picture


def test_several_looks_at_once_while_processes_come_and_go():
    script = "until [ -e go ]; do read -t 0.1 <>wake; done; while :; do true | /bin/cat; done"
    os.mkfifo("wake")
    with job(script, "bash") as pids, concurrent.futures.ThreadPoolExecutor(3) as pool:
        open("go", "w").close()
        for picture in pool.map(redraw, [pids[0]] * 100):
            assert picture.count(f"pid {pids[0]}\n") + picture.count(f"(pid {pids[0]})") == 1, picture


run_tests(globals())
