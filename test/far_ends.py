#!/usr/bin/env python3
"""Real processes with local sockets and pseudo-terminals between them."""
import contextlib
import os
import re
import socket
import tty
from pathlib import Path

from harness import ONLY_OPEN, expect, job, pseudo_terminal, redraw, run, run_tests, strangers, wait_until


def datagram_socket():
    return socket.socket(socket.AF_UNIX, socket.SOCK_DGRAM)


def across(stream, pid):
    return redraw("--follow", stream, "--across", pid)


def files_in(answer):
    return re.findall(r"^  \S+/(\S+) \(file\)$", answer, re.MULTILINE)


def expect_stderr_on_socket(pids, remark, is_read=False):
    line = f"stderr of sleep 60 (pid 1) reads and writes socket A ({remark})\n"
    expect(redraw("--follow", "stderr", pids[0]), pids, line)
    if not is_read:
        expect(across("stderr", pids[0]), pids, line)


def test_errors_on_a_socket_pair():
    for kind in (socket.SOCK_STREAM, socket.SOCK_DGRAM, socket.SOCK_SEQPACKET):
        near, far = socket.socketpair(type=kind)
        with strangers("sleep 60 2>&{near}", "cat <&{far} >>errors", near=near, far=far) as pids:
            expect(redraw(pids[0]), pids, """
                ┌ sleep 60  (pid 1)
                │ stdin  reads      /dev/null (empty)
                │ stdout writes to  /dev/null (discarded)
                └ stderr reads and writes socket A (far end: cat pid 2)
                """)
            expect_stderr_on_socket(pids, "far end: cat pid 2", is_read=True)
            expect(across("stderr", pids[0]), pids, f"""
                stderr of sleep 60 (pid 1) reads and writes socket A (far end: cat pid 2), and can end up in:
                  socket B (far end: sleep pid 1)
                    via cat (pid 2), whose stdin reads and writes it
                  DIR/errors (file)
                    via cat (pid 2), whose stdout appends to it
                  /dev/null (discarded)
                    via cat (pid 2), whose stderr writes to it

                {ONLY_OPEN}
                """)


def test_holders_of_the_same_end_do_not_hear_each_other():
    near, far = socket.socketpair()
    commands = "sleep 60 2>&{near}", "cat <&{far} >>errors", "cat <&{near} >other"
    with strangers(*commands, near=near, far=far) as pids:
        assert files_in(across("stderr", pids[0])) == ["errors"]


def test_far_end_that_is_only_an_output():
    near, far = socket.socketpair()
    with strangers("sleep 60 2>&{near}", "sleep 61 >&{far}", near=near, far=far) as pids:
        expect_stderr_on_socket(pids, "far end: sleep pid 2")


def test_route_crosses_only_once():
    (a, b), (c, d) = socket.socketpair(), socket.socketpair()
    (into_cat, to_cat), (into_sort, to_sort) = map(open, os.pipe()), map(open, os.pipe())
    with strangers(
        "sleep 60 >&{to_cat}",
        "cat <&{into_cat} >&{a}",
        "tr a b <&{b} >&{to_sort}",
        "sort <&{into_sort} >&{c}",
        "wc <&{d} >count",
        a=a, b=b, c=c, d=d, into_cat=into_cat, to_cat=to_cat, into_sort=into_sort, to_sort=to_sort,
    ) as pids:
        expect(across("stdout", pids[0]), pids, f"""
            stdout of sleep 60 (pid 1) writes to pipe A, and can end up in:
              socket B (far end: tr pid 3)
                via cat (pid 2), whose stdout reads and writes it
              /dev/null (discarded)
                via cat (pid 2), whose stderr writes to it
              socket C (far end: cat pid 2)
                via cat (pid 2) → tr (pid 3), whose stdin reads and writes it
              socket D (far end: wc pid 5)
                via cat (pid 2) → tr (pid 3) → sort (pid 4), whose stdout reads and writes it

            {ONLY_OPEN}
            """)


def test_five_readers_of_one_socket():
    near, far = socket.socketpair()
    cats = ["cat <&{far} 3<&0 >a"] + [f"cat <&{{far}} >{name}" for name in "bcde"]
    with strangers("sleep 60 2>&{near}", *cats, near=near, far=far) as pids:
        expect_stderr_on_socket(pids, "far end: cat pid 2, cat pid 3, cat pid 4 and 2 more", is_read=True)
        assert sorted(files_in(across("stderr", pids[0]))) == list("abcde")


def test_clients_of_one_datagram_socket():
    server, first, second = datagram_socket(), datagram_socket(), datagram_socket()
    server.bind("log.sock")
    first.connect("log.sock")
    second.connect("log.sock")
    first.send(b"waiting")
    # While it's in flight, the server's socket is kept for us without our holding it.
    sender, receiver = socket.socketpair()
    socket.send_fds(sender, [b"."], [server.fileno()])
    with strangers(
        "sleep 60 <&{first} 2>&0",
        "sleep 61 <&{second} 2>&0 >other",
        "sleep 99 3<&{server} 4>>syslog",
        server=server, first=first, second=second,
    ) as pids:
        assert redraw(*pids[:2]).count(f"(far end: sleep pid {pids[2]})") == 4
        expect(across("stderr", pids[0]), pids, f"""
            stderr of sleep 60 (pid 1) reads and writes socket A (far end: sleep pid 3), and can end up in:
              /dev/null (discarded)
                via sleep (pid 3), whose stdout writes to it
              socket B (its far end isn't traced)
                via sleep (pid 3), whose fd 3 reads and writes it
              DIR/syslog (file)
                via sleep (pid 3), whose fd 4 appends to it

            {ONLY_OPEN}
            """)
    with socket.socket(fileno=socket.recv_fds(receiver, 1, 1)[1][0]) as server:
        assert server.recv(99, socket.MSG_DONTWAIT) == b"waiting"


def test_peer_that_has_been_closed():
    near, far = socket.socketpair()
    with strangers("sleep 60 2>&{near}", near=near, far=far) as pids:
        expect_stderr_on_socket(pids, "open-ended: no far end found")


def test_connection_before_and_after_it_is_accepted():
    with socket.create_server("listening", family=socket.AF_UNIX) as server:
        near = socket.socket(socket.AF_UNIX)
        near.connect("listening")
        with strangers("sleep 60 2>&{near}", near=near) as pids:
            expect_stderr_on_socket(pids, "open-ended: no far end found")
            with server.accept()[0]:
                expect_stderr_on_socket(pids, "far end: TESTER", is_read=True)


def test_sockets_that_are_not_traced():
    with socket.create_server(("127.0.0.1", 0)) as server:
        for near in (
            socket.create_connection(server.getsockname()),
            socket.create_server("listening", family=socket.AF_UNIX),
            socket.socket(socket.AF_UNIX),
            datagram_socket(),
        ):
            with strangers("sleep 60 2>&{near}", near=near) as pids:
                expect_stderr_on_socket(pids, "its far end isn't traced")


def test_terminal_and_its_master_beside_another():
    (master, terminal, name), (other, _, _) = pseudo_terminal(), pseudo_terminal()
    ptmx = os.readlink(f"/proc/self/fd/{master.fileno()}")
    commands = "sleep 60 >&{master}", "cat <&{terminal} >typed", "sleep 61 >&{other}"
    with strangers(*commands, master=master, terminal=terminal, other=other) as pids:
        expect(redraw(pids[1]), pids, f"""
            cat <{name} >DIR/typed 2>/dev/null  # pid 2
            # {name} is a terminal, far end: sleep pid 1
            # /dev/null discards what's written to it
            """)
        for answer in (redraw("--follow", "stdout", pids[0]), across("stdout", pids[0])):
            expect(answer, pids, f"""
                stdout of sleep 60 (pid 1) reads and writes {ptmx} (pseudo-terminal master, far end: cat pid 2)
                """)


def test_errors_under_script():
    def recording(log):
        return job(f"SHELL=/bin/sh exec script -q -c 'echo $$ >{log}.pid; exec sleep 60' {log}.log", "script")

    def sleeping_child():
        with contextlib.suppress(FileNotFoundError, ValueError):
            pid = int(Path("session.pid").read_text())
            return "(sleep) S" in Path(f"/proc/{pid}/stat").read_text() and pid

    with recording("session") as pids, recording("other"):
        pids.append(wait_until(sleeping_child, "script's sleep"))
        name = os.readlink(f"/proc/{pids[1]}/fd/2")
        expect(redraw(pids[1]), pids, f"""
            sleep 60 <{name} >{name} 2>&1  # pid 2
            # {name} is a terminal, far end: script pid 1
            """)
        expect(redraw("--follow", "stderr", pids[1]), pids, f"""
            stderr of sleep 60 (pid 2) writes to {name} (terminal, far end: script pid 1)
            """)
        answer = across("stderr", pids[1])
        assert files_in(answer) == ["session.log"], answer
        assert f"/session.log (file)\n    via script (pid {pids[0]}), " in answer, answer


def test_looking_takes_nothing_from_a_socket_or_a_terminal_and_adds_nothing():
    master, terminal, _ = pseudo_terminal()
    tty.setraw(terminal)
    for near, far in (socket.socketpair(), (terminal, master)):
        with near, far, job("exec sleep 60", "sleep", stderr=near) as pids:
            for end in (near, far):
                os.write(end.fileno(), b"waiting")
            assert "can end up in" in across("stderr", pids[0])
            for end in (near, far):
                os.set_blocking(end.fileno(), False)
                assert os.read(end.fileno(), 99) == b"waiting"


def test_across_needs_follow():
    result = run("--across", os.getpid())
    assert (result.returncode, result.stdout) == (2, ""), result
    assert "--across needs --follow" in result.stderr, result


run_tests(globals())
