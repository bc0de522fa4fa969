#!/usr/bin/env python3
"""Real processes with local sockets and pseudo-terminals between them."""
import os
import socket

from harness import expect, pseudo_terminal, redraw, run, run_tests, strangers


def datagram_socket():
    return socket.socket(socket.AF_UNIX, socket.SOCK_DGRAM)


def across(stream, pid):
    return redraw("--follow", stream, "--across", pid)


def expect_stderr_on_socket(pids, remark):
    line = f"stderr of sleep 60 (pid 1) reads and writes socket A ({remark})\n"
    expect(redraw("--follow", "stderr", pids[0]), pids, line)


def test_errors_on_a_socket_pair():
    for kind in (socket.SOCK_STREAM, socket.SOCK_DGRAM, socket.SOCK_SEQPACKET):
        near, far = socket.socketpair(type=kind)
        with strangers("sleep 60 2>&{near}", "cat <&{far} >>errors", near=near, far=far) as pids:
            expect(redraw(pids[0]), pids, """
                ┌ sleep 60  (pid 1)
                │ stdin  reads      /dev/null (empty)
                │ stdout writes to  /dev/null (discarded)
                └ stderr reads and writes socket A (far end: cat pid 2)
                """)
            expect_stderr_on_socket(pids, "far end: cat pid 2")
            expect(across("stderr", pids[0]), pids, """
                stderr of sleep 60 (pid 1) reads and writes socket A (far end: cat pid 2), and can end up in:
                  socket B (far end: sleep pid 1)
                    via cat (pid 2), whose stdin reads and writes it
                  DIR/errors (file)
                    via cat (pid 2), whose stdout appends to it
                  /dev/null (discarded)
                    via cat (pid 2), whose stderr writes to it
                """)


def test_peer_that_has_been_closed():
    near, far = socket.socketpair()
    with strangers("sleep 60 2>&{near}", near=near, far=far) as pids:
        expect_stderr_on_socket(pids, "open-ended: no far end found")


def test_connection_before_and_after_it_is_accepted():
    with socket.create_server("listening", family=socket.AF_UNIX) as server:
        near = socket.socket(socket.AF_UNIX)
        near.connect("listening")
        with strangers("sleep 60 2>&{near}", near=near) as pids:
            expect_stderr_on_socket(pids, "open-ended: no far end found")
            with server.accept()[0]:
                expect_stderr_on_socket(pids, "far end: TESTER")


def test_sockets_that_are_not_traced():
    with socket.create_server(("127.0.0.1", 0)) as server:
        for near in (
            socket.create_connection(server.getsockname()),
            socket.create_server("listening", family=socket.AF_UNIX),
            socket.socket(socket.AF_UNIX),
            datagram_socket(),
        ):
            with strangers("sleep 60 2>&{near}", near=near) as pids:
                expect_stderr_on_socket(pids, "its far end isn't traced")


def test_terminal_and_its_master_beside_another():
    (master, terminal, name), (other, _, _) = pseudo_terminal(), pseudo_terminal()
    ptmx = os.readlink(f"/proc/self/fd/{master.fileno()}")
    commands = "sleep 60 >&{master}", "cat <&{terminal} >typed", "sleep 61 >&{other}"
    with strangers(*commands, master=master, terminal=terminal, other=other) as pids:
        expect(redraw(pids[1]), pids, f"""
            cat <{name} >DIR/typed 2>/dev/null  # pid 2
            # {name} is a terminal, far end: sleep pid 1
            # /dev/null discards what's written to it
            """)
        expect(redraw("--follow", "stdout", pids[0]), pids, f"""
            stdout of sleep 60 (pid 1) reads and writes {ptmx} (pseudo-terminal master, far end: cat pid 2)
            """)


def test_across_needs_follow():
    result = run("--across", os.getpid())
    assert (result.returncode, result.stdout) == (2, ""), result
    assert "--across needs --follow" in result.stderr, result


run_tests(globals())
