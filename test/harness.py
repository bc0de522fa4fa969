"""Starts real jobs for the scripts in this folder, and runs the built program on them."""
import contextlib
import difflib
import fcntl
import os
import re
import shlex
import signal
import subprocess
import sys
import textwrap
import time

ONLY_OPEN = "# Only what's open now is listed, so a file that's opened for each write may be missing."
PR_SET_NAME = 15  # from prctl(2)


def session_members(session):
    """Returns (pid, name, state) for each process in a session."""
    found = []
    for pid in sorted(int(name) for name in os.listdir("/proc") if name.isdigit()):
        with contextlib.suppress(FileNotFoundError, ProcessLookupError):
            with open(f"/proc/{pid}/stat", errors="replace") as file:
                head, _, tail = file.read().rpartition(")")
            fields = tail.split()
            if int(fields[3]) == session:
                found.append((pid, head.partition("(")[2], fields[0]))
    return found


def wait_until(condition, what):
    deadline = time.monotonic() + 40
    while not (result := condition()):
        assert time.monotonic() < deadline, f"gave up waiting for {what}"
        time.sleep(0.02)
    return result


@contextlib.contextmanager
def session(script, programs, **streams):
    """Runs a bash script. Once just these programs are waiting, gives its ID and then the others'."""
    for name in ("stdin", "stdout", "stderr"):
        streams.setdefault(name, subprocess.DEVNULL)
    with open("job.sh", "w") as file:
        file.write(script)

    def settled():
        members = session_members(leader.pid)
        is_ready = sorted(name for _, name, _ in members) == sorted(programs.split())
        is_waiting = all(state in "SZ" for _, _, state in members)
        return is_ready and is_waiting and [pid for pid, _, _ in members]

    leader = subprocess.Popen(["bash", "job.sh"], start_new_session=True, **streams)
    try:
        yield sorted(wait_until(settled, script[:200]), key=lambda pid: pid != leader.pid)
    finally:
        os.killpg(leader.pid, signal.SIGKILL)
        leader.wait()


@contextlib.contextmanager
def jobs(*sessions, **streams):
    """Starts a session for each (script, programs) in turn, and gives all their process IDs.

    The tests count on IDs that rise in starting order, so this starts again if they wrapped around.
    """
    while True:
        with contextlib.ExitStack() as running:
            pids = [pid for each in sessions for pid in running.enter_context(session(*each, **streams))]
            if pids == sorted(pids):
                yield pids
                return


def job(script, programs, **streams):
    return jobs((script, programs), **streams)


@contextlib.contextmanager
def strangers(*commands, **ends):
    """Runs commands that don't descend from each other, and gives their process IDs.

    In a command, {name} is the number of the socket or file with that name in `ends`. Each command
    keeps only the ends that it redirects to, and this script closes its own copies.
    """
    high = {name: fcntl.fcntl(end, fcntl.F_DUPFD, 100) for name, end in ends.items()}
    closing = " ".join(f"{number}>&-" for number in high.values())
    sessions = [(f"exec {command.format(**high)} {closing}", command.split()[0]) for command in commands]
    with jobs(*sessions, pass_fds=high.values()) as pids:
        for name, end in ends.items():
            end.close()
            os.close(high[name])
        yield pids


def pseudo_terminal():
    """Returns a master, its terminal and the terminal's name."""
    master, terminal = os.openpty()
    return open(master, "rb"), open(terminal, "rb"), os.ttyname(terminal)


def python(code):
    return f"exec {shlex.quote(sys.executable)} -c {shlex.quote(code)}"


def take_name(name):
    """Python code that renames its process. A job does that once it's set up, as `job` waits for the name."""
    return f"ctypes.CDLL(None).prctl({PR_SET_NAME}, b'{name}')"


def run(*arguments):
    command = [os.environ["PROGRAM"], *map(str, arguments)]
    return subprocess.run(command, capture_output=True, text=True, timeout=50)


def redraw(*arguments):
    result = run(*arguments)
    assert result.returncode == 0, result
    return result.stdout


def without_hidden_note(output):
    """Leaves out the note on processes that couldn't be examined, which depends on what else is running."""
    output = re.sub(r"# \d{1,3}(,\d{3})* process(es)? on this machine couldn't be examined.*\n", "", output)
    return output.removesuffix("\n") if output.endswith("\n\n") else output


def expect(output, pids, expected):
    """Compares whole outputs. Processes count from 1, pipes and sockets from A, and DIR is here."""
    letters = {}
    output = re.sub(rf"\S+ pid {os.getpid()}\b", "TESTER", output)  # this script, as a far end
    output = output.replace(os.getcwd(), "DIR")
    output = re.sub(r"((?<=pipe )|(?<=socket ))\d+", lambda m: letters.setdefault(m[0], chr(65 + len(letters))), output)
    output = re.sub(r"(?<=pid )\d+", lambda m: str(pids.index(int(m[0])) + 1), output)
    output = re.sub(r" +# pid", "  # pid", output)  # The padding depends on how long DIR is.
    output = without_hidden_note(output)
    expected = textwrap.dedent(expected).lstrip("\n")
    if output != expected:
        sys.exit("".join(difflib.ndiff(expected.splitlines(True), output.splitlines(True))))


def run_tests(namespace):
    """Runs each function whose name begins with test_, in a folder of its own."""
    top = os.getcwd()
    for name, test in list(namespace.items()):
        if name.startswith("test_"):
            print(name, flush=True)
            os.mkdir(f"{top}/{name}")
            os.chdir(f"{top}/{name}")
            test()
