#!/usr/bin/env python3
"""Real jobs that are simple chains."""
import os
import pty
import re
import subprocess

from harness import expect, job, python, redraw, run_tests, take_name


def test_script_and_its_pipeline():
    script = "sleep 60 2>/dev/null | tr a-z A-Z 2>>errors | cat 2>&1 | sort >'clean data' 2>&-"
    with job(script, "bash sleep tr cat sort") as pids:
        expect(redraw(pids[0]), pids, """
            bash job.sh </dev/null >/dev/null 2>&1  # pid 1
            # /dev/null discards what's written to it
            # pid 1 also reads DIR/job.sh (file) on fd 255

            sleep 60 </dev/null 2>/dev/null |  # pid 2
              tr a-z A-Z 2>>DIR/errors |  # pid 3
              cat 2>&1 |  # pid 4
              sort >'DIR/clean data' 2>&-  # pid 5
            # /dev/null discards what's written to it
            """)


def test_terminal():
    master, terminal = pty.openpty()
    with job("cat | sort", "bash cat sort", stdin=terminal, stdout=terminal, stderr=terminal) as pids:
        expect(redraw(pids[2]).replace(os.ttyname(terminal), "TTY"), pids, """
            cat <TTY 2>TTY |  # pid 2
              sort >TTY 2>&1  # pid 3
            # TTY is a terminal, far end: TESTER
            """)
    os.close(master)


def test_a_log_that_was_opened_once():
    with job("exec >log 2>&1; sleep 60 | sort", "bash sleep sort") as pids:
        expect(redraw(pids[1]), pids, """
            sleep 60 </dev/null 2>DIR/log |  # pid 2
              sort >DIR/log 2>&1  # pid 3

            # DIR/log was opened once for all these streams, so they don't overwrite each other.
            """)


def test_a_log_that_was_opened_twice():
    with job("exec sleep 60 >log 2>log", "sleep") as pids:
        expect(redraw(pids[0]), pids, """
            sleep 60 </dev/null >DIR/log 2>DIR/log  # pid 1

            # DIR/log was opened more than once, so its writers can overwrite each other.
            """)


def test_a_log_that_a_stage_opens_again_for_itself():
    with job("exec 2>log; sleep 60 | tee log", "bash sleep tee") as pids:
        picture = redraw(pids[1])
        assert "can overwrite" in picture and "don't overwrite" not in picture, picture


def test_a_log_that_only_some_stages_share():
    with job("exec 2>log; sleep 60 | cat | sort 2>log", "bash sleep cat sort") as pids:
        expect(redraw(pids[1]), pids, """
            sleep 60 </dev/null 2>DIR/log |  # pid 2
              cat 2>DIR/log |  # pid 3
              sort >/dev/null 2>DIR/log  # pid 4
            # /dev/null discards what's written to it

            # DIR/log was opened more than once, so its writers can overwrite each other.
            # One opening of DIR/log is shared by stderr of pid 2, stderr of pid 3.
            """)


def test_a_file_that_was_opened_once_for_input_and_output():
    with job("exec sleep 60 <>data >&0 2<>data", "sleep") as pids:
        expect(redraw(pids[0]), pids, """
            sleep 60 <>DIR/data >&0 2<>DIR/data  # pid 1

            # DIR/data was opened more than once, so its writers can overwrite each other.
            # One opening of DIR/data is shared by stdin of pid 1, stdout of pid 1.
            """)
    with job("exec sleep 60 <>data 2>&0", "sleep") as pids:
        expect(redraw(pids[0]), pids, """
            sleep 60 <>DIR/data >/dev/null 2>&0  # pid 1
            # /dev/null discards what's written to it
            """)


def test_folder_is_drawn_only_on_a_standard_stream():
    with job("exec sleep 30 <. 3<. 4>>audit", "sleep") as pids:
        expect(redraw(pids[0]), pids, """
            sleep 30 <DIR >/dev/null 2>&1  # pid 1
            # DIR is a folder
            # /dev/null discards what's written to it
            # pid 1 also appends to DIR/audit (file) on fd 4
            """)


# Writes a title over its own arguments and pads it with zero bytes, as Node does.
SETS_TITLE = python(f"""import ctypes, sys, time
with open("/proc/self/stat") as file:
    start, end = map(int, file.read().rpartition(")")[2].split()[45:47])
ctypes.memmove(start, sys.argv[1].encode().ljust(end - start, bytes(1)), end - start)
{take_name("titled")}
time.sleep(60)""")


def test_program_that_sets_its_title():
    for title in ("cleanup", "'npm run clean'"):
        with job(f"{SETS_TITLE} {title} 2>>log", "titled") as pids:
            expect(redraw(pids[0]), pids, f"""
                {title} </dev/null >/dev/null 2>>DIR/log  # pid 1
                # /dev/null discards what's written to it
                """)
            expect(redraw("--follow", "stderr", pids[0]), pids, f"""
                stderr of {title} (pid 1) appends to DIR/log (file)
                """)


def test_real_empty_arguments_are_kept():
    with job("sleep 60 | grep '' | tr -d '' | sh -c 'read x' '' ''", "bash sleep grep tr sh") as pids:
        expect(redraw(pids[1]), pids, """
            sleep 60 </dev/null 2>/dev/null |  # pid 2
              grep '' 2>/dev/null |  # pid 3
              tr -d '' 2>/dev/null |  # pid 4
              sh -c 'read x' '' '' >/dev/null 2>&1  # pid 5
            # /dev/null discards what's written to it
            """)


def test_empty_arguments_that_look_like_padding_are_left_out():
    for typed, shown in [("yes '' ''", "yes"), ("yes ''", "yes ''")]:
        with job(f"{typed} | sleep 30", "bash yes sleep") as pids:
            expect(redraw(pids[1]), pids, f"""
                {shown} </dev/null 2>/dev/null |  # pid 2
                  sleep 30 >/dev/null 2>&1  # pid 3
                # /dev/null discards what's written to it
                """)


def descriptors(pid):
    """What the kernel says of a process, with no help from the program."""
    with open(f"/proc/{pid}/cmdline", "rb") as file:
        found = [file.read()]
    for number in sorted(os.listdir(f"/proc/{pid}/fd")):
        with open(f"/proc/{pid}/fdinfo/{number}") as file:
            flags = int(re.search(r"flags:\s*(\d+)", file.read())[1], 8)
        link = re.sub(r"^pipe:.*", "pipe", os.readlink(f"/proc/{pid}/fd/{number}"))
        found.append((number, link, flags & (os.O_ACCMODE | os.O_APPEND)))
    return found


def test_a_shell_rebuilds_the_same_wiring_from_the_command_line():
    for script in [
        "sleep 60 2>&1 >>out | cat >out 2>out",
        "sleep 60 <&- 2<>both | sort -t '\"' --key=2 >>out 2>&1",
        "sleep 60 0>in 2<job.sh | grep -F $'it\\'s\\n\\e[2J\\xff7' >$'a\\n#b\\xfe' 2>>'x (deleted)'",
    ]:
        programs = "bash sleep " + script.split("| ")[1].split()[0]
        # Python's own DEVNULL is open both ways, which a stdin is deliberately not shown as.
        with open(os.devnull) as stdin, job(script, programs, stdin=stdin) as pids:
            before = [descriptors(pid) for pid in pids[1:]]
            line = redraw(pids[1])
        # These differ from the first job's, so a stream that the line left out would show.
        with open("job.sh") as stdin, open("other", "w") as stdout:
            with job(line, programs, stdin=stdin, stdout=stdout, stderr=stdout) as pids:
                after = [descriptors(pid) for pid in pids[1:]]
        assert after == before, (line, before, after)


def test_looking_takes_nothing_from_a_pipe():
    reading, writing = os.pipe()
    os.write(writing, b"waiting")
    with job("exec sleep 60", "sleep", stdin=reading) as pids:
        redraw(pids[0])
    os.close(writing)
    assert subprocess.run(["cat"], stdin=reading, capture_output=True).stdout == b"waiting"


run_tests(globals())
