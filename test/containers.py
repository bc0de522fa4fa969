#!/usr/bin/env python3
"""Real jobs with a process that seems to be in a container. No namespace is made."""
import os
import subprocess
import unittest.mock

from harness import expect, job, pseudo_terminal, redraw, run_tests, strangers

# Sends a look at one path, such as a process's mount namespace, to another.
FAKE = """#include <dlfcn.h>
#include <stdlib.h>
#include <string.h>
int statx(int from, const char *path, int flags, unsigned mask, void *status) {
  if (strcmp(path, getenv("FAKED_PATH")) == 0) path = getenv("FAKED_AS");
  return ((__typeof__(&statx))dlsym(RTLD_NEXT, "statx"))(from, path, flags, mask, status);
}"""

NOTE = "# Paths are as seen by pid 3, and may name other files for you. Try /proc/PID/fd/NUMBER."
DRAWING = """
    sleep 60 </dev/null 2>/dev/null |  # pid 2
      cat >DIR/out 2>/dev/null  # pid 3
    # /dev/null discards what's written to it
    """


def faked_path(path, other):
    command = ["cc", "-D_GNU_SOURCE", "-shared", "-fPIC", "-o", "fake.so", "-x", "c", "-", "-ldl"]
    subprocess.run(command, input=FAKE, text=True, check=True)
    return unittest.mock.patch.dict(
        os.environ,
        LD_PRELOAD=os.path.abspath("fake.so"),
        FAKED_PATH=path,
        FAKED_AS=other,
    )


def faked_namespace(pid, entry):
    return faked_path(f"/proc/{pid}/ns/mnt", f"/proc/{pid}/ns/{entry}")


def test_stage_in_another_namespace():
    with job("sleep 60 | cat >out", "bash sleep cat") as pids, faked_namespace(pids[2], "uts"):
        expect(redraw(pids[1]), pids, f"{DRAWING}\n    {NOTE}\n")
        assert redraw("--follow", "stdout", pids[1]).count(NOTE.replace("pid 3", f"pid {pids[2]}")) == 1
        expect(redraw("--follow", "stderr", pids[1]), pids, """
            stderr of sleep 60 (pid 2) writes to /dev/null (discarded)
            """)


def test_stage_whose_namespace_is_ours_or_cannot_be_seen():
    with job("sleep 60 | cat >out", "bash sleep cat") as pids:
        expect(redraw(pids[1]), pids, DRAWING)
        with faked_namespace(pids[2], "missing"):
            expect(redraw(pids[1]), pids, DRAWING)


def test_terminal_or_master_in_another_namespace_is_never_matched():
    master, terminal, _ = pseudo_terminal()
    commands = "sleep 60 2>&{terminal}", "sleep 61 3<&{master}"
    with strangers(*commands, master=master, terminal=terminal) as pids:
        assert redraw(*pids).count("far end: ") == 2
        for contained in pids:
            with faked_namespace(contained, "uts"):
                assert "far end: " not in redraw(*pids)


def test_master_from_another_devpts_or_mount_is_not_matched_by_its_number():
    master, terminal, _ = pseudo_terminal()
    if os.fstat(master.fileno()).st_dev == os.fstat(terminal.fileno()).st_dev:
        return  # This machine's ptmx is in its devpts, so there's no path to fake.
    commands = "sleep 60 2>&{terminal}", "sleep 61 3<&{master}"
    with strangers(*commands, master=master, terminal=terminal) as pids:
        for path in ("/dev/pts", "/dev/ptmx"):
            with faked_path(path, "/proc"):
                assert "far end: " not in redraw(*pids)


run_tests(globals())
