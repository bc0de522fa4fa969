# Reviews

## 2027-01-08, at 75e0656
I found two small bugs, and no panic, lost destination or wrong wiring beyond the documented gaps.

Tried on real processes, as root:
- Sharing on files, pipes, named pipes, sockets, terminals and devices, with mixed modes and closed
  streams. Logs that were linked, renamed, deleted or replaced, and a path of over 4,095 bytes.
- 240 questions on random wiring. Each had the heads, lists and order that NOTES.md's rule gives from
  the processes' own answers.
- Process substitution, a coprocess, `script` inside `script`, and redraw piped into itself. Datagram,
  unaccepted, closed and TCP peers.
- Names that look like a list's line, 1.7 MB of arguments, and every byte and about 150,000
  characters, which bash read back unchanged.
- 1,500 looks at a job that keeps forking. All exited with 0, and none followed a process twice.
- 1,000 stages, `make -j` with 500 jobs, a pool of 256 workers and a supervisor with 1,000. No
  question took over 3 s.

Not tried: other users' jobs and other namespaces, which can't be set up here.

### Bugs
1. **A Node program that sets its title, as npm does, is shown with dozens of made-up arguments.**

       node -e 'process.title="cleanup";setTimeout(()=>{},30000)' </dev/null >/dev/null 2>>log &
       redraw $!

   The command should be `cleanup`, as `ps` shows it. SPEC.md promises a readable command line, and
   the process was never given an empty argument. redraw prints `cleanup '' '' '' …`, with 49 of
   them, before the redirections. `--follow` does the same, and for a running `npm run clean` it said
   `stderr of 'npm run clean' '' '' '' … (pid 23431) appends to /job/log (file)`.
2. **Following is about a quarter slower than before, on a large job where nothing shares.** TICKET.md
   has "Following is no slower than today" as a must. Run this with Python, with room for 2,100
   descriptors, and follow its stderr:

       import subprocess as s, time
       kept = [(s.Popen(['sleep', '200'], stderr=s.PIPE), open(f'log{i}', 'a')) for i in range(1000)]
       time.sleep(200)

   It took 1.24 s, against 1.00 s at 555bb5f, for the same output. With `--across` it took 1.52 s
   against 1.21 s. Those are medians of 20 alternating runs of each `stet build`. With 100 workers
   the difference is only 2 ms.

### Documented gaps, for the owner to decide
I saw each of these. README.md or NOTES.md admits them, but the answer gives no warning.
- **"The same goes for" can be false of a stream that's read.** Follow stdin of `sleep 30 <in >secret`,
  `sleep 31 <in >/dev/null` and `sleep 32 <in >&- 2>&-`. All three are said to reach `secret`, though
  only the first does, and the last has no output at all. This is NOTES.md's second open question.
- **A log that still has its name can be called deleted.** Start `sleep 30 2>>log`, run
  `ln log keep; rm log`, and start `sleep 31 2>>keep`. Following both lists the second below
  `/job/log (file, deleted)`, and never names `keep`, where the errors are.
- **`--across` stops at /dev/tty.** Under `script s.log`, a stage with `2>/dev/tty` is only said to
  write to `/dev/tty (terminal)`, so s.log is missed. An untraced socket does say that it isn't traced.
- **A second crossing is left out.** With `script in.log` inside `script out.log`, the inner job's
  errors are said to end up in in.log, and out.log isn't named for them.
- **Errors that are stuck in a named pipe are said to go on.** After `mkfifo q; exec 3<>q`, the stderr
  of `sleep 30 2>&3 >out` "can end up in" `out`, though nothing reads q.
- **A thread's own stderr is missed.** A thread that unshared its descriptors and put stderr on t.log
  leaves the answer at `/dev/null (discarded)`.
- **Naming just a loop's command hides that it shares the loop's input.** For the sleep in
  `while read x; do sleep 30; done <list`, there's no note.
- **Some processes on one device repeat the answer,** against the ticket's "opened once or several
  times": stages on one terminal that each have `2>/dev/tty`, and an inherited stdin on /dev/urandom.
