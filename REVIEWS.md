# Reviews

## 2027-01-08, at 75e0656
I found two small bugs, and no panic, lost destination or wrong wiring beyond the documented gaps.

Tried on real processes, as root:
- Sharing on files, pipes, named pipes, sockets, terminals and devices, with mixed modes and closed
  streams. Logs that were linked, renamed, deleted or replaced, and a path of over 4,095 bytes.
- 240 questions on random wiring. Each had the heads, lists and order that NOTES.md's rule gives from
  the processes' own answers.
- Process substitution, a coprocess, `script` inside `script`, and redraw piped into itself. Datagram,
  unaccepted, closed and TCP peers.
- Names that look like a list's line, 1.7 MB of arguments, and every byte and about 150,000
  characters, which bash read back unchanged.
- 1,500 looks at a job that keeps forking. All exited with 0, and none followed a process twice.
- 1,000 stages, `make -j` with 500 jobs, a pool of 256 workers and a supervisor with 1,000. No
  question took over 3 s.

Not tried: other users' jobs and other namespaces, which can't be set up here.

### Bugs
1. **A Node program that sets its title, as npm does, is shown with dozens of made-up arguments.**

       node -e 'process.title="cleanup";setTimeout(()=>{},30000)' </dev/null >/dev/null 2>>log &
       redraw $!

   The command should be `cleanup`, as `ps` shows it. SPEC.md promises a readable command line, and
   the process was never given an empty argument. redraw prints `cleanup '' '' '' …`, with 49 of
   them, before the redirections. `--follow` does the same, and for a running `npm run clean` it said
   `stderr of 'npm run clean' '' '' '' … (pid 23431) appends to /job/log (file)`.
2. **Following is about a quarter slower than before, on a large job where nothing shares.** TICKET.md
   has "Following is no slower than today" as a must. Run this with Python, with room for 2,100
   descriptors, and follow its stderr:

       import subprocess as s, time
       kept = [(s.Popen(['sleep', '200'], stderr=s.PIPE), open(f'log{i}', 'a')) for i in range(1000)]
       time.sleep(200)

   It took 1.24 s, against 1.00 s at 555bb5f, for the same output. With `--across` it took 1.52 s
   against 1.21 s. Those are medians of 20 alternating runs of each `stet build`. With 100 workers
   the difference is only 2 ms.

### Documented gaps, for the owner to decide
I saw each of these. README.md or NOTES.md admits them, but the answer gives no warning.
- **"The same goes for" can be false of a stream that's read.** Follow stdin of `sleep 30 <in >secret`,
  `sleep 31 <in >/dev/null` and `sleep 32 <in >&- 2>&-`. All three are said to reach `secret`, though
  only the first does, and the last has no output at all. This is NOTES.md's second open question.
- **A log that still has its name can be called deleted.** Start `sleep 30 2>>log`, run
  `ln log keep; rm log`, and start `sleep 31 2>>keep`. Following both lists the second below
  `/job/log (file, deleted)`, and never names `keep`, where the errors are.
- **`--across` stops at /dev/tty.** Under `script s.log`, a stage with `2>/dev/tty` is only said to
  write to `/dev/tty (terminal)`, so s.log is missed. An untraced socket does say that it isn't traced.
- **A second crossing is left out.** With `script in.log` inside `script out.log`, the inner job's
  errors are said to end up in in.log, and out.log isn't named for them.
- **Errors that are stuck in a named pipe are said to go on.** After `mkfifo q; exec 3<>q`, the stderr
  of `sleep 30 2>&3 >out` "can end up in" `out`, though nothing reads q.
- **A thread's own stderr is missed.** A thread that unshared its descriptors and put stderr on t.log
  leaves the answer at `/dev/null (discarded)`.
- **Naming just a loop's command hides that it shares the loop's input.** For the sleep in
  `while read x; do sleep 30; done <list`, there's no note.
- **Some processes on one device repeat the answer,** against the ticket's "opened once or several
  times": stages on one terminal that each have `2>/dev/tty`, and an inherited stdin on /dev/urandom.

## 2027-01-08, a second review, at 0059c70
I found two more bugs: one question that takes minutes, and notes that contradict each other. I found
no panic and no wrong wiring. The code hasn't changed since the review above.

Tried on real processes, as root, with the program from `stet release`:
- Odd arguments, and running through a link, with no environment, in a deleted folder and with few
  descriptors. A stdout that's full, closed or non-blocking.
- tmux with `pipe-pane`, less, nohup, timeout, flock, xargs, strace, Node, a stopped stage, a terminal
  that had hung up, 300 terminals at once, /dev/stdin and /dev/stdout reopened, memfd and O_TMPFILE.
- 400 random jobs built from known openings. The notes on overwriting and on shared input were right.
- Every Unicode character in an argument. bash read each back, and no control character was printed.
- 900 looks at a log that keeps being renamed and at busy scripts. Over 1,000 looks at a job that sent
  1.4 GB through a pipe and a named pipe, whose checksums were unchanged.
- 1,000 readers of one pipe, 1,000 holders of one named pipe, and Python pools of 128 to 1,000 workers.

Not tried, as before: other users' jobs and other namespaces.

### Bugs
1. **Following stdin of a large Python pool takes nearly six minutes.** With room for 2,100 descriptors:

       python3 -c 'import multiprocessing as m, time; p = m.Pool(1000); time.sleep(590)' \
         </dev/null >/dev/null 2>&1 &
       sleep 6; redraw --follow stdin $!

   It should take seconds. The answer has only 1,006 lines, following the same job's stderr takes
   13 s, and a thousand stages is the ticket's own size. It took 346 s, and another run had printed
   nothing when I stopped it at 330 s. With 256 workers it took 3.5 s, and with 512 it took 29 s,
   against 3 s for stderr. This was Python 3.11, which forks its workers.
2. **Once a log is replaced, the notes speak of the deleted file as if it were the living one.** Run
   this, and name both sleeps:

       { sleep 30 | cat; } 2>log &
       sleep 1; rm log
       sleep 31 2>log | cat 2>log &

   The first note is about the deleted file and should say so, as the diagram's rows do. It's false
   of the /job/log that exists, whose writers do overwrite each other. redraw ends with these two
   lines, and neither says which file or which streams it means:

       # /job/log was opened once for all these streams, so they don't overwrite each other.
       # /job/log was opened more than once, so its writers can overwrite each other.

### Gaps, for the owner to decide
I saw each of these, and the answer gives no warning of any. No document mentions the first two.
- **Errors that a shell loop logs are said only to be discarded.** Follow the sleep's stderr in
  `{ echo oops >&2; exec sleep 30; } 2>&1 | while read l; do echo "$l" >>errors.log; done`, in a script
  whose own outputs are on /dev/null. The one place listed is `/dev/null (discarded)`, though `oops`
  is in errors.log. No descriptor shows a file that's opened anew for each line, but NOTES.md's rule 4
  says that no place is left out, and README.md's Limits doesn't except it. This is SPEC.md's very question.
- **A pool's diagram grows with the cube of its workers,** since each inherits the earlier ones' pipes.
  For the job in bug 1, it's 22 MB with 128 workers and 1.3 GB with 512. With 800 it's 4.9 GB, and takes
  31 s and over 9 GB of memory, which on a smaller machine could starve the job itself. While the pool
  of 1,000 runs, even drawing an unrelated `sleep` takes 12 s.
- **"They don't overwrite each other" is said of a log that another run can overwrite.** Start
  `{ sleep 30 | cat; } 2>log &` twice, and name one sleep. Only the job's own writers are counted.
- **A stderr that can't be written is said to go on.** For `sleep 30 >out 2<log`, stderr "can end up
  in" `out`, though every error is lost.
- **A pipe of tokens joins unrelated outputs.** Under `make -j2`, with two recipes of
  `+sleep 30 | cat >$@.o`, b's output is said to reach a.o too. So it is for pipelines that inherit
  `3<>q` as a semaphore. A route doesn't name its pipes, so the reader can't tell why.
- **Naming a stage can leave out the next one's files.** For `sort < <(sleep 30) >out 2>errors.log`,
  run by `exec`, naming the sleep draws its parent sort as "outside this job", without errors.log.
