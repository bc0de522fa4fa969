# redraw

redraw finds out where a running Linux job's errors go, and where its other streams come from and end
up. It reads the descriptors of the job's processes, so it's right even if the script has been edited
since the job began. It only looks, and takes nothing from the job's streams.

To build it, with a C compiler installed, run `stet release -o out/redraw`. Keep the folder out/
together, and put it on your PATH.

## Find where a job's errors go
Give `redraw --follow stderr` the process ID of the job's script, as in
`redraw --follow stderr $(pgrep -f cleanup.sh)`. Run it as the job's owner, or as root.

You can try that by typing these commands into bash, one at a time. They start a small job, whose
process ID is `$!`. Your numbers will differ, and a last line may say that other users' processes
couldn't be examined.

    $ mkdir -p /tmp/job && cd /tmp/job
    $ echo 'sleep 600 2>&1 | tr a-z A-Z | uniq 2>/dev/null | sort >clean.csv' >cleanup.sh
    $ bash cleanup.sh </dev/null >/dev/null 2>>errors.log &
    [1] 30480
    $ redraw --follow stderr $!
    stderr of bash cleanup.sh (pid 30480) appends to /tmp/job/errors.log (file)
    The same goes for:
      tr a-z A-Z (pid 30482)
      sort (pid 30484)

    stderr of sleep 600 (pid 30481) writes to pipe 427550, and can end up in:
      /tmp/job/errors.log (file)
        via tr (pid 30482), whose stderr appends to it
      /dev/null (discarded)
        via tr (pid 30482) → uniq (pid 30483), whose stderr writes to it
      /tmp/job/clean.csv (file)
        via tr (pid 30482) → uniq (pid 30483) → sort (pid 30484), whose stdout writes to it

    stderr of uniq (pid 30483) writes to /dev/null (discarded)

    # Only what's open now is listed, so a file that's opened for each write may be missing.

Most of this job's errors go to errors.log, but those of uniq are thrown away. Those of sleep go into
a pipe. What a process reads may come out of any of its outputs, so redraw lists every place that they
can reach, with the route to it.

If a file is marked `deleted`, you can still read it at /proc/PID/fd/NUMBER.

## Draw a job
Without `--follow`, redraw draws the whole job. You can name its script or any of its stages. A simple
chain, such as the one above, comes out as a command line:

    $ redraw $!
    bash cleanup.sh </dev/null >/dev/null 2>>/tmp/job/errors.log  # pid 30480
    # /dev/null discards what's written to it
    # pid 30480 also reads /tmp/job/cleanup.sh (file) on fd 255

    sleep 600 </dev/null 2>&1 |                        # pid 30481
      tr a-z A-Z 2>>/tmp/job/errors.log |              # pid 30482
      uniq 2>/dev/null |                               # pid 30483
      sort >/tmp/job/clean.csv 2>>/tmp/job/errors.log  # pid 30484
    # /dev/null discards what's written to it

Anything else comes out as a diagram. Each line in the margin is a pipe, and a `?` marks one that's
open-ended, which means that its other end wasn't found.

    $ mkfifo queue
    $ sort <queue >>sorted.csv 2>/dev/null &
    [2] 30488
    $ true | sleep 600 2>&1 | tee queue 2>/dev/null | wc -l >count 2>/dev/null &
    [3] 30492
    $ redraw $!
           ┌ sleep 600  (pid 30490)
      ?───►┤ stdin  reads      pipe 427560 (open-ended: no writer found)
      ╭─◄──┤ stdout writes to  pipe 427562
      ├─◄──┴ stderr writes to  pipe 427562
      │
      │    ┌ tee queue  (pid 30491)
      ╰───►┤ stdin  reads      pipe 427562
      ╭─◄──┤ stdout writes to  pipe 427563
      │    │ stderr writes to  /dev/null (discarded)
    ╭─│─◄──┴ fd 3   writes to  /tmp/job/queue (named pipe)
    │ │
    │ │    ┌ sort  (pid 30488)
    ╰─│───►┤ stdin  reads      /tmp/job/queue (named pipe)
      │    │ stdout appends to /tmp/job/sorted.csv (file)
      │    └ stderr writes to  /dev/null (discarded)
      │
      │    ┌ wc -l  (pid 30492)
      ╰───►┤ stdin  reads      pipe 427563
           │ stdout writes to  /tmp/job/count (file)
           └ stderr writes to  /dev/null (discarded)

Notes below a drawing say if the writers of a file can overwrite each other, or if processes share one
input. Here, the command in a loop could swallow the loop's lines:

    $ seq 3 >list
    $ bash -c 'while read x; do sleep 600; done' <list >/dev/null 2>&1 &
    [4] 30501
    $ redraw $!
    bash -c 'while read x; do sleep 600; done' </tmp/job/list >/dev/null 2>&1  # pid 30501
    # /dev/null discards what's written to it

    sleep 600 </tmp/job/list >/dev/null 2>&1  # pid 30502
    # /dev/null discards what's written to it

    # One position in /tmp/job/list is shared by stdin of pid 30501, stdin of pid 30502, so what one reads, the others miss.

## Follow errors across a terminal or a socket
Following stops at a terminal or a socket, and names the processes at its far end. The far end of a
connected Unix-domain socket is its peer, and a pseudo-terminal and its master are each other's. With
`--across`, the stream goes on into the processes that can read the far end. Here, that finds the log
that `script` keeps of its child's terminal:

    $ script -q -c 'exec sleep 600' session.log </dev/null >/dev/null 2>&1 &
    [5] 30510
    $ redraw --follow stderr --across $(pgrep -P $!)
    stderr of sleep 600 (pid 30512) writes to /dev/pts/3 (terminal, far end: script pid 30510), and can end up in:
      /dev/null (discarded)
        via script (pid 30510), whose stdout writes to it
      /dev/ptmx (pseudo-terminal master, far end: script pid 30510, sleep pid 30512)
        via script (pid 30510), whose fd 3 reads and writes it
      /dev/pts/3 (terminal, far end: script pid 30510)
        via script (pid 30510), whose fd 4 reads and writes it
      /tmp/job/session.log (file)
        via script (pid 30510), whose fd 6 writes to it

    # Only what's open now is listed, so a file that's opened for each write may be missing.

To stop the examples' jobs, run `kill %1 %2 %3 %4 %5`.

## Commands and exit codes
- `redraw PID...` draws the job that these processes belong to.
- `redraw --follow STREAM PID...` says where a stream can end up, for these processes and their
  descendants. The stream is `stdin`, `stdout`, `stderr` or a descriptor's number, and `-f` is short
  for `--follow`.
- `redraw --follow STREAM --across PID...` also goes on across one local socket or terminal. The
  places that plain following lists come first, and then the new ones, nearest first.

redraw exits with 0, with 1 if a process is missing or couldn't be examined, or with 2 for a wrong
argument. A single stream that couldn't be examined leaves the code at 0, since the answer says so.

## The finer points of an answer
**Shared answers.** Processes share the answer of the lowest pid among them if they have the stream on
one place, with the same direction and append mode, and would have the same entries if each were
followed alone. Entries are the same if they have the same places, opened alike, whatever their names,
routes and order. A stream that's read, such as stdin, leads to its reader's own outputs, so readers
of one input often don't share. A shared answer has its first process's routes and names, so follow a
listed process alone to see its own.

**Deleted names.** When following, a regular file's deleted name and its living one are different
places, as after `ln log keep; rm log`. They share neither an answer nor an entry. Two living names of
one file do share, and so do two deleted ones.

In place of a deleted name, a note on readers or writers gives the first living name that a drawn
stream has for that very file. If there's none, it points to the first drawn stream on the file, and
gives that stream's deleted name, as in `/tmp/job/log (deleted, on stderr of pid 41)`. The first
stream is the one with the lowest pid, and then the lowest descriptor.

**Other users' processes.** A last line says if any processes couldn't be examined, as they may hold
ends too. It's given for processes that have pipes, whenever an open-ended socket is shown, and with
`--across`.

**Containers.** Paths are printed as each process sees them. If one has another mount namespace, as in
a container or a service with a private /tmp, a note names it, since its paths may name other files
for you.

## Limits
What can't be seen:
- Only what's open now can be seen. A file that's opened for each write, as errors.log is in
  `while read l; do echo "$l" >>errors.log; done`, is missing unless it's caught open. The first closing
  note warns of that if any answer says "can end up in" or "no way out was found".
- If a thread has descriptors of its own, apart from its process's, they're passed over.
- A program that sets its title, as `npm run` does, pads it with what look like empty arguments. So if
  a command's first word is followed by two or more arguments, all empty, they're left out, even if
  they're real: `printf '' ''` is shown as `printf`.

Drawings and large jobs:
- A pool whose workers inherit each other's pipes is slow to look at, and its diagram is huge. With 512
  workers, following stdin takes 30 to 40 seconds.
- A stray pipe on a high descriptor, as some editors and CI runners leak, can't be told from real
  wiring, so it makes the job a diagram.
- The notes on overwriting count only the job's own writers, and those on a shared input only its own
  readers. So name a loop's script, and not just its command.
- An ancestor that reads a stage's pipe is drawn without its files, unless it's named too.

Following:
- Nothing can tell whether a pipe's end that's open both ways is really read. On stdout or stderr it
  counts only as a writer. On stdin or a descriptor above 2 it counts as a reader too, so after
  `exec 3<>q`, errors that are stuck in q may be said to go on through whoever inherited fd 3.
- A stdout or stderr that's open only for reading is followed as an input.
- A pipe of tokens, as under `make -j`, joins unrelated outputs.
- /dev/tty, /dev/ptmx and unfamiliar character devices can be a different place for each opening. So
  each output on one has an entry of its own, and streams on one share an answer only if they're known
  to be one opening, as an inherited stderr is.

Sockets and terminals:
- A route crosses only once. To go further, as to the log of tmux's `pipe-pane`, follow the
  descriptor that the route ends at. Writing to a master is typing, and is never crossed.
- Every way out of the far end's reader is listed, in each answer. A daemon may have thousands, and
  most will have nothing to do with your job.
- A connected socket is `open-ended: no far end found` if its peer has been closed, hasn't been
  accepted yet, or is held only by processes that you can't examine. Asking about sockets needs no
  privilege, but seeing that a system's service manager holds the peer usually takes root.
- Network, listening and unconnected sockets aren't traced. Nor are any that the kernel won't tell
  of: those in another network namespace, or all of them if it lacks `unix_diag`.
- No far end is named for /dev/tty, or for a terminal or a master that's held in another mount
  namespace, even just a service's with a private /tmp.
- The kernel gives only the number of a master's terminal. For a /dev/ptmx outside a devpts, that's
  taken to be in the /dev/pts that's mounted now. If that was mounted over an older one, an older
  master can be mistaken for the new one with its number, when the new one's holder can't be seen.

## What's proved, and what's only tested
redraw takes a snapshot of the processes, works out their wiring, and puts that into words. Much of the
middle step is proved, for any snapshot. Taking the snapshot, and nearly all of the wording, are only
tested. The proofs say nothing of a file that wasn't open just then, of what a process holds if it
couldn't be examined, or of a run that panics.

**This is proved of a drawing,** up to the point where it's turned into text:
- Each process that you name, and each other that's chosen for the job, is in exactly one block,
  once, with its standard streams as they were seen. Its other descriptors are kept too, except for
  folders, kernel objects, those that neither read nor write, and unnamed pipes to itself.
- A block has every end of its pipes that any process was seen to hold, in the job or outside it.
- A block is written as a command line only if each of its processes is in the job and was seen in
  full, and each of its pipes is unnamed and leads from one stage's stdout or stderr to the next
  one's stdin, and nowhere else in the snapshot.
- In a model of the shell, a stage's redirections give each standard stream the path, direction and
  append mode that were seen. Each is redirected once, unless a `|` stands for it.
- In that model, a stage gets `>log 2>&1` if the two streams were found to share a position in the
  file, and `>log 2>log` if they were found not to. That leaves out streams that append or only read,
  and sharing between stages.
- A diagram lists each descriptor that its block has for a running process, as it was seen, and each
  standard stream of one in the job exactly once. It lists none for a hidden or exited process.
- A pipe is found to be open-ended just if it lacks a writing end or a separate reading end. Limits,
  above, says which ends count as readers. A process's descriptors that are open both ways count as
  one end, unless they lead from its stdout or stderr to its stdin.
- A pipe that only stdouts and stderrs hold, all of them open for writing, is found to lack a reader.

**This is proved of far ends,** up to the point where they're turned into text:
- The processes that are found at a far end are just those that the snapshot shows holding that peer,
  terminal or master. A socket is found to be open-ended just if it's connected and there are none.
- If a process was seen to have another mount namespace, its terminals and masters are marked as not
  to be matched.

**This is proved of following a stream:**
- If pipes can carry the stream to a process, through ends that count as readers, the answer has an
  entry for each of that process's ways out. A way out is anything that it can write to or that
  couldn't be examined, except for a pipe that isn't open-ended, or a kernel object on a descriptor
  above 2. Outputs that are opened alike on one place share an entry, but a regular file's deleted
  name never stands for a living one, or a living one for a deleted one.
- With `--across`, the same holds if the route also crosses one socket or terminal whose far end was
  found. It doesn't hold beyond those that Limits leaves out, such as /dev/tty and network sockets.
  The places of plain following come first, in their order and with their routes.
- If stdout or stderr can write to something that's neither a pipe nor a named pipe, the answer is
  just that place and how it was opened, apart from any list of those who share it. That leaves out
  sockets and terminals with `--across`.

**This is proved of shared answers,** up to the point where they're joined and printed:
- Each process that's followed comes exactly once, at the head of an answer or in one list, and each
  one that you name is followed. An answer is the one that its head would have alone.
- A listed process and its head were both seen with the stream open, on one place and with the same
  direction and append mode. The answer has an entry for each way out that the listed process's stream
  could reach, as above. The places that were found for the head are just those that would be found
  for the listed process alone, and are opened alike.

**These jobs are only tested:**
- Reading /proc, telling which devices can be many places and which processes have another mount
  namespace, leaving out a title's padding, and leaving the job undisturbed.
- Learning from the kernel which peer a socket has, and which terminal a master has.
- Finding which writers and which readers share a position. For a process that keeps redirecting its
  own streams, repeated comparisons make a wrong answer unlikely, but not impossible.
- Handing the snapshot, your pids, the stream and `--across` to the proved steps.
- Choosing the job's processes, and that a simple chain does become a command line.
- That the process at the head of an answer can reach each of its places, and that each route is a
  real and shortest one. So it's only tested that none crosses twice or through a master, and that new
  places come nearest first.
- That processes which can share an answer do, the order of answers and lists, and which descendants
  are followed.
- Turning all of it into text: the words of an entry, which three holders of a far end are named, a
  diagram's lines, quoting and the notes, including what they call a deleted file.

The tests in src/read_back/ read that text back and compare it with generated wiring, which has every
kind of target, and processes that are hidden, exited or outside the job. The scripts in test/ have
bash rebuild real jobs from it, and look at jobs of a thousand processes, jobs that keep changing, and
a stage whose descriptors the kernel won't show.

Being denied a process's status is tested only against a fake, and so is being denied the list of
its descriptors, if the tests run as root. Another mount namespace and a second devpts are tested
only against fakes too, since no real ones could be had where the tests were written. Run as root,
the tests stand in for an ordinary user by giving up capabilities.

Four calls to the kernel are in C, in src/kernel.c, which the proofs and the limits in package.stet
don't cover.
