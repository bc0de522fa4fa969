# redraw

Shows where every stream of a running Linux job comes from and ends up, from its processes'
descriptors and not from its script. It only looks, and takes nothing from the job's streams.

    redraw PID...                   # draw the job that these processes belong to
    redraw --follow STREAM PID...   # say where stdin, stdout, stderr or a numbered descriptor
                                    # can end up, for these processes and their descendants
    redraw --follow STREAM --across PID...   # go on across one local socket or terminal too

Name the job's script or any of its stages, as in `redraw $(pgrep -f cleanup.sh)`. Run it as the
job's owner, or as root. It exits with 0, with 1 if a process is missing or couldn't be examined,
or with 2 for a wrong argument.

To build it, with a C compiler installed, run `stet release -o out/redraw`. Keep the folder out/
together, and put it on your PATH.

## Examples
These were run in /tmp/job, on the terminal /dev/pts/0. A simple chain is a command line:

    $ sleep 600 2>/dev/null | tr a-z A-Z 2>>errors.log | sort >clean.csv 2>&1 &
    $ redraw $!
    sleep 600 </dev/pts/0 2>/dev/null |    # pid 30481
      tr a-z A-Z 2>>/tmp/job/errors.log |  # pid 30482
      sort >/tmp/job/clean.csv 2>&1        # pid 30483
    # /dev/pts/0 is a terminal, far end: xterm pid 912
    # /dev/null discards what's written to it

Anything else is a diagram. Each line in the margin is a pipe, and a `?` marks an open-ended one.

    $ mkfifo queue
    $ sort <queue >>sorted.csv &
    $ true | sleep 600 2>&1 | tee queue | wc -l >count &
    $ redraw $!
           ┌ sleep 600  (pid 30490)
      ?───►┤ stdin  reads      pipe 427560 (open-ended: no writer found)
      ╭─◄──┤ stdout writes to  pipe 427562
      ├─◄──┴ stderr writes to  pipe 427562
      │
      │    ┌ tee queue  (pid 30491)
      ╰───►┤ stdin  reads      pipe 427562
      ╭─◄──┤ stdout writes to  pipe 427563
      │    │ stderr writes to  /dev/pts/0 (terminal, far end: xterm pid 912)
    ╭─│─◄──┴ fd 3   writes to  /tmp/job/queue (named pipe)
    │ │
    │ │    ┌ sort  (pid 30488)
    ╰─│───►┤ stdin  reads      /tmp/job/queue (named pipe)
      │    │ stdout appends to /tmp/job/sorted.csv (file)
      │    └ stderr writes to  /dev/pts/0 (terminal, far end: xterm pid 912)
      │
      │    ┌ wc -l  (pid 30492)
      ╰───►┤ stdin  reads      pipe 427563
           │ stdout writes to  /tmp/job/count (file)
           └ stderr writes to  /dev/pts/0 (terminal, far end: xterm pid 912)

A note says if processes share one input, as when a command can swallow the lines of its loop:

    $ while read x; do sleep 600; done <list &
    $ redraw $!
    ...
    # One position in /tmp/job/list is shared by stdin of pid 30501, stdin of pid 30502, so what one reads, the others miss.

Only the job's own processes are compared, so name the loop's script and not just its command.

In place of a deleted name, a note on readers or writers gives the first living name that a drawn stream
has for that very file. If there's none, it gives the first drawn stream on the file. First means lowest
pid, and then lowest descriptor.

    # /tmp/job/log (deleted, on stderr of pid 30503) was opened more than once, so its writers can overwrite each other.

What a process reads may come out of any of its outputs, so following a stream lists them all:

    $ redraw --follow stderr $(pgrep -n -x sleep)
    stderr of sleep 600 (pid 30490) writes to pipe 427562, and can end up in:
      /dev/pts/0 (terminal, far end: xterm pid 912)
        via tee (pid 30491), whose stderr writes to it
      /tmp/job/count (file)
        via tee (pid 30491) → wc (pid 30492), whose stdout writes to it
      /tmp/job/sorted.csv (file)
        via tee (pid 30491) → sort (pid 30488), whose stdout appends to it

    # Only what's open now is listed, so a file that's opened for each write may be missing.

If stdout or stderr writes to anything but a pipe or a named pipe, the answer is just that place:

    stderr of sort (pid 27291) reads and writes socket 185752 (far end: node pid 27280)

Processes share the answer of the lowest pid among them if they have the stream on one place, with the
same direction and append mode, and would have the same entries if each were followed alone. So the
odd one stands out:

    $ sleep 30 2>>log | cat 2>>log | uniq 2>/dev/null | sort -n 2>>log &
    $ redraw --follow stderr $(pgrep -g $(jobs -p %+))
    stderr of sleep 30 (pid 30505) appends to /tmp/job/log (file)
    The same goes for:
      cat (pid 30506)
      sort -n (pid 30508)

    stderr of uniq (pid 30507) writes to /dev/null (discarded)

Entries are the same if they have the same places, opened alike, whatever the routes and their order.
That matters for a stream that's read, such as stdin, since it leads to each reader's own outputs.

When following, a regular file's deleted name and its living one are different places, as after
`ln log keep; rm log`. They share neither an answer nor an entry. Two living names of one file do share,
and so do two deleted ones.

The far end of a connected Unix-domain socket is its peer, and a pseudo-terminal and its master are
each other's. With `--across`, the stream goes on into the processes that can read the far end:

    $ script -q -c 'sleep 600' session.log </dev/null >/dev/null 2>&1 &
    $ redraw --follow stderr --across $(pgrep -n -x sleep)
    stderr of sleep 600 (pid 30512) writes to /dev/pts/3 (terminal, far end: script pid 30510), and can end up in:
      /dev/null (discarded)
        via script (pid 30510), whose stdout writes to it
      /dev/ptmx (pseudo-terminal master, far end: script pid 30510, sleep pid 30512)
        via script (pid 30510), whose fd 3 reads and writes it
      /dev/pts/3 (terminal, far end: script pid 30510)
        via script (pid 30510), whose fd 4 reads and writes it
      /tmp/job/session.log (file)
        via script (pid 30510), whose fd 6 writes to it

    # Only what's open now is listed, so a file that's opened for each write may be missing.

What plain following lists comes first, and then the new places, nearest first.

A last line says so if other users' processes couldn't be examined, as they may hold ends too. It's
given for processes that have pipes, whenever an open-ended socket is shown, and with `--across`.
If a stream goes to a file that's marked `deleted`, you can still read it at /proc/PID/fd/NUMBER.

Paths are printed as each process sees them. If one has another mount namespace, as in a container
or a service with a private /tmp, a note names it:

    # Paths are as seen by pid 41, pid 42, and may name other files for you. Try /proc/PID/fd/NUMBER.

## Limits
- Only what's open now can be seen. A file that's opened for each write, as errors.log is in
  `while read l; do echo "$l" >>errors.log; done`, is missing unless it's caught open. The first closing
  note warns of that if any answer says "can end up in" or "no way out was found".
- Nothing can tell whether a pipe's end that's open both ways is really read. On stdout or stderr it
  counts only as a writer. On stdin or a descriptor above 2 it counts as a reader too, so after
  `exec 3<>q`, errors that are stuck in q may be said to go on through whoever inherited fd 3.
- One stream that couldn't be examined leaves the exit code at 0, since the answer says so. Only a
  whole process makes it 1.
- A program that sets its title, as `npm run` does, pads it with what look like empty arguments. So if
  a command's first word is followed by two or more arguments, all empty, they're left out, even if
  they're real: `printf '' ''` is shown as `printf`.
- If a thread has descriptors of its own, apart from its process's, they're passed over.
- A route crosses only once. To go further, as to the log of tmux's `pipe-pane`, follow the
  descriptor that the route ends at. Writing to a master is typing, and is never crossed.
- Every way out of the far end's reader is listed, in each answer. A daemon may have thousands, and
  most will have nothing to do with your job.
- A shared answer has its first process's routes and names. Follow a listed process alone to see its own.
- /dev/tty and unfamiliar character devices can be a different place for each opening, so streams on
  them share an answer only if they're known to be one opening, as an inherited stderr is.
- A connected socket is `open-ended: no far end found` if its peer has been closed, hasn't been
  accepted yet, or is held only by processes that you can't examine. Asking about sockets needs no
  privilege, but seeing that a system's service manager holds the peer usually takes root.
- Network, listening and unconnected sockets aren't traced. Nor are any that the kernel won't tell
  of: those in another network namespace, or all of them if it lacks `unix_diag`.
- No far end is named for /dev/tty, or for a terminal or a master that's held in another mount
  namespace, even just a service's with a private /tmp.
- The kernel gives only the number of a master's terminal. For a /dev/ptmx outside a devpts, that's
  taken to be in the /dev/pts that's mounted now. If that was mounted over an older one, an older
  master can be mistaken for the new one with its number, when the new one's holder can't be seen.

## What's proved, and what's only tested
The proofs start from a snapshot of the processes, and hold for any snapshot. They say nothing of
a file that wasn't open just then, of what a process holds if it couldn't be examined, or of a run
that panics.

**Proved of a drawing,** up to the point where it's turned into text:
- Each process that you name, and each other that's chosen for the job, is in exactly one block,
  once, with its standard streams as they were seen. Its other descriptors are kept too, except for
  folders, kernel objects, those that neither read nor write, and unnamed pipes to itself.
- A block has every end of its pipes that any process was seen to hold, in the job or outside it.
- A block is written as a command line only if each of its processes is in the job and was seen in
  full, and each of its pipes is unnamed and leads from one stage's stdout or stderr to the next
  one's stdin, and nowhere else in the snapshot.
- In a model of the shell, a stage's redirections give each standard stream the path, direction and
  append mode that were seen. Each is redirected once, unless a `|` stands for it.
- In that model, a stage gets `>log 2>&1` if the two streams were found to share a position in the
  file, and `>log 2>log` if they were found not to. That leaves out streams that append or only read,
  and sharing between stages.
- A diagram lists each descriptor that its block has for a running process, as it was seen, and each
  standard stream of one in the job exactly once. It lists none for a hidden or exited process.
- A pipe is found to be open-ended just if it lacks a writing end or a separate reading end. Limits,
  above, says which ends count as readers. A process's descriptors that are open both ways count as
  one end, unless they lead from its stdout or stderr to its stdin.
- A pipe that only stdouts and stderrs hold, all of them open for writing, is found to lack a reader.

**Proved of far ends,** up to the point where they're turned into text:
- The processes that are found at a far end are just those that the snapshot shows holding that peer,
  terminal or master. A socket is found to be open-ended just if it's connected and there are none.
- If a process was seen to have another mount namespace, its terminals and masters are marked as not
  to be matched.

**Proved of following a stream:**
- If pipes can carry the stream to a process, through ends that count as readers, the answer has an
  entry for each of that process's ways out. A way out is anything that it can write to or that
  couldn't be examined, except for a pipe that isn't open-ended, or a kernel object on a descriptor
  above 2. Outputs that are opened alike on one place share an entry, but a regular file's deleted
  name never stands for a living one, or a living one for a deleted one.
- With `--across`, the same holds if the route also crosses one socket or terminal whose far end was
  found. It doesn't hold beyond those that Limits leaves out, such as /dev/tty and network sockets.
  The places of plain following come first, in their order and with their routes.
- If stdout or stderr can write to something that's neither a pipe nor a named pipe, the answer is
  just that place and how it was opened, apart from any list of those who share it. That leaves out
  sockets and terminals with `--across`.

**Proved of shared answers,** up to the point where they're joined and printed:
- Each process that's followed comes exactly once, at the head of an answer or in one list, and each
  one that you name is followed. An answer is the one that its head would have alone.
- A listed process and its head were both seen with the stream open, on one place and with the same
  direction and append mode. The answer has an entry for each way out that the listed process's stream
  could reach, as above. The places that were found for the head are just those that would be found
  for the listed process alone, and are opened alike.

**Only tested:**
- Reading /proc, telling which devices can be many places and which processes have another mount
  namespace, leaving out a title's padding, and leaving the job undisturbed.
- Learning from the kernel which peer a socket has, and which terminal a master has.
- Finding which writers and which readers share a position. For a process that keeps redirecting its
  own streams, repeated comparisons make a wrong answer unlikely, but not impossible.
- Handing the snapshot, your pids, the stream and `--across` to the proved steps.
- Choosing the job's processes, and that a simple chain does become a command line.
- That the process at the head of an answer can reach each of its places, and that each route is a
  real and shortest one. So it's only tested that none crosses twice or through a master, and that new
  places come nearest first.
- That processes which can share an answer do, the order of answers and lists, and which descendants
  are followed.
- Turning all of it into text: the words of an entry, which three holders of a far end are named, a
  diagram's lines, quoting and the notes, including what they call a deleted file.

The tests read that text back and compare it with generated wiring, which has every kind of target,
and processes that are hidden, exited or outside the job. Scripts have bash rebuild real jobs from
it, and look at jobs of a thousand processes, jobs that keep changing, and a stage whose descriptors
the kernel won't show. Being denied a process's status is tested only against a fake, and so is
being denied the list of its descriptors, if the tests run as root. Another mount namespace and a
second devpts are tested only against fakes too, since no real ones could be had where the tests were
written. Run as root, the tests stand in for an ordinary user by giving up capabilities.

Four calls to the kernel are in C, in src/kernel.c, which the proofs and the limits in package.stet
don't cover.
