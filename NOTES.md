# Notes

## Rules that must always hold
1. I see each standard stream of each of the job's processes exactly once, with the right
   direction and append mode.
2. A pipe whose other end wasn't found is shown as open-ended, and no other pipe is. One that only
   stdouts and stderrs hold, all of them open for writing, is always open-ended.
3. If I'm shown a command line, the job really is wired that way. A branch, a merge, a loop or a
   named pipe is never flattened into one.
4. When I follow a stream, no place that's open now is left out that it could reach through ends that
   count as readers. `--across` only adds: it keeps every destination of plain following, and leaves out
   no such place that the stream could reach through readers with one allowed crossing. A file that's
   opened for each write may be missing, and I'm told so whenever an answer says "can end up in" or
   "no way out was found".
5. What couldn't be seen is said to be unknown. It's never shown as closed, or guessed.
6. Looking doesn't disturb the job: nothing is read from its streams, and it isn't stopped. None of its
   sockets or terminals is read, written to, connected to or kept open.
7. No file name or argument can forge a line of the picture, or control my terminal.
8. When stdout or stderr writes straight to a file, a device, a terminal or a socket, following it
   without `--across` names that place and no other, even if it's open for reading too.
9. I'm told that readers share a position only if they do, and a stdin that shares one with another
   drawn reader is always noted.
10. A process is named as a far end only if it was seen to hold that very peer, terminal or master.
11. Each process that I follow comes exactly once, either at the head of an answer or in one list, and
    that answer's places are just its own, no more and no fewer.
12. A deleted name never misleads me. If a followed stream can reach a file by a living name, I'm given
    a living name for it, and no note gives a deleted name without saying that it's deleted.

## Other rules that a user would notice

### Looking
- redraw leaves itself and the kernel's threads out.
- Processes are looked at one after another, so a job that's changing may show a mix of moments.
- Paths are the kernel's present names for files, so they're absolute and follow a rename.
- On a terminal or /dev/null that's open both ways, stdin is shown as reading, and stdout and stderr
  as writing. Anything else is shown just as it was opened.
- A stream is shown as something that couldn't be examined, with no direction, if its path is over
  4,095 bytes or it's reopened during each of five looks. So are the standard streams of a process
  that has threads left, if none is caught running.
- Whether streams share an opening is believed only if ten comparisons in a row agree. It's unknown
  for a stream that's seen elsewhere meanwhile, as a busy script's often is.

### Drawing
- A job is the processes that the user names, their descendants, and whoever holds an opposite end of
  their pipes, and so on from those. Here, any end that's open both ways is opposite to all the others.
  A pipe never brings in its holder's own ancestor, or a supervisor would bring in all that it runs.
- Any other process that holds an end of the job's pipes is drawn with just those ends.
- Processes that no pipe connects, such as a script and its pipeline, are separate blocks.
- A command line redirects every stream that isn't on a `|`, even an inherited terminal. A stdout or
  stderr that writes at stdin's position in a file is written `>&0` or `2>&0`. An opening that stages
  share is written for each of them, so `{ a | b; } 2>log` is `a 2>log | b 2>log`.
- A diagram is also used for an open-ended pipe, a stream on a socket, a pseudo-terminal's master or
  a deleted file, one that both reads and appends, a writer whose sharing of an opening is unknown,
  and two writers that share a position but were seen under different names.
- A pipe that only one process holds, on descriptors that are open both ways and count as one end, has
  "no other end found" if one of them counts as a reader, as after `3<>q 2>&3`.
- Files and sockets on descriptors above 2 are comments below a command line, or rows in a diagram.

### Notes
- If a standard stream writes to a file, a note says whether the file's writers, on any descriptor,
  can overwrite each other or were given one opening. If only some share an opening, a note names
  them. There's none if they all append, or are all in one process and share one, as in `>log 2>&1`.
- Each opening of a regular file, deleted or not, gets a note if several drawn processes can read
  through it, one as stdin. It lists all their descriptors on it, by process as drawn and then by
  number. If several read the file, one as stdin, and their sharing can't be found out, a note says
  that it's unknown.
- A note on readers is dropped if it repeats one on writers. That's decided before deleted names are
  replaced, so a file that has two names can get the same line twice.
- The note on other mount namespaces lists each such process that's named, even along a route or
  outside the job, once and by rising pid. It leaves out a process whose namespace can't be seen, and
  one that's named only as a far end. For this note, and the one on processes that couldn't be
  examined, a listed process counts as if its own answer had been printed.

### Following
- Following a stream goes through pipes and named pipes, even beyond the job, and stops at files,
  whoever reads those. Each place has one shortest route, but one that plain following finds keeps its
  plain route with `--across`.
- A stream that counts as a reader leads to its own process's outputs, and so does one that writes to
  a pipe which that process reads on another descriptor, even if the pipe is open-ended.
- With `--across`, any followed stream that can write to a socket or a terminal crosses it directly,
  even a stdin, so those routes begin at the far end.
- Kernel objects, and descriptors that couldn't be examined, can't be told apart. So each has an entry
  of its own, and streams on them never share an answer. Nor do readers of one input that each reach
  their own such output, or their own output on a device that can be many places.
- Streams on a device that can be many places are known to be one opening only if they're a matched
  master, or if they write to it and any standard stream does.

### Far ends
- A process that holds both ends of a socket pair or a pseudo-terminal is among its own far ends. A
  descriptor that neither reads nor writes has no far end, and doesn't make its process one.
- A terminal and a master match only if they're in the same devpts. A master isn't matched if its
  /dev/ptmx is outside a devpts and was opened through a mount that isn't redraw's. If two different
  masters seem to have one terminal, neither is matched.
- If only some stages on a terminal have another mount namespace, a command line has two comments on
  it. The one with no far end is for the stages in the note on paths. When following, they share an
  entry, which has a far end only if the last process on its route does. With `--across`, such a stage
  gets no entries from the terminal, so it doesn't share an answer with one that gets some.
