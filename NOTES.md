# Notes

## Rules that must always hold
1. I see each standard stream of each of the job's processes exactly once, with the right
   direction and append mode.
2. A pipe whose other end wasn't found is shown as open-ended, and no other pipe is. One that only
   stdouts and stderrs hold, all of them open for writing, is always open-ended.
3. If I'm shown a command line, the job really is wired that way. A branch, a merge, a loop or a
   named pipe is never flattened into one.
4. When I follow a stream, no place that's open now is left out that it could reach through ends that
   count as readers. `--across` only adds: it keeps every destination of plain following, and leaves out
   no such place that the stream could reach through readers with one allowed crossing. A file that's
   opened for each write may be missing, and I'm told so whenever an answer says "can end up in" or
   "no way out was found".
5. What couldn't be seen is said to be unknown. It's never shown as closed, or guessed.
6. Looking doesn't disturb the job: nothing is read from its streams, and it isn't stopped. None of its
   sockets or terminals is read, written to, connected to or kept open.
7. No file name or argument can forge a line of the picture, or control my terminal.
8. When stdout or stderr writes straight to a file, a device, a terminal or a socket, following it
   without `--across` names that place and no other, even if it's open for reading too.
9. I'm told that readers share a position only if they do, and a stdin that shares one with another
   drawn reader is always noted.
10. A process is named as a far end only if it was seen to hold that very peer, terminal or master.
11. Each process that I follow comes exactly once, either at the head of an answer or in one list.
12. An answer's places are just those of each process that's listed below it, no more and no fewer.
13. If a followed stream can reach a file by a living name, I'm given a living name for it.
14. No note calls a file by a deleted name without saying that it's deleted.

## Other rules that a user would notice
- A job is the processes that the user names, their descendants, and whatever is at the far end of
  their pipes, and so on from those. A pipe never brings in its holder's own ancestor, or a
  supervisor would bring in all that it runs.
- On a terminal or /dev/null that's open both ways, stdin is shown as reading, and stdout and stderr
  as writing. Anything else is shown just as it was opened.
- A stray pipe on a high descriptor, as some editors and CI runners leak, can't be told from real
  wiring, so it makes the job a diagram.
- An opening that stages share doesn't spoil a simple chain. `{ a | b; } 2>log` is written
  `a 2>log | b 2>log`, and a note says that log was opened once. If only some of a file's writers
  share an opening, a note names them.
- A diagram has no note for one process's `>log 2>&1`, if the job has no other writer of log.
- Processes that no pipe connects, such as a script and its pipeline, are separate blocks.
- A command line redirects every stream that isn't on a `|`, even an inherited terminal.
- A diagram is also used for an open-ended pipe, a stream on a socket, a pseudo-terminal's master or
  a deleted file, one that both reads and appends, a writer whose sharing of an opening is unknown,
  and two writers that share a position but were seen under different names.
- A stdout or stderr that writes at stdin's position in a file is written `>&0` or `2>&0`.
- A process outside the job that holds an end of its pipes is drawn with just those ends.
- Files and sockets on descriptors above 2 are comments below a command line, or rows in a diagram.
  Folders, event queues and a process's pipes to itself are left out there.
- If a standard stream writes to a file, a note says whether the job's writers of that file, on any
  descriptor, can overwrite each other or share an opening.
- Each opening of a regular file, deleted or not, gets a note if several drawn processes can read
  through it, one as stdin. It lists all their descriptors on it, by process as drawn and then by
  number. If several read the file, one as stdin, and their sharing can't be found out, a note says
  that it's unknown. Neither note makes a diagram.
- If a file is drawn under several deleted names and no living one, a note gives the name of the stream
  that it points to.
- A note on readers is dropped if it repeats one on writers. That's decided before deleted names are
  replaced, so a file that has two names can get the same line twice.
- A process outside the job is drawn without its files, so no note counts it as a reader or a writer.
- Following a stream goes through pipes and named pipes, even beyond the job. It stops at files,
  whoever reads those, and without `--across` at terminals and sockets. Each destination has one
  shortest route, but one that plain following finds keeps its plain route.
- Followed processes can share an answer even if they know its places by other names. With `--across`,
  a holder of a terminal that has another mount namespace gets no entries, so it doesn't share with
  one that gets some.
- Streams that couldn't be examined, and kernel objects, never share an answer. Those on /dev/tty,
  /dev/ptmx or an unfamiliar character device share one only if they're known to be one opening. That's
  known of a matched master, and of writers if any standard stream writes to the device.
- Any followed stream that can write to a socket or a terminal crosses it directly, even a stdin, so
  those routes begin at the far end.
- A process that holds both ends of a socket pair or a pseudo-terminal is among its own far ends. A
  descriptor that neither reads nor writes has no far end, and doesn't make its process one.
- A terminal and a master match only if they're in the same devpts. A master isn't matched if its
  /dev/ptmx is outside a devpts and was opened through a mount that isn't redraw's. If two different
  masters seem to have one terminal, neither is matched.
- If only some stages on a terminal have another mount namespace, a command line has two comments on
  it. The one with no far end is for the stages in the note on paths. When following, they share
  an entry, which has a far end only if the last process on its route does.
- Open-ended sockets get no `?` in a diagram's margin, which is only for pipes.
- Outputs that couldn't be examined, and kernel objects, can't be told apart, so following lists each.
  So it does for /dev/tty, /dev/ptmx and unfamiliar character devices, which can be many places.
  Readers of one input that each reach their own such output don't share an answer.
- A stdout or stderr that's open both ways on a pipe or a named pipe counts only as a writer, for
  open ends and for following. Its row keeps both arrows and the words "reads and writes", and it
  still brings the pipe's other holders into the job. Any other end that can read is a reader.
- Following a stream that can read also leads to its own process's outputs, unless it's a stdout or
  stderr that can write too.
- With `3<>q 2>&3`, q has "no other end found", but following stderr still leads to that process's
  outputs, since fd 3 counts as a reader.
- Paths are the kernel's present names for files, so they're absolute and follow a rename.
- If an answer names processes whose mount namespace isn't redraw's, even along a route or outside
  the job, one closing note lists them, once each and by rising pid. It leaves out a process whose
  namespace can't be seen, and one that's named only as a far end. For this note, and the one on
  processes that couldn't be examined, a listed process counts as if its own answer had been printed.
- A stream that couldn't be examined, such as a file whose path is over 4,095 bytes, is shown with
  no direction, and leaves the exit code at 0.
- A thread's own descriptors are passed over.
- Processes are looked at one after another, so a job that's changing may show a mix of moments.
  A stream that's reopened during each of five looks is shown as something that couldn't be examined.
  So are the standard streams of a process that has threads left, if none is caught running.
- Whether streams share a position is believed only if ten comparisons in a row agree. It's unknown
  for a stream that's seen elsewhere meanwhile, as a busy script's often is.
- redraw leaves itself and the kernel's threads out.
