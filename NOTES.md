# Notes

## Open questions about the spec
- **What is a job?** The spec doesn't say. Here it's the processes that the user names, their
  descendants, and whatever is at the far end of their pipes, and so on from those. A pipe never
  brings in its holder's own ancestor, or a supervisor would bring in all that it runs.
- **Which way does a terminal's stream go?** A terminal or /dev/null is often opened for both
  reading and writing. There stdin is shown as reading, and stdout and stderr as writing.
  Anything else is shown just as it was opened.

## Rules that must always hold
1. I see each standard stream of each of the job's processes exactly once, with the right
   direction and append mode.
2. A pipe whose other end wasn't found is shown as open-ended, and no other pipe is.
3. If I'm shown a command line, the job really is wired that way. A branch, a merge, a loop or a
   named pipe is never flattened into one.
4. When I follow a stream, no place that its pipes could carry it to is left out.
5. What couldn't be seen is said to be unknown. It's never shown as closed, or guessed.
6. Looking doesn't disturb the job: nothing is read from its streams, and it isn't stopped.
7. No file name or argument can forge a line of the picture, or control my terminal.
