import ./samples { from_pipe, open, process, snapshot, to_pipe }
import ./wiring { Process }

fn drawn(processes: [Process]) -> Text {
  all = snapshot(processes)
  index = Pipes.of(all)
  draw(job.groups(all, index, [processes[0].pid])[0], index, FarEnds.of(all)).trim_end()
}

test "a branch that merges again" {
  log = open(:append, :file, "/log")
  expect drawn([
    process(10, "tee /q", [
      (0, from_pipe(9)),
      (1, to_pipe(1)),
      (3, open(:write_only, :named_pipe, "/q")),
    ]),
    process(11, "grep a", [(0, from_pipe(1)), (1, to_pipe(2)), (2, log)]),
    process(12, "grep b", [(0, open(:read_only, :named_pipe, "/q")), (1, to_pipe(2)), (2, log)]),
    process(13, "sort", [(0, from_pipe(2)), (1, open(:write_only, :null, "/dev/null")), (2, log)]),
  ]) == """
           ┌ tee /q  (pid 10)
      ?───►┤ stdin  reads      pipe 9 (open-ended: no writer found)
      ╭─◄──┤ stdout writes to  pipe 1
      │    │ stderr is closed
    ╭─│─◄──┴ fd 3   writes to  /q (named pipe)
    │ │
    │ │    ┌ grep a  (pid 11)
    │ ╰───►┤ stdin  reads      pipe 1
    │ ╭─◄──┤ stdout writes to  pipe 2
    │ │    └ stderr appends to /log (file)
    │ │
    │ │    ┌ grep b  (pid 12)
    ╰─│───►┤ stdin  reads      /q (named pipe)
      ├─◄──┤ stdout writes to  pipe 2
      │    └ stderr appends to /log (file)
      │
      │    ┌ sort  (pid 13)
      ╰───►┤ stdin  reads      pipe 2
           │ stdout writes to  /dev/null (discarded)
           └ stderr appends to /log (file)
    """
}

test "a process outside the job shows only the ends that it shares" {
  expect drawn([
    process(11, "job", [(2, to_pipe(1))], parent: 10),
    process(10, "cron", [(0, open(:read_only, :null, "/dev/null")), (5, from_pipe(1))]),
  ]) == """
         ┌ job  (pid 11)
         │ stdin  is closed
         │ stdout is closed
    ╭─◄──┴ stderr writes to  pipe 1
    │
    │    ┌ cron  (pid 10, outside this job)
    ╰───►┴ fd 5   reads      pipe 1
    """
}

test "streams that weren't seen aren't shown as closed" {
  unseen = process(10, "sort", [])
  expect drawn([Process { ..unseen, state: :hidden }])
    == "┌ sort  (pid 10)\n└ its streams are unknown: permission denied"
  expect drawn([Process { ..unseen, state: :exited }]) == "┌ sort  (pid 10)\n└ has exited"
}
