import ./samples { from_pipe, open, pipe, process, to_pipe }

fn is_chain_of(stages: [List<(Int, Descriptor)>]) -> Bool {
  is_chain(stages.map(descriptors => Part { process: process(10, "a", descriptors) }))
}

test "pipes from stdout or stderr to the next stdin make a chain" {
  expect is_chain_of([[]])
  expect is_chain_of([[(each(1, 2), to_pipe(1))], [(0, from_pipe(1))]])
  expect is_chain_of([
    [(1, to_pipe(1)), (2, to_pipe(1))],
    [(0, from_pipe(1)), (1, to_pipe(2)), (3, open(:write_only, :file, "/copy"))],
    [(0, from_pipe(2)), (3, open(:read_write, :socket, "socket:[1]"))],
  ])
}

test "a branch, a merge or a loop isn't a chain" {
  expect not is_chain_of([[(1, to_pipe(1))], [(0, from_pipe(1))], [(0, from_pipe(1))]])
  expect not is_chain_of([
    [(1, to_pipe(1)), (2, to_pipe(2))],
    [(0, from_pipe(1))],
    [(0, from_pipe(2))],
  ])
  expect not is_chain_of([[(1, to_pipe(1))], [(1, to_pipe(1))], [(0, from_pipe(1))]])
  expect not is_chain_of([
    [(0, from_pipe(2)), (1, to_pipe(1))],
    [(0, from_pipe(1)), (1, to_pipe(2))],
  ])
  expect not is_chain_of([
    [(1, to_pipe(1))],
    [(0, from_pipe(1)), (1, to_pipe(1))],
    [(0, from_pipe(1))],
  ])
}

test "a pipe that | wouldn't make isn't part of a chain" {
  expect not is_chain_of([[each((0, from_pipe(1)), (1, to_pipe(1)))]])
  expect not is_chain_of([[(1, to_pipe(1))], [(3, from_pipe(1))]])
  expect not is_chain_of([[(1, to_pipe(1)), (3, to_pipe(1))], [(0, from_pipe(1))]])
  expect not is_chain_of([[(1, pipe(each(:append, :read_write), 1))], [(0, from_pipe(1))]])
  expect not is_chain_of([
    [(1, open(:write_only, :named_pipe, "/q"))],
    [(0, open(:read_only, :named_pipe, "/q"))],
  ])
}

test "a stream that no redirection would open isn't part of a chain" {
  var deleted = open(:append, :file, "/log")
  deleted.target.is_deleted = true
  socket = open(:read_write, :socket, "socket:[1]")
  stream = each(deleted, socket, open(:read_append, :file, "/log"), Descriptor.unknown())
  expect not is_chain_of([[(each(0..3), stream)]])
}

test "a process that wasn't seen in full isn't part of a chain" {
  whole = process(10, "a", [])
  expect not is_chain([Part { process: whole, is_outside: true }])
  expect not is_chain([Part { process: Process { ..whole, state: each(:hidden, :exited) } }])
}

test "stderr joins the pipe before stdout leaves it" {
  expect redirections(process(10, "a", [(1, open(:append, :file, "/log")), (2, to_pipe(1))]))
    == [:close(0), :duplicate(2, 1), :open(1, :append, "/log")]
}

test "stderr follows stdout only if they're opened alike" {
  log = open(:append, :file, "/log")
  expect stderr_follows_stdout(process(10, "a", [(1, log), (2, log)]))
  expect not stderr_follows_stdout(process(10, "a", [
    (1, log),
    (2, open(:write_only, :file, "/log")),
  ]))
}

test "stderr follows stdout into a file only if they're known to share a position" {
  first = Descriptor { ..open(:write_only, :file, "/log"), opening: :numbered(0) }
  second = Descriptor { ..first, opening: :numbered(1) }
  expect stderr_follows_stdout(process(10, "a", [(1, first), (2, first)]))
  expect not stderr_follows_stdout(process(10, "a", [(1, first), (2, second)]))
  expect not is_chain_of([[(1, first), (2, Descriptor { ..first, opening: :unknown })]])
}

test "an output that shares stdin's position isn't opened again" {
  first = Descriptor { ..open(:read_write, :file, "/log"), opening: :numbered(0) }
  second = Descriptor { ..first, opening: :numbered(1) }
  expect redirections(process(10, "a", [(0, first), (1, first), (2, second)]))
    == [:open(0, :both, "/log"), :duplicate(1, 0), :open(2, :both, "/log")]
  expect redirections(process(10, "a", [(0, first), (1, second), (2, first)]))
    == [:open(0, :both, "/log"), :open(1, :both, "/log"), :duplicate(2, 0)]
}

test "one opening that was seen under two names isn't part of a chain" {
  before = Descriptor { ..open(:write_only, :file, "/log"), opening: :numbered(0) }
  after = Descriptor { ..open(:write_only, :file, "/log.1"), opening: :numbered(0) }
  expect not is_chain_of([[(each(0, 1), before), (2, after)]])
}
