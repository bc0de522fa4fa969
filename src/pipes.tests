import ./samples { from_pipe, open, process, snapshot }

test "ends are matched by identity, whatever their names" {
  writer = open(:write_only, :named_pipe, "/queue", 5)
  pipes = Pipes.of(snapshot([
    process(10, "a", [(1, writer)]),
    process(11, "b", [(3, open(:read_only, :named_pipe, "/alias", 5))]),
    process(12, "c", [(0, open(:read_only, :named_pipe, "/queue", 6))]),
    process(13, "d", [(0, from_pipe(5))]),
    process(14, "e", [(3, open(:neither, :named_pipe, "/queue", 5))]),
  ]))

  expect pipes.ends(writer).map(end => (end.pid, end.number)) == [(10, 1), (11, 3)]
}

fn gap_for(accesses: [Access]) -> Gap? {
  gap_among(accesses.map(access => End { pid: 10, number: 3, access }))
}

test "a pipe is open-ended unless one end writes and another reads" {
  expect gap_for([:write_only, :append]) == :no_reader
  expect gap_for([:read_only, :read_only]) == :no_writer
  expect gap_for([:read_write]) == :no_other_end
  expect gap_for([:read_write, :read_only]) is none
  expect gap_for([:read_only, :write_only]) is none
}

type Number = Int where 0 <= it <= 4
type Mode = Access where it.reads or it.writes

test "copies of one end leave a pipe open-ended, unless they lead from an output back to stdin" (
  mode: Mode,
  first: Number,
  copies: List<Number>,
) {
  end = open(mode, :named_pipe, "/queue")
  numbers = copies + [first]
  pipes = Pipes.of(snapshot([process(10, "a", numbers.map(number => (Int(number), end)))]))
  is_loop = mode.reads and mode.writes and numbers.has(0) and (numbers.has(1) or numbers.has(2))
  expect (pipes.gap(end) is none) == is_loop
}
