import ./kernel { Answer }
import ./samples { open, process, snapshot }
import ./wiring { Access }

// Processes in the same ten share what they have open, and the kernel won't say about 99.
type FakeKernel {}

FakeKernel is Kernel {
  fn look(self, _pid: i32, _number: i32) -> Answer { :failed }
  fn is_same_opening(self, pid: i32, _number: i32, other_pid: i32, _other: i32) -> Bool? {
    if pid == 99 { none } else { pid / 10 == other_pid / 10 }
  }
}

with Kernel = FakeKernel {}

fn writing(streams: [(Int, Descriptor)]) -> List<Process> {
  var all = snapshot(streams.map(((pid, stream)) => process(pid, "a", [(2, stream)])))
  find(edit all)
  all.values()
}

const overwriting = "/log was opened more than once, so its writers can overwrite each other."

test "streams from one opening share a number" {
  log = open(:write_only, :file, "/log")
  appended = open(:append, :file, "/log")
  found = writing([(10, log), (20, log), (11, log), (99, log), (30, appended)])
  expect found.map(each => each.descriptors[2].position)
    == [:numbered(0), :numbered(1), :numbered(0), :unknown, :irrelevant]
}

test "a note says whether the writers of a file overwrite each other, if that's known" {
  log = open(:write_only, :file, "/log")
  appended = open(:append, :file, "/log")
  expect notes(writing([(10, log), (20, each(log, appended))])) == [overwriting]
  expect notes(writing([(10, log), (11, log)]))
    == ["/log was opened once for all these streams, so they don't overwrite each other."]
  expect notes(writing([(10, appended), (20, appended)])).is_empty()
  expect notes(writing([(10, log), (99, log)])).is_empty()
  expect notes(writing([(10, log), (11, log), (99, log)])).is_empty()
}

test "writers that are known to overwrite each other are warned of, even beside an unknown one" {
  log = open(:write_only, :file, "/log")
  expect notes(writing([(10, log), (20, log), (99, log)])) == [overwriting]
}

type Pid = Int where 10 <= it < 40

test "streams get the same position just if they write in place through one opening" (
  streams: List<(Pid, Bool, Access)>,
) {
  found = writing(
    streams.map(
      ((pid, is_log, access)) => (Int(pid), open(access, :file, "/it", if is_log { 1 } else { 2 }))
    )
  )
  for a in found {
    first = a.descriptors[2]
    expect (first.position is :numbered(_)) == (first.access is :write_only | :read_write)
    for b in found {
      second = b.descriptors[2]
      if first.target == second.target
          and first.position is :numbered(m)
          and second.position is :numbered(n) {
        expect (m == n) == (a.pid / 10 == b.pid / 10)
      }
    }
  }
}
