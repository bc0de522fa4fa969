import ./kernel { Answer, Order }
import ./report
import ./samples { open, process, snapshot }
import ./wiring { Access }

// Kinds of file, as the kernel describes them. Two openings of one that isn't one place can lead to
// different places.
pub table Node | mode: u32 | major: u32 | minor: u32 | is_one_place: Bool {
  file         | 0o100644  | 0          | 0          | true
  disk         | 0o060660  | 8          | 0          | true
  tunnel       | 0o020666  | 10         | 200        | false
  tty          | 0o020666  | 5          | 0          | false
  tty0         | 0o020620  | 4          | 0          | false
  ptmx         | 0o020666  | 5          | 2          | false
}

// Descriptors with the same opening here come from one call of open.
pub data Held { descriptor: Descriptor, opening: Int, node: Node = :file }

// Time is counted in calls to the kernel.
pub type Tick = Int where 0 <= it <= 60
type Pid = Int where 10 <= it < 40
pub type Event = elsewhere(from: Tick, until: Tick) | exits(Tick)

// Knows each descriptor's opening, and how that changes. It won't compare the descriptors of
// process 99.
pub data TrackingKernel { held: Map<(Int, Int), Held>, events: List<(Int, Event)>, now: Int = 0 }

fn TrackingKernel.current(self, pid: Int, number: Int) -> Held? {
  var held = copy @held[(pid, number)]
  for (_, event) in @events.filter(each => each.0 == pid) {
    match event {
      :exits(at) => if at <= @now { return none }
      :elsewhere(from, until) => if from <= @now <= until {
        held = Held { descriptor: open(:write_only, :file, "/elsewhere", 99), opening: -1 }
      }
    }
  }

  held
}

table flags_for(access: Access) -> Str {
  :read_only   => "0"
  :write_only  => "1"
  :append      => "2001"
  :read_write  => "2"
  :read_append => "2002"
  :neither     => "3"
  :unknown     => ""
}

pub TrackingKernel is Kernel {
  fn look(edit self, pid: i32, number: i32) -> Answer {
    @now += 1
    held = @current(pid, number) else return :closed
    Descriptor { access, target, .. } = held.descriptor
    :seen(
      kernel.sighting(
        target.name,
        held.node.mode,
        flags_for(access),
        held.node.major,
        held.node.minor,
        target.identity.device,
        target.identity.inode,
      )
    )
  }

  fn compare_openings(edit self, pid: i32, number: i32, other_pid: i32, other: i32) -> Order {
    @now += 1
    if pid == 99 or other_pid == 99 { return :unknown }
    a = @current(pid, number)?.opening else return :unknown
    b = @current(other_pid, other)?.opening else return :unknown
    if a == b { :same } else if a < b { :before } else { :after }
  }

  forward mount_namespace, connections
}

pub fn holders_of(held: Map<(Int, Int), Held>) -> Snapshot {
  var all = snapshot(held.keys().map(key => process(key.0, "a", [])))
  for (pid, number), each in held { all[pid].descriptors[number] = each.descriptor }
  all
}

// The processes that hold these descriptors, with the openings that are found for them.
pub fn surveyed(held: Map<(Int, Int), Held>, events: List<(Int, Event)> = []) -> List<Process> {
  var all = holders_of(held)
  with Kernel = TrackingKernel { held, events } { find(edit all) }
  all.values()
}

// The same for stderrs alone. Processes in the same ten share what they have open.
pub fn writing(streams: [(Int, Descriptor)], events: List<(Int, Event)> = []) -> List<Process> {
  held = Map.of(streams, ((pid, descriptor)) => ((pid, 2), Held { descriptor, opening: pid / 10 }))
  surveyed(held, events)
}

test "streams from one opening share a number" {
  log = open(:write_only, :file, "/log")
  appended = open(:append, :file, "/log")
  found = writing([(10, log), (20, log), (11, log), (99, log), (30, appended)])
  expect found.map(each => each.descriptors[2].opening)
    == [:numbered(0), :numbered(1), :numbered(0), :unknown, :irrelevant]
}

test "streams get the same number just if they write in place through one opening" (
  streams: List<(Pid, Bool, Access)>,
) {
  found = writing(
    streams.map(
      ((pid, is_log, access)) => (Int(pid), open(access, :file, "/it", if is_log { 1 } else { 2 }))
    )
  )
  for a in found {
    first = a.descriptors[2]
    expect (first.opening is :numbered(_)) == (first.access is :write_only | :read_write)
    for b in found {
      second = b.descriptors[2]
      if first.target == second.target
          and first.opening is :numbered(m)
          and second.opening is :numbered(n) {
        expect (m == n) == (a.pid / 10 == b.pid / 10)
      }
    }
  }
}

test "whatever streams do during the look, an opening is true or unknown, and a steady one is known" (
  pids: [Pid; 3],
  changes: [(Bool, Event); 2],
) {
  events = changes.map(((is_first, event)) => (Int(pids[if is_first { 0 } else { 1 }]), event))
  found = writing(pids.map(pid => (Int(pid), open(:write_only, :file, "/log"))), events)
  for a in found {
    :numbered(m) = a.descriptors[2].opening else {
      expect events.any(each => each.0 == a.pid)
      continue
    }

    for b in found {
      if b.descriptors[2].opening is :numbered(n) { expect (m == n) == (a.pid / 10 == b.pid / 10) }
    }
  }
}

test "a stream that has since been reopened on the same file in another mode has no known opening" {
  log = Held { descriptor: open(:write_only, :file, "/log"), opening: 0 }
  var held = Map.of_pairs([((10, 1), log), ((10, 2), log)])
  var all = holders_of(held)
  held[(10, 1)] = Held { descriptor: open(:append, :file, "/log"), opening: 1 }
  with Kernel = TrackingKernel { held, events: [] } { find(edit all) }
  expect all[10].descriptors.map((_, stream) => stream.opening) == [:unknown, :numbered(0)]
}

test "two openings of any kind of file are never shown as one, if that matters" {
  node = each(Node.all)
  opened = open(each(:write_only, :read_write, :append), :file, "/it")
  first = Held { descriptor: opened, opening: 0, node }
  seen = with Kernel = TrackingKernel { held: Map.of_pairs([((10, 1), first)]), events: [] } {
    descriptors.examine(10, 1) else panic("it's open")
  }

  is_shared = each(true, false)
  all = snapshot(surveyed(Map.of_pairs([
    ((10, 0), Held { descriptor: open(:read_only, :file, "/in", 2), opening: 2 }),
    ((10, 1), Held { descriptor: seen, opening: 0, node }),
    ((10, 2), Held { descriptor: seen, opening: if is_shared { 0 } else { 1 }, node }),
  ])))

  // No shell can open a pseudo-terminal's master again.
  are_alike = is_shared or (node is :file and opened.access is :append)
  expect report.wiring_of(all, [10]).text.contains("2>&1") == (are_alike and node is not :ptmx)
  if not is_shared and not node.is_one_place {
    expect report.destinations_of(all, [10], 0).text.count("/it") == 2
  }
}

// How often the kernel is asked about a log with a writer for each of these openings.
fn calls_for(openings: [Int]) -> Int {
  descriptor = open(:write_only, :file, "/log")
  var held = Map<(Int, Int), Held>()
  for at, opening in openings { held[(100 + at, 2)] = Held { descriptor, opening } }
  var all = holders_of(held)
  with Kernel = TrackingKernel { held, events: [] } {
    find(edit all)
    Kernel.now
  }
}

test "twice as many writers of a log take little more than twice as many calls" {
  sharers = each(1, 2, 5, 200)
  step = each(1, -1, 77)
  openings = List.filled_by(200, at => (at / sharers * step).floor_mod(211))
  expect calls_for(openings) < calls_for(openings[..100]) * 5 / 2
}
