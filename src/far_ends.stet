// Matches sockets and pseudo-terminals with the processes that hold their far ends.
import ./names
import ./wiring { Descriptor, Identity, Pty, Snapshot }

// How many holders are named before the rest are only counted.
const max_named = 3

// One end of a connection, which any number of descriptors may be open on.
pub type Side = socket(Identity) | terminal(Pty) | master(Pty)

fn own_side(descriptor: Descriptor) -> Side? {
  if descriptor.access is :neither { return none }
  match descriptor.target.kind {
    :socket => :socket(descriptor.target.identity)
    :terminal => :terminal(try descriptor.target.pty)
    :pty_master => :master(try descriptor.target.pty)
    else => none
  }
}

fn far_side(descriptor: Descriptor) -> Side? {
  match try own_side(descriptor) {
    :socket(_) => :socket(try descriptor.target.peer)
    :terminal(pty) => :master(pty)
    :master(pty) => :terminal(pty)
  }
}

// The side that output comes out of. Writing to a master is typing, and isn't output.
pub fn side_written_to(output: Descriptor) -> Side? {
  if output.access.writes and output.target.kind is not :pty_master {
    far_side(output)
  } else {
    none
  }
}

// The claims' own definition of a far end.
pub spec fn is_far_end(near: Descriptor, far: Descriptor) -> Bool {
  near.access is not :neither
    and far.access is not :neither
    and match (near.target.kind, far.target.kind) {
      (:socket, :socket) => near.target.peer == far.target.identity
      (:terminal, :pty_master) | (:pty_master, :terminal) =>
        near.target.pty is not none and near.target.pty == far.target.pty
      else => false
    }
}

spec fn holds_far_end(snapshot: Snapshot, pid: Int, near: Descriptor) -> Bool {
  snapshot.get(pid) is some(process) and any _, far in process.descriptors { is_far_end(near, far) }
}

pub type FarEnds {
  holders: Map<Side, List<Int>>,
  reading: Map<Side, List<Int>>,  // the holders that count as readers
  programs: Map<Int, Text>,       // those of the holders that a remark can name
}

pub fn FarEnds.of(snapshot: Snapshot) -> FarEnds {
  claim result.are_those_of(snapshot)

  holders = rising(pids_by_side(snapshot, as_reader: false))
  var named = Set<Int>()
  for _, pids in holders { named.extend(pids.first_items(max_named)) }
  FarEnds {
    holders,
    reading: rising(pids_by_side(snapshot, as_reader: true)),
    programs: names.programs(snapshot, named.keys()),
  }
}

// No holder or reader of a side is missed, and none is made up.
pub spec fn FarEnds.are_those_of(self, snapshot: Snapshot) -> Bool {
  every side: Side {
    every pid: Int {
      lists(@holders, side, pid) == holds(snapshot, pid, side, as_reader: false)
        and lists(@reading, side, pid) == holds(snapshot, pid, side, as_reader: true)
    }
  }
}

spec fn lists(index: Map<Side, List<Int>>, side: Side, pid: Int) -> Bool {
  index.get(side) is some(pids) and pids.has(pid)
}

pub spec fn holds(snapshot: Snapshot, pid: Int, side: Side, as_reader: Bool) -> Bool {
  snapshot.get(pid) is some(process) and any number, held in process.descriptors {
    own_side(held) == side and if as_reader { wiring.counts_as_reader(number, held.access) }
  }
}

fn pids_by_side(snapshot: Snapshot, as_reader: Bool) -> Map<Side, Set<Int>> {
  claim every pid, process in snapshot {
    every number, held in process.descriptors { is_filed(result, as_reader, pid, number, held) }
  }

  claim every side, pids in result {
    every pid in pids { holds(snapshot, pid, side, as_reader) }
  }

  var index = Map<Side, Set<Int>>()
  for pid, process in snapshot {
    invariant every done, holder in snapshot {
      every number, held in holder.descriptors {
        _rest.has(done) or is_filed(index, as_reader, done, number, held)
      }
    }

    spec earlier = index
    for number, descriptor in process.descriptors {
      invariant every side, pids in earlier {
        every each in pids { index.get(side) is some(now) and now.has(each) }
      }

      invariant every done, held in process.descriptors {
        _rest.has(done) or is_filed(index, as_reader, pid, done, held)
      }

      if as_reader and not wiring.is_input(number, descriptor.access) { continue }
      if own_side(descriptor) is some(side) { index.get_or_insert(side, Set()).add(pid) }
    }
  }

  index
}

spec fn is_filed(
  index: Map<Side, Set<Int>>,
  as_reader: Bool,
  pid: Int,
  number: Int,
  held: Descriptor,
) -> Bool {
  if own_side(held) is some(side)
      and (not as_reader or wiring.counts_as_reader(number, held.access)) {
    index.get(side) is some(pids) and pids.has(pid)
  }
}

fn rising(index: Map<Side, Set<Int>>) -> Map<Side, List<Int>> {
  claim every side: Side {
    every pid: Int {
      lists(result, side, pid) == (index.get(side) is some(pids) and pids.has(pid))
    }
  }

  var sorted = Map<Side, List<Int>>()
  for side, pids in index {
    invariant every done, list in sorted {
      index.get(done) is some(set) and every pid: Int { list.has(pid) == set.has(pid) }
    }

    sorted[side] = pids.keys().sorted()
  }

  sorted
}

pub fn FarEnds.readers(self, side: Side) -> [Int] { @reading.get(side) else [] }

// The processes that hold this descriptor's far end.
fn FarEnds.holders_beyond(self, near: Descriptor) -> [Int] {
  side = far_side(near) else return []
  @holders.get(side) else []
}

pub fn FarEnds.is_open_ended(self, near: Descriptor) -> Bool {
  far_side(near) is some(:socket(_)) and @holders_beyond(near).is_empty()
}

// A far end's holders are just the processes that were seen to hold it, and a socket is open-ended
// just if it's connected and there are none.
pub proof fn holders_are_real(far_ends: FarEnds, snapshot: Snapshot, near: Descriptor) {
  require far_ends.are_those_of(snapshot)

  claim every pid: Int {
    far_ends.holders_beyond(near).has(pid) == holds_far_end(snapshot, pid, near)
  }

  claim far_ends.is_open_ended(near)
    == (near.target.kind is :socket
      and near.access is not :neither
      and near.target.peer is not none
      and every pid: Int { not holds_far_end(snapshot, pid, near) })
}

// What to say of a descriptor's far end, if anything.
pub fn FarEnds.remark(self, near: Descriptor) -> Text? {
  if @is_open_ended(near) { return "open-ended: no far end found" }
  pids = @holders_beyond(near)
  if pids.is_empty() {
    return if near.target.kind is :socket | :pty_master { "its far end isn't traced" } else { none }
  }

  named = pids.first_items(max_named).map(pid => "{@programs[pid]} pid {pid}").join(", ")
  rest = if pids.size > max_named { " and {pids.size - max_named} more" } else { "" }
  "far end: {named}{rest}"
}
