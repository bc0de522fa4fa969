// Decides which descriptors a drawing leaves out.
import ./pipes { Pipes }
import ./wiring { Descriptor, Identity, Process, Snapshot }

// Drops what programs keep for their own housekeeping, and no data leaves by: folders, event
// queues, and pipes from a process to itself. A standard stream is never dropped.
pub fn without_housekeeping(take snapshot: Snapshot) -> Snapshot {
  claim keeps_streams(old snapshot, result)
  claim keeps_pipes_whole(old snapshot, result)
  claim drops_only_housekeeping(old snapshot, result)

  wired = wired_pipes(snapshot)
  for _, edit process in snapshot {
    process.descriptors.retain(
      (number, descriptor) => wiring.is_standard(number) or not is_housekeeping(descriptor, wired)
    )
  }

  snapshot
}

// Every process is kept with its standard streams, and nothing is changed or made up.
pub spec fn keeps_streams(seen: Snapshot, kept: Snapshot) -> Bool {
  (every pid, _ in seen { kept.has(pid) }) and every pid, process in kept {
    seen.get(pid) is some(whole) and process.is_part_of(whole) and process.has_streams_of(whole)
  }
}

// A pipe that keeps one end keeps them all, so it can't lose a branch or come to look open-ended.
pub spec fn keeps_pipes_whole(seen: Snapshot, kept: Snapshot) -> Bool {
  every _, process in kept {
    every _, near in process.descriptors {
      every pid, holder in seen {
        every number, far in holder.descriptors {
          if near.shares_pipe_with(far) {
            kept.get(pid) is some(same) and same.descriptors.get(number) == far
          }
        }
      }
    }
  }
}

// Dropping housekeeping doesn't change which of the remaining pipes are open-ended.
pub proof fn gaps_are_kept(seen: Snapshot, kept: Snapshot, pid: Int, number: Int, end: Descriptor) {
  require keeps_streams(seen, kept), keeps_pipes_whole(seen, kept)
  require kept.get(pid) is some(process) and process.descriptors.get(number) == end

  claim pipes.is_open_ended(kept, end) == pipes.is_open_ended(seen, end)
}

pub spec fn drops_only_housekeeping(seen: Snapshot, kept: Snapshot) -> Bool {
  every pid, whole in seen {
    kept.get(pid) is some(process) and lacks_only_housekeeping(seen, pid, whole, process)
  }
}

// What's dropped can't carry data anywhere else.
pub spec fn lacks_only_housekeeping(
  seen: Snapshot,
  pid: Int,
  whole: Process,
  kept: Process,
) -> Bool {
  every number, descriptor in whole.descriptors {
    kept.descriptors.has(number)
      or descriptor.access is :neither
      or descriptor.target.kind is :folder | :kernel_object
      or is_pipe_to_itself(seen, pid, number, descriptor)
  }
}

spec fn is_pipe_to_itself(seen: Snapshot, pid: Int, number: Int, end: Descriptor) -> Bool {
  end.target.kind is :pipe and not (0 <= number <= 2) and every holder, process in seen {
    every _, other in process.descriptors {
      if end.shares_pipe_with(other) { holder == pid }
    }
  }
}

fn is_housekeeping(descriptor: Descriptor, wired: Set<Identity>) -> Bool {
  descriptor.access is :neither
    or descriptor.target.kind is :folder | :kernel_object
    or (descriptor.is_pipe_end() and not wired.has(descriptor.target.identity))
}

// All the pipes but those from a process to itself.
fn wired_pipes(snapshot: Snapshot) -> Set<Identity> {
  claim every pid, process in snapshot {
    every number, end in process.descriptors {
      if end.is_pipe_end() and not is_pipe_to_itself(snapshot, pid, number, end) {
        result.has(end.target.identity)
      }
    }
  }

  pipes = Pipes.of(snapshot)
  var wired = Set<Identity>()
  for pid, process in snapshot {
    for number, end in process.descriptors {
      if not end.is_pipe_end() { continue }
      prove if pipes.leads_to_itself(pid, end) { is_pipe_to_itself(snapshot, pid, number, end) }
      if not pipes.leads_to_itself(pid, end) { wired.add(end.target.identity) }
    }
  }

  wired
}
