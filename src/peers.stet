// Settles which descriptors can be matched with a far end, once all the processes have been seen.
import ./kernel { Kernel }
import ./wiring { Identity, Process, Pty, Snapshot }

// The kernel lists sockets in batches, and can skip one if another is closed between two batches.
const listings = 2

pub fn find(edit snapshot: Snapshot) {
  // A terminal or a master that's held in another mount namespace is never matched.
  claim every _, process in snapshot {
    every _, held in process.descriptors {
      if process.has_other_mounts { held.target.pty is none }
    }
  }

  set_socket_peers(edit snapshot)
  disputed = disputed_ptys(snapshot)
  for _, edit process in snapshot { forget_doubtful_ptys(edit process, disputed) }
}

fn forget_doubtful_ptys(edit process: Process, disputed: Set<Pty>) {
  claim if process.has_other_mounts {
    every _, held in process.descriptors { held.target.pty is none }
  }

  for _, edit descriptor in process.descriptors {
    pty = descriptor.target.pty else continue
    if process.has_other_mounts or disputed.has(pty) { descriptor.target.pty = none }
  }
}

// A terminal has only one opening of its master. Two seem to share a terminal if a new devpts has
// been mounted over the older one's, and then we can't tell which is which.
fn disputed_ptys(snapshot: Snapshot) -> Set<Pty> {
  var latest = Map<Pty, (i32, i32)>(), disputed = Set<Pty>()
  for _, process in snapshot {
    if process.has_other_mounts { continue }
    id = i32(process.live_id())
    for number, descriptor in process.descriptors {
      if descriptor.target.kind is :pty_master
          and descriptor.target.pty is some(pty)
          and latest.put(pty, (id, i32(number))) is some((other_id, other_number))
          and Kernel.compare_openings(id, i32(number), other_id, other_number) is :before | :after {
        disputed.add(pty)
      }
    }
  }

  disputed
}

fn set_socket_peers(edit snapshot: Snapshot) {
  var peers = Map<u64, u64>()
  for _ in 0..listings {
    for each in Kernel.connections() { peers[each.socket] = each.peer }
  }

  for _, edit process in snapshot {
    for _, edit descriptor in process.descriptors {
      // A socket's file can be held too, though not read or written. Its inode isn't the socket's.
      if descriptor.target.kind is not :socket or descriptor.access is :neither { continue }
      own = descriptor.target.identity
      descriptor.target.peer = peers.get(own.inode).map(inode => Identity { ..own, inode })
    }
  }
}
