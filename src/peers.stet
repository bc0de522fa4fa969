// Settles which descriptors can be matched with a far end, once all the processes have been seen.
import ./kernel { Kernel }
import ./wiring { Identity, Snapshot }

// The kernel lists sockets in batches, and can skip one if another is closed between two batches.
const listings = 2

pub fn find(edit snapshot: Snapshot) {
  // A terminal or a master that's held in another mount namespace is never matched.
  claim every _, process in snapshot {
    every _, held in process.descriptors {
      if process.has_other_mounts { held.target.pty is none }
    }
  }

  set_socket_peers(edit snapshot)
  for _, edit process in snapshot {
    if not process.has_other_mounts { continue }
    for _, edit descriptor in process.descriptors { descriptor.target.pty = none }
  }
}

fn set_socket_peers(edit snapshot: Snapshot) {
  var peers = Map<u64, u64>()
  for _ in 0..listings {
    for each in Kernel.connections() { peers[each.socket] = each.peer }
  }

  for _, edit process in snapshot {
    for _, edit descriptor in process.descriptors {
      // A socket's file can be held too, though not read or written. Its inode isn't the socket's.
      if descriptor.target.kind is not :socket or descriptor.access is :neither { continue }
      own = descriptor.target.identity
      descriptor.target.peer = peers.get(own.inode).map(inode => Identity { ..own, inode })
    }
  }
}
