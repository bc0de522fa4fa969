// Decides what following takes for one place, both when processes share an answer and when outputs
// share an entry.
import ./wiring { Access, Descriptor, Identity, Pty }

// Descriptors that have the same one of these are known to be on one place. A regular file's
// deleted names are one place, and its living ones are another.
pub data Place { identity: Identity, is_deleted_file: Bool, channel: Channel? }

// A gateway has one identity for all the places that it leads to, so this tells them apart.
pub type Channel = opening(Int) | master(Pty)

// There's none if the descriptor can't be told from others that may lead elsewhere. What couldn't
// be examined has no identity, and most of the kernel's objects have the same one.
pub fn place_of(descriptor: Descriptor) -> Place? {
  target = descriptor.target
  if target.kind is :unknown | :kernel_object { return none }
  Place {
    identity: target.identity,
    is_deleted_file: target.kind is :file and target.is_deleted,
    channel: if target.is_gateway { try channel_of(descriptor) } else { none },
  }
}

fn channel_of(gateway: Descriptor) -> Channel? {
  if gateway.opening is :numbered(opening) { return :opening(opening) }
  if gateway.target.kind is :pty_master { :master(try gateway.target.pty) } else { none }
}

// Outputs share an entry of an answer just if they have the same one of these.
pub type EntryKey = place(Place, Access) | descriptor(pid: Int, number: Int)

// An output on a gateway always has an entry of its own, even if its channel is known.
pub fn entry_key(pid: Int, number: Int, output: Descriptor) -> EntryKey {
  if place_of(output) is some(place) and place.channel is none {
    return :place(place, output.access)
  }

  :descriptor(pid, number)
}

// An order that means nothing, but lets two answers' keys be compared as lists.
pub fn comes_before(a: EntryKey, b: EntryKey) -> Bool {
  match (a, b) {
    (:place(first, access), :place(second, other_access)) => (
      first.identity,
      first.is_deleted_file,
      Int(access),
    ) < (second.identity, second.is_deleted_file, Int(other_access))
    (:descriptor(pid, number), :descriptor(other_pid, other_number)) =>
      (pid, number) < (other_pid, other_number)
    (:place(_, _), :descriptor(_, _)) => true
    (:descriptor(_, _), :place(_, _)) => false
  }
}
