// Decides what following takes for one place, both when processes share an answer and when outputs
// share an entry.
import ./wiring { Access, Descriptor, Identity, Pty }

// Descriptors that have the same one of these are known to be on one place. A gateway has one
// identity for all the places that it leads to, so it takes more to tell those apart.
pub type Place = plain(PlainPlace) | opening(Identity, Int) | master(Identity, Pty)

// A regular file's deleted names are one place, and its living ones are another.
pub data PlainPlace { identity: Identity, is_deleted_file: Bool }

PlainPlace is Ordered

// There's none if the descriptor can't be told from others that may lead elsewhere. What couldn't
// be examined has no identity, and most of the kernel's objects have the same one.
pub fn place_of(descriptor: Descriptor) -> Place? {
  target = descriptor.target
  identity = target.identity
  if target.kind is :unknown | :kernel_object { return none }
  if not target.is_gateway {
    is_deleted_file = target.kind is :file and target.is_deleted
    return :plain(PlainPlace { identity, is_deleted_file })
  }

  if descriptor.opening is :numbered(opening) { return :opening(identity, opening) }
  if target.kind is :pty_master { :master(identity, try target.pty) } else { none }
}

// Outputs share an entry of an answer just if they have the same one of these. Any output that
// isn't on a plain place has an entry of its own.
pub type EntryKey = place(PlainPlace, Access) | descriptor(pid: Int, number: Int)

pub fn entry_key(pid: Int, number: Int, output: Descriptor) -> EntryKey {
  if place_of(output) is some(:plain(place)) { return :place(place, output.access) }
  :descriptor(pid, number)
}

// An order that means nothing, but lets two answers' keys be compared as lists.
pub fn comes_before(a: EntryKey, b: EntryKey) -> Bool {
  match (a, b) {
    (:place(place, access), :place(other_place, other_access)) =>
      (place, Int(access)) < (other_place, Int(other_access))
    (:descriptor(pid, number), :descriptor(other_pid, other_number)) =>
      (pid, number) < (other_pid, other_number)
    (:place(_, _), :descriptor(_, _)) => true
    (:descriptor(_, _), :place(_, _)) => false
  }
}
