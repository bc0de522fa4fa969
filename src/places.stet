// Decides what following takes for one place, both when processes share an answer and when outputs
// share an entry.
import ./wiring { Access, Descriptor, Identity, Pty }

// Descriptors that have the same one of these are known to be on one place. A gateway is one
// resource for all the places that it leads to, so it takes more to tell those apart.
pub type Place = plain(Resource) | opening(Resource, Int) | master(Resource, Pty)

// A file, a pipe, a socket or a device. A regular file's deleted names count as one, and its living
// names as another.
pub data Resource { identity: Identity, is_deleted_file: Bool }

Resource is Ordered

// There's none if the descriptor can't be told from others that may lead elsewhere. What couldn't
// be examined has no identity, and most of the kernel's objects have the same one.
pub fn place_of(descriptor: Descriptor) -> Place? {
  target = descriptor.target
  if target.kind is :unknown | :kernel_object { return none }

  is_deleted_file = target.kind is :file and target.is_deleted
  resource = Resource { identity: target.identity, is_deleted_file }
  if not target.is_gateway { return :plain(resource) }
  if descriptor.opening is :numbered(opening) { return :opening(resource, opening) }
  if target.kind is :pty_master { :master(resource, try target.pty) } else { none }
}

// Outputs share an entry of an answer just if they have the same one of these. Any output that
// isn't on a plain place has an entry of its own.
pub type EntryKey = resource(Resource, Access) | descriptor(pid: Int, number: Int)

pub fn entry_key(pid: Int, number: Int, output: Descriptor) -> EntryKey {
  if place_of(output) is some(:plain(resource)) { return :resource(resource, output.access) }
  :descriptor(pid, number)
}

// An order that means nothing, but lets two answers' keys be compared as lists.
pub fn comes_before(a: EntryKey, b: EntryKey) -> Bool {
  match (a, b) {
    (:resource(resource, access), :resource(other_resource, other_access)) =>
      (resource, Int(access)) < (other_resource, Int(other_access))
    (:descriptor(pid, number), :descriptor(other_pid, other_number)) =>
      (pid, number) < (other_pid, other_number)
    (:resource(_, _), :descriptor(_, _)) => true
    (:descriptor(_, _), :resource(_, _)) => false
  }
}
