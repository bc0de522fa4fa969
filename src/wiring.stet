// What was seen of running processes, as plain values.

// Which way bytes can go through a descriptor.
pub table Access | reads: Bool | writes: Bool | verb: Str {
  read_only      | true        | false        | "reads"
  write_only     | false       | true         | "writes to"
  append         | false       | true         | "appends to"
  read_write     | true        | true         | "reads and writes"
  read_append    | true        | true         | "reads and appends to"
  neither        | false       | false        | "only holds"
  unknown        | false       | false        | "has"
}

pub table Kind  | noun: Str {
  file          | "file"
  folder        | "folder"
  terminal      | "terminal"
  pty_master    | "pseudo-terminal master"
  null          | "empty"
  zeros         | "device"
  device        | "device"
  pipe          | "pipe"
  named_pipe    | "named pipe"
  socket        | "socket"
  kernel_object | "kernel object"
  unknown       | "unknown"
}

// Ends are matched by this and never by name, since a named pipe can have several names, and a
// name can be given to a new pipe while the old one is still open.
pub data Identity { device: u64, inode: u64 }

Identity is Ordered

// A pseudo-terminal. Each devpts file system numbers its own from 0, and is known by its device.
pub data Pty { devpts: u64, number: Int }

// What a descriptor is open on. The name is the kernel's, as `system.decode_file_name` gives it.
pub data Target {
  kind: Kind,
  identity: Identity,
  name: Text,
  is_deleted: Bool = false,
  // Whether each opening may lead to a different place, as those of /dev/tty do.
  is_gateway: Bool = false,
  peer: Identity? = none,  // if it's a Unix-domain socket that's known to be connected
  pty: Pty? = none,        // if it's a terminal or a master that may be matched with the other
}

// The claims' own definition of what following may take for one place.
pub spec fn Target.is_same_place(self, other: Target) -> Bool {
  @identity == other.identity
    and (@kind is :file and @is_deleted) == (other.kind is :file and other.is_deleted)
}

// Which call of open a descriptor comes from. Descriptors on one target come from the same call if
// they have the same number here, as after `2>&1`. In a file they then share a position, and on a
// gateway they lead to one place. It's irrelevant for those that don't write, for those that append
// to a regular file, for a target that isn't a file, an unfamiliar device or a gateway, and for one
// that no standard stream writes to.
pub type Opening = irrelevant | numbered(Int) | unknown

pub data Descriptor { access: Access, target: Target, opening: Opening = :irrelevant }

// Stands for a descriptor that's open, but couldn't be examined.
pub fn Descriptor.unknown() -> Descriptor {
  target = Target { kind: :unknown, identity: Identity { device: 0, inode: 0 }, name: "" }
  Descriptor { access: :unknown, target }
}

pub fn Descriptor.is_discarded(self) -> Bool { @target.kind is :null | :zeros and @access.writes }

pub fn Descriptor.is_pipe_end(self) -> Bool {
  @target.kind is :pipe | :named_pipe and (@access.reads or @access.writes)
}

// The claims' own definition of a pipe's end.
pub spec fn Descriptor.is_end_of(self, pipe: Identity) -> Bool {
  @target.kind is :pipe | :named_pipe
    and @access is not :neither | :unknown
    and @target.identity == pipe
}

pub spec fn Descriptor.shares_pipe_with(self, other: Descriptor) -> Bool {
  @is_end_of(@target.identity) and other.is_end_of(@target.identity)
}

// Descriptors 0, 1 and 2 are the standard streams.
pub fn is_standard(number: Int) -> Bool { 0 <= number <= 2 }

// Whether bytes can come into a process through this descriptor. A stdout or stderr that's open
// both ways is only written to.
pub fn is_input(number: Int, access: Access) -> Bool {
  claim result == counts_as_reader(number, access)

  access.reads and not (number is 1 | 2 and access.writes)
}

// The claims' own definition of that.
pub spec fn counts_as_reader(number: Int, access: Access) -> Bool {
  access is :read_only or (access is :read_write | :read_append and number is not 1 | 2)
}

pub table stream_name(number: Int) -> Text {
  0    => "stdin"
  1    => "stdout"
  2    => "stderr"
  else => "fd {number}"
}

// Only a visible process has descriptors. A number that's missing from them is closed.
pub type State = visible | hidden | exited

pub data Process {
  pid: Int,
  parent: Int,
  words: List<Text>,  // its arguments, or if it has none, the kernel's name for it
  state: State = :visible,
  descriptors: Map<Int, Descriptor> = Map(),  // by number, in order
  thread: Int? = none,  // the one that stands in for it, if its first thread has ended
  has_other_mounts: Bool = false,  // whether its mount namespace was seen not to be ours
}

// The ID to give the kernel when asking about this process's descriptors.
pub fn Process.live_id(self) -> Int { @thread else @pid }

// Whether this is the same process, perhaps with fewer of its descriptors.
pub spec fn Process.is_part_of(self, whole: Process) -> Bool {
  @pid == whole.pid
    and @parent == whole.parent
    and @words == whole.words
    and @state == whole.state
    and @has_other_mounts == whole.has_other_mounts
    and every number, descriptor in @descriptors { whole.descriptors.get(number) == descriptor }
}

// Whether each standard stream is the same in both, or closed in both.
pub spec fn Process.has_streams_of(self, other: Process) -> Bool {
  every number in 0..3 { @descriptors.get(number) == other.descriptors.get(number) }
}

// Every process that was seen, by its ID, in order.
pub type Snapshot = Map<Int, Process>

pub spec fn is_keyed_by_pid(snapshot: Snapshot) -> Bool {
  every pid, process in snapshot { process.pid == pid }
}
