// The system calls that the standard library doesn't make, since it won't read the links in
// /proc/PID and has no netlink sockets. They're in kernel.c, which only gathers facts and leaves
// their meaning to us.

pub data Sighting {
  link: List<u8>,  // what /proc/PID/fd/N points to
  // Whether the link ends in " (deleted)", and that isn't just part of the file's name.
  is_deleted: Bool,
  mode: u32,
  device: u64,
  inode: u64,
  major: u32,  // of the device that a device file stands for
  minor: u32,
  // For a pseudo-terminal's master, the device of the file system that its terminal is in, if
  // found.
  devpts: u64? = none,
  info: List<u8>,  // the start of /proc/PID/fdinfo/N
  // The same for our own handle on the file that the fields above describe. If the two name
  // different files, the descriptor was reopened while we looked.
  handle_info: List<u8>,
}

pub type Answer = seen(Sighting) | closed | denied | failed

pub type Order = same | before | after | unknown

pub type Namespace = ours | other | unknown

// The inodes of a connected Unix-domain socket and of its peer. A peer that has been closed, or
// hasn't been accepted yet, has the inode 0, which no descriptor is open on.
pub data Connection { socket: u64, peer: u64 }

pub port Kernel {
  // Examines a descriptor of another process, without opening its file for reading or writing.
  look(pid: i32, number: i32) readonly -> Answer

  // Two descriptors are the same if they come from one call of open. The order of others means
  // nothing, but they can be sorted by it.
  compare_openings(pid: i32, number: i32, other_pid: i32, other_number: i32) readonly -> Order

  // Compares a process's mount namespace with our own.
  mount_namespace(pid: i32) readonly -> Namespace

  // Lists those in our network namespace, or as many as the kernel tells of, without touching any.
  connections() readonly -> List<Connection>
}
