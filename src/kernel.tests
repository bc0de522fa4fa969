// Stands in for the kernel in tests.

// It can find out nothing but what a test sets here.
pub data FakeKernel {
  answers: List<Answer> = [:failed],  // Looks get these in turn, and then the last one forever.
  order: Order = :unknown,            // Every comparison gives this.
  namespaces: Map<i32, Namespace> = Map(),
  connected: List<Connection> = [],
}

pub FakeKernel is Kernel {
  fn look(edit self, _pid: i32, _number: i32) -> Answer {
    if @answers.size > 1 { @answers.remove(0) } else { @answers[0] }
  }

  fn compare_openings(self, _pid: i32, _number: i32, _other_pid: i32, _other: i32) -> Order {
    @order
  }

  fn mount_namespace(self, pid: i32) -> Namespace { @namespaces.get(pid) else :unknown }

  fn connections(self) -> List<Connection> { @connected }
}

// A descriptor that stays the same while it's looked at. The flags are in octal, as in fdinfo.
pub fn sighting(
  link: Str,
  mode: u32,
  flags: Str = "01",
  major: u32 = 0,
  minor: u32 = 0,
  device: u64 = 8,
  inode: u64 = 77,
) -> Sighting {
  Sighting {
    link: copy link.bytes,
    is_deleted: false,
    mode,
    device,
    inode,
    major,
    minor,
    info: concat(["pos:\t0\nflags:\t{flags}\nmnt_id:\t3\nino:\t{inode}\n"]),
    handle_info: concat(["pos:\t0\nflags:\t010000000\nmnt_id:\t3\nino:\t{inode}\n"]),
  }
}
