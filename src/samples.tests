// Short ways to write snapshots in tests.
import ./wiring { Access, Descriptor, Identity, Kind, Process, Pty, Snapshot, Target }

pub fn open(access: Access, kind: Kind, name: Str, inode: u64 = 1) -> Descriptor {
  identity = Identity { device: u64(Int(kind)), inode }
  Descriptor { access, target: Target { kind, identity, name } }
}

pub fn to_file(name: Str, inode: u64) -> Descriptor { open(:write_only, :file, name, inode) }

pub fn appending(name: Str, inode: u64) -> Descriptor { open(:append, :file, name, inode) }

pub fn pipe(access: Access, inode: u64) -> Descriptor {
  open(access, :pipe, "pipe:[{inode}]", inode)
}

pub fn from_pipe(inode: u64) -> Descriptor { pipe(:read_only, inode) }

pub fn to_pipe(inode: u64) -> Descriptor { pipe(:write_only, inode) }

pub fn socket(inode: u64, peer: u64?) -> Descriptor {
  var end = open(:read_write, :socket, "socket:[{inode}]", inode)
  if peer is some(other) {
    end.target.peer = Identity { ..end.target.identity, inode: other }
  }

  end
}

pub fn terminal(access: Access, number: Int, devpts: u64 = 1) -> Descriptor {
  var end = open(access, :terminal, "/dev/pts/{number}", devpts * 100 + u64(number))
  end.target.pty = Pty { devpts, number }
  end
}

pub fn master(number: Int, devpts: u64 = 1) -> Descriptor {
  var end = open(:read_write, :pty_master, "/dev/ptmx")
  end.target.is_gateway = true
  end.target.pty = Pty { devpts, number }
  end
}

pub fn process(
  pid: Int,
  command: Str,
  take open: List<(Int, Descriptor)>,
  parent: Int = 1,
) -> Process {
  Process {
    pid,
    parent,
    words: command.words().map(word => copy word),
    descriptors: Map.of_pairs(open),
  }
}

pub fn snapshot(processes: [Process]) -> Snapshot { Map.of(processes, each => (each.pid, each)) }
