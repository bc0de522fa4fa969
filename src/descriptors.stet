// Works out what another process's descriptor is open on, and which way.
import system
import ./kernel { Kernel, Sighting }
import ./wiring { Access, Descriptor, Identity, Kind, Pty, Target }

pub type Denied {}

const append_flag = 0o2000     // O_APPEND
const path_flag = 0o1000_0000  // O_PATH

const pts_major = 136  // UNIX98_PTY_SLAVE_MAJOR

// How often to look at a descriptor that's reopened each time, before calling it unknown.
const attempts = 5

// Returns none if the descriptor is closed.
pub fn examine(pid: i32, number: i32) -> Descriptor? {
  for _ in 0..attempts {
    match Kernel.look(pid, number) {
      :seen(sighting) => if is_consistent(sighting) { return interpret(sighting, number) }
      :closed => return none
      :denied => fail Denied {}
      :failed => break
    }
  }

  Descriptor.unknown()
}

// Without this, a file could be shown with the flags of the next one to have its number.
fn is_consistent(sighting: Sighting) -> Bool {
  ["mnt_id:", "ino:"].all(
    label => field(sighting.info, label) == field(sighting.handle_info, label)
  )
}

fn field(info: [u8], label: Str) -> [u8]? {
  for line in info.split('\n') {
    if line.strip_prefix(label) is some(value) { return value.trim() }
  }

  none
}

fn interpret(sighting: Sighting, number: Int) -> Descriptor {
  flags = field(sighting.info, "flags:")?.parse_digits(8) else return Descriptor.unknown()
  link = system.decode_file_name(sighting.link)
  target = Target {
    kind: kind_of(sighting),
    identity: Identity { device: sighting.device, inode: sighting.inode },
    name: if sighting.is_deleted { link.trim_suffix(" (deleted)") } else { link },
    is_deleted: sighting.is_deleted,
    is_gateway: is_gateway(sighting),
    pty: pty_of(sighting),
  }

  Descriptor { access: as_used(access_of(flags), target.kind, number), target }
}

fn access_of(flags: Int) -> Access {
  if (flags & path_flag) != 0 { return :neither }
  appends = (flags & append_flag) != 0
  match flags & 3 {
    0 => :read_only
    1 => if appends { :append } else { :write_only }
    2 => if appends { :read_append } else { :read_write }
    else => :neither
  }
}

// A terminal or /dev/null is commonly opened once, both ways, for all three standard streams.
table as_used(opened: Access, kind: Kind, number: Int) -> Access {
  :read_write or :read_append | :terminal or :null | 0     => :read_only
  :read_write                 | :terminal or :null | 1..=2 => :write_only
  :read_append                | :terminal or :null | 1..=2 => :append
  _                           | _                  | _     => opened
}

fn kind_of(sighting: Sighting) -> Kind {
  has_path = sighting.link.starts_with("/")
  match sighting.mode & 0o170000 {
    0o010000 => if has_path { :named_pipe } else { :pipe }
    0o140000 => :socket
    _ if not has_path => :kernel_object
    0o100000 => :file
    0o040000 => :folder
    0o020000 => character_device(sighting.major, sighting.minor)
    0o060000 => :device
    else => :kernel_object
  }
}

fn pty_of(sighting: Sighting) -> Pty? {
  match kind_of(sighting) {
    // A terminal is deleted when its master is closed.
    :terminal if sighting.major == pts_major and not sighting.is_deleted => Pty {
      devpts: sighting.device,
      number: sighting.minor,
    }
    :pty_master => {
      whole_lines = sighting.info.cut_last('\n').0
      number = try field(whole_lines, "tty-index:")?.parse_digits(10)
      Pty { devpts: try sighting.devpts, number }
    }
    else => none
  }
}

// A driver that we don't know may make a new channel for each opening, as /dev/net/tun does.
fn is_gateway(sighting: Sighting) -> Bool {
  match kind_of(sighting) {
    :pty_master => true
    :terminal => sighting.major is 4 | 5 and sighting.minor == 0  // /dev/tty0 and /dev/tty
    :device => (sighting.mode & 0o170000) == 0o020000
    else => false
  }
}

// The numbers are from the kernel's Documentation/admin-guide/devices.txt. They hold wherever the
// device's file is, and whatever it's called.
table character_device(major: u32, minor: u32) -> Kind {
  1                        | 3     => :null
  1                        | 5     => :zeros
  5                        | 0..=1 => :terminal  // /dev/tty and /dev/console
  5                        | 2     => :pty_master
  4 or 136..=143           | _     => :terminal  // consoles, serial ports and pseudo-terminals
  166 or 188 or 204 or 229 | _     => :terminal  // other serial ports, and hypervisors' consoles
  _                        | _     => :device
}
