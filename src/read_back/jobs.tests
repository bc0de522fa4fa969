// Generates small jobs that may be wired in any way. whole_jobs.tests has what's printed about
// them read back, as a person or a shell would, and compared with slow models.
import ../kernel { Connection, FakeKernel, Kernel }
import ../peers
import ../samples { open, process, snapshot }
import ../wiring { Access, Descriptor, Kind, Process, Pty, State }

// A job's stages have the pids 10 to 13, in order, and their program is called p.
const first_pid = 10

pub type Stage = Int where 0 <= it <= 3
pub type Number = Int where 0 <= it <= 4
pub type Mode = Access where it is not :unknown

// What a descriptor can be open on. A deleted thing has the same path as the one that replaced it.
pub table Thing | kind: Kind     | path: Str | is_deleted: Bool {
  pipe_0        | :pipe          | ""        | false
  pipe_1        | :pipe          | ""        | false
  pipe_2        | :pipe          | ""        | false
  queue         | :named_pipe    | "/queue"  | false
  old_queue     | :named_pipe    | "/queue"  | true
  log           | :file          | "/log"    | false
  old_log       | :file          | "/log"    | true
  out           | :file          | "/out"    | false
  null          | :null          | "/null"   | false
  terminal      | :terminal      | "/tty"    | false
  disk          | :device        | "/disk"   | false
  master        | :pty_master    | "/ptmx"   | false
  folder        | :folder        | "/home"   | false
  socket        | :socket        | ""        | false
  client        | :socket        | ""        | false
  left          | :socket        | ""        | false
  right         | :socket        | ""        | false
  events        | :kernel_object | "/events" | false
  unknown       | :unknown       | ""        | false
  keep          | :file          | "/keep"   | false
  link          | :file          | "/link"   | false
  old_link      | :file          | "/link"   | true
  spool         | :named_pipe    | "/spool"  | false
}

// Some things are only other names for one.
pub table original(thing: Thing) -> Thing {
  :keep or :link or :old_link => :old_log
  :spool                      => :old_queue
  else                        => thing
}

pub table far_thing(thing: Thing) -> Thing? {
  :terminal => :master
  :master   => :terminal
  :client   => :socket
  :left     => :right
  :right    => :left
  else      => none
}

pub type Pipe = Thing where it.kind is :pipe | :named_pipe

// Pipes have a case of their own, or few jobs would have branches and loops.
pub type Change =
  | connect(Stage, Number, Pipe, Mode)
  | redirect(Stage, Number, Thing, Mode)
  | close(Stage, Number)
  | set_state(Stage, State)
  | set_parent(Stage, Stage?)
  | contain(Stage)

// A job starts as a chain, or few of them would be simple.
pub fn generated(last: Stage, changes: [Change]) -> List<Process> {
  count = last + 1
  var stages = List.filled_by(count, at => process(first_pid + at, "p", [], parent: first_pid))
  for at in 0..last {
    stages[at].descriptors[1] = Thing.all[at].opened(:write_only)
    stages[at + 1].descriptors[0] = Thing.all[at].opened(:read_only)
  }

  for change in changes {
    match change {
      :connect(at, number, pipe, mode) => stages[at % count].descriptors[number] = pipe.opened(mode)
      :redirect(at, number, to, mode) => stages[at % count].descriptors[number] = to.opened(mode)
      :close(at, number) => { stages[at % count].descriptors.swap_remove(number) }
      :set_state(at, state) => stages[at % count].state = state
      :set_parent(at, parent) =>
        stages[at % count].parent = parent.map(stage => first_pid + stage) else 1
      :contain(at) => stages[at % count].has_other_mounts = true
    }
  }

  for edit stage in stages {
    if stage.state is not :visible { stage.descriptors.clear() }
  }

  var all = snapshot(stages)
  with Kernel = FakeKernel { connected: connections() } { peers.find(edit all) }
  all.values()
}

fn Thing.opened(self, mode: Mode) -> Descriptor {
  if self is :unknown { return Descriptor.unknown() }
  var descriptor = open(mode, @kind, @path, u64(Int(original(self))))
  descriptor.target.is_deleted = @is_deleted
  descriptor.target.is_gateway = self is :master
  if self is :terminal | :master { descriptor.target.pty = Pty { devpts: 1, number: 0 } }
  descriptor
}

fn connections() -> List<Connection> {
  Thing.all
    .filter(each => each.kind is :socket)
    .filter_map(each => Connection { socket: u64(Int(each)), peer: u64(Int(try far_thing(each))) })
}

// A thing's inode is its original's row in the table.
pub fn thing_of(held: Descriptor) -> Thing {
  if held.target.kind is :unknown { :unknown } else { Thing.all[Int(held.target.identity.inode)] }
}

// Where the process with this pid is in a generated job.
pub fn stage_of(pid: Int) -> Int { pid - first_pid }
