// Takes a snapshot of the machine's processes, which may start and end meanwhile.
import io
import system
import ./descriptors
import ./kernel { Kernel }
import ./peers
import ./openings
import ./wiring { Descriptor, Process, Snapshot }

// The parts of /proc/PID/stat that we use.
data Status { name: Text, parent: Int, flags: Int, thread_count: Int }

const exiting_flag = 0x4              // PF_EXITING, which a zombie keeps
const kernel_thread_flag = 0x20_0000  // PF_KTHREAD

// How many of a process's other threads may end as we look, before we call its streams unknown.
const threads_to_try = 5

// Leaves out the kernel's threads, and the process `own_pid`.
pub fn snapshot(own_pid: Int) -> Snapshot {
  claim if succeeds { wiring.is_keyed_by_pid(result) }

  var found: Snapshot = Map()
  for pid in numbers(io.list_names("/proc")) {
    if pid == own_pid { continue }
    FileInfo.forget_causes()
    process = observe(pid) catch e {
      if is_gone(e) { continue }
      if e.reason is not :denied { fail e }
      Process { pid, parent: 0, words: [], state: :hidden }
    }

    if process is some(seen) { found[pid] = seen }
  }

  peers.find(edit found)
  openings.find(edit found)
  found
}

// A file that's read just as its process ends fails with ESRCH, which has no reason of its own.
// The process's folder can outlast that by a moment, so looking for it wouldn't tell us.
fn is_gone(e: io.Error) -> Bool {
  e.reason is :missing or FileInfo.take_cause(e.reason)?.name() == "ESRCH"
}

// A process whose first thread has ended looks like a zombie, but its other threads go on.
fn observe(pid: i32) -> Process? {
  claim if succeeds and result is some(process) { process.pid == pid }

  status = read_status(pid)
  if (status.flags & kernel_thread_flag) != 0 { return none }

  outline = Process { pid, parent: status.parent, words: [status.name] }
  if filled_in(outline) is some(process) { return process }

  var ended = Set.of([pid])
  for _ in 0..threads_to_try {
    if read_status(pid).thread_count <= 1 { return Process { ..outline, state: :exited } }
    threads = numbers(io.list_names("/proc/{pid}/task"))
    thread = threads.first_where(id => not ended.has(id)) else continue
    found = filled_in(Process { ..outline, thread }) catch e {
      if is_gone(e) { none } else { fail e }
    }

    if found is not none { return found }
    ended.add(thread)
  }

  Process { ..outline, descriptors: Map.of([0, 1, 2], number => (number, Descriptor.unknown())) }
}

// Adds a process's arguments, namespace and descriptors. Returns none if the thread that we ask is
// exiting.
fn filled_in(take process: Process) -> Process? {
  claim if succeeds and result is some(filled) { filled.pid == old process.pid }

  // Whether it has exited is asked again once its descriptors have been read.
  claim after read_descriptors(_) returned _ { read_status called }

  thread = i32(process.live_id())
  arguments = io.read("/proc/{thread}/cmdline")
  if not arguments.is_empty() { process.words = split_arguments(arguments) }
  process.has_other_mounts = Kernel.mount_namespace(thread) is :other
  match read_descriptors(thread) {
    some(open) => process.descriptors = open
    none => process.state = :hidden
  }

  // This is asked last, or the streams of a process that ended meanwhile would look closed.
  if read_status(thread).is_exiting() { none } else { process }
}

// Returns none if we aren't allowed to see them.
fn read_descriptors(pid: i32) -> Map<Int, Descriptor>? {
  names = io.list_names("/proc/{pid}/fd") catch io.Error { reason: :denied, .. } { return none }
  var open = Map<Int, Descriptor>()
  for number in numbers(names) {
    found = descriptors.examine(pid, number) catch _ { return none }
    if found is some(descriptor) { open[number] = descriptor }
  }

  open
}

fn numbers(names: [Text]) -> List<i32> {
  names.filter_map(name => i32.of(try name.parse_digits(10))).sorted()
}

fn read_status(pid: i32) -> Status {
  path: Path = "/proc/{pid}/stat"
  parse_status(io.read(path)) else fail io.error(path, :invalid)
}

// The name is in parentheses, and may have parentheses, spaces and line breaks of its own.
fn parse_status(stat: [u8]) -> Status? {
  (head, tail) = stat.cut_last(')')
  fields = (try tail).words().list()
  Status {
    name: system.decode_file_name(try head.cut('(').1),
    parent: try fields.get(1)?.to_int(),
    flags: try fields.get(6)?.to_int(),
    thread_count: try fields.get(17)?.to_int(),
  }
}

fn Status.is_exiting(self) -> Bool { (@flags & exiting_flag) != 0 }

// Each argument ends with a zero byte, unless the process has written over them. One that sets its
// title pads it with zero bytes, which can't be told from empty arguments.
fn split_arguments(cmdline: [u8]) -> List<Text> {
  joined = cmdline.strip_suffix([0]) else cmdline
  var words = joined.split(0).map(word => system.decode_file_name(word))
  if words.size > 2 and words[1..].all(word => word.is_empty()) { words.truncate(1) }
  words
}
