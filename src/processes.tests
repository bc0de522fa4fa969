import system { FakeDisk }
import unix
import ./kernel { Connection, FakeKernel, Namespace, Sighting }

fn stat(name: Str, flags: Int = 0, threads: Int = 1) -> List<u8> {
  concat(["7 ({name}) S 3 7 7 0 -1 {flags} 178 103 0 0 0 0 0 0 20 0 {threads} 0 60316\n"])
}

// A machine with one process, 7, which has a descriptor 1.
fn machine() -> FakeDisk {
  var disk = FakeDisk.new()
  disk.files["/proc/uptime"] = []
  disk.files["/proc/7/stat"] = stat("sort")
  disk.files["/proc/7/cmdline"] = concat(["sort", [0], "-n", [0]])
  disk.files["/proc/7/fd/1"] = []
  disk
}

with Kernel = FakeKernel {}, Fs, Disk, FileInfo, FileControl = machine()

test "a process has its parent, arguments and descriptors" {
  descriptors = Map.of_pairs([(1, Descriptor.unknown())])
  expect snapshot(99).values()
    == [Process { pid: 7, parent: 3, words: ["sort", "-n"], descriptors }]
}

test "a process has other mounts only if its namespace is seen not to be ours" {
  namespace = each(Namespace.all)
  Kernel.namespaces[7] = namespace
  expect snapshot(99)[7].has_other_mounts == (namespace is :other)
}

fn socket_71(flags: Str) -> Sighting { kernel.sighting("socket:[71]", 0o140777, flags, inode: 71) }

fn peer_of(sighting: Sighting) -> u64? {
  Kernel.look.answer_next(:seen(sighting))
  snapshot(99)[7].descriptors[1].target.peer?.inode
}

test "a socket has the peer that the kernel tells of, even if one listing skips it" {
  expect peer_of(socket_71("02")) is none
  Kernel.connected = [Connection { socket: 70, peer: 71 }, Connection { socket: 71, peer: 72 }]
  Kernel.connections.answer_next([])
  expect peer_of(socket_71("02")) == 72
}

test "nothing else that has a socket's inode gets its peer" {
  Kernel.connected = [Connection { socket: 71, peer: 72 }]
  expect peer_of(Sighting { ..socket_71("010000000"), link: concat(["/log.sock"]) }) is none
  expect peer_of(Sighting { ..socket_71("02"), link: concat(["/log"]), mode: 0o100644 }) is none
}

test "we and the kernel's threads are left out" {
  expect snapshot(7).is_empty()
  Fs.files["/proc/7/stat"] = stat("kworker", flags: kernel_thread_flag)
  expect snapshot(99).is_empty()
}

test "a process that has just gone is left out" {
  Fs.files.swap_remove(each("/proc/7/stat", "/proc/7/cmdline"))
  expect snapshot(99).is_empty()
}

test "a read that fails because its process is ending isn't an error, but another one is" {
  Fs.read.answer_next(:failed(:other))
  FileInfo.take_cause.answer_next(unix.SystemError { number: 3 })
  expect snapshot(99).is_empty()

  Fs.read.answer_next(:failed(:other))
  FileInfo.take_cause.answer_next(unix.SystemError { number: 5 })
  expect snapshot(99) fails io.Error { reason: :other, .. }
}

test "a process that we may not examine is hidden" {
  match each(0..3) {
    0 => Kernel.answers = [:denied]
    1 => Fs.denied = ["/proc/7/fd"]
    else => Fs.denied = ["/proc/7/stat"]
  }

  expect snapshot(99)[7].state == :hidden
}

test "a zombie has exited, and is known by the kernel's name for it" {
  Fs.files["/proc/7/stat"] = stat("sort", flags: exiting_flag)
  Fs.files["/proc/7/cmdline"] = []
  expect snapshot(99)[7] == Process { pid: 7, parent: 3, words: ["sort"], state: :exited }
}

type Fate = running | exiting | gone

test "a process is seen through any thread that's running, and isn't gone while it has threads" {
  fates = [each(Fate.running, Fate.exiting), each(Fate.all), each(Fate.all)]
  for at, fate in fates {
    thread = 7 + at
    Fs.files["/proc/7/task/{thread}"] = []
    if fate is :gone { continue }
    Fs.files["/proc/{thread}/stat"] =
      stat("sort", if fate is :exiting { exiting_flag } else { 0 }, 3)
    Fs.files["/proc/{thread}/cmdline"] = []
    Fs.files["/proc/{thread}/fd/1"] = []
    if fate is :running { Kernel.namespaces[i32(thread)] = :other }
  }

  seen = snapshot(99)[7]
  expect seen.state == :visible
  expect seen.has_other_mounts == fates.has(:running)

  // If no thread could be caught running, no standard stream is known to be closed.
  expect seen.descriptors.size == if fates.has(:running) { 1 } else { 3 }
}

test "a name can't forge the fields after it" {
  expect parse_status(stat("a) Z 9 (\n"))
    == Status { name: "a) Z 9 (\n", parent: 3, flags: 0, thread_count: 1 }
  expect parse_status("7 (sort) S 3") is none
}

test "empty arguments are kept" {
  expect split_arguments([97, 0, 0, 98, 0, 0]) == ["a", "", "b", ""]
  expect split_arguments("nginx: worker") == ["nginx: worker"]
}

test "padding never becomes arguments, and any other command keeps all its words" (
  given: List<Text>,
  padding: u8,
) {
  typed = ["cleanup"] + given.map(word => word.replace("\0", ""))
  words = typed + List.filled(each(0, 1, 2, Int(padding)), "")
  Fs.files["/proc/7/cmdline"] = concat([words.join("\0"), [0]])
  is_title = words.size >= 3 and words.join("") == "cleanup"
  expect snapshot(99)[7].words
    == if is_title { ["cleanup"] } else { words.map(word => system.decode_file_name(word)) }
}
