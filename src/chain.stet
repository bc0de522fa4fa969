// Decides whether a group's wiring can be written as `a | b | c`, and with which redirections.
import ./job { Part }
import ./wiring { Access, Descriptor, Identity, Process }

// The group has to have every end of its pipes, and writers before their readers.
pub fn is_chain(group: [Part]) -> Bool {
  // Every stage was seen in full, and can be given its streams by a shell.
  claim if result {
    every part in group { not part.is_outside and is_writable(part.process) }
  }

  // No pipe is named, and each has its other end in the neighboring stage.
  claim if result {
    every at in 0..group.size { pipes_lead_next_door(group, at) }
  }

  // There's no branch, merge or loop: two ends of a pipe are never further apart than a | is.
  claim if result {
    every i in 0..group.size {
      every j in 0..group.size {
        every m, a in group[i].process.descriptors {
          every n, b in group[j].process.descriptors {
            if a.target.kind is :pipe
                and b.target.kind is :pipe
                and a.target.identity == b.target.identity
                and a.access.writes
                and b.access.reads {
              j == i + 1 and 1 <= m <= 2 and n == 0
            }
          }
        }
      }
    }
  }

  // No | is made up.
  claim if result {
    every at in 1..group.size { feeds(group[at - 1].process, group[at].process) }
  }

  var used = Set<Identity>()
  for at, part in group {
    invariant every i in 0..at {
      is_stage(group[i], pipe_into(group, i), pipe_into(group, i + 1))
    }

    invariant every i in 1..at { pipe_into(group, i) is some(pipe) and used.has(pipe) }
    invariant every i in 1..at {
      every j in 1..i { pipe_into(group, i) != pipe_into(group, j) }
    }

    input = pipe_into(group, at)
    if not is_stage(part, input, pipe_into(group, at + 1)) { return false }
    if at == 0 { continue }

    pipe = input else return false
    if used.has(pipe) { return false }
    used.add(pipe)
  }

  true
}

spec fn is_writable(process: Process) -> Bool {
  process.state is :visible and every number, descriptor in process.descriptors {
    descriptor.target.kind is not :named_pipe | :unknown
      and if 0 <= number <= 2 {
        if descriptor.target.kind is :pipe {
          descriptor.access == (if number == 0 { Access.read_only } else { Access.write_only })
        } else {
          descriptor.target.kind is not :socket | :pty_master | :kernel_object
            and not descriptor.target.is_deleted
            and descriptor.access is :read_only | :write_only | :append | :read_write
            and descriptor.opening is not :unknown
            and every other in 0..3 {
              if seen_opening(process, other) is some(opening)
                  and seen_opening(process, number) == opening {
                process.descriptors.get(other) == descriptor
              }
            }
        }
      }
  }
}

spec fn holds(process: Process, number: Int, pipe: Identity) -> Bool {
  process.descriptors.get(number) is some(end)
    and end.target.kind is :pipe
    and end.target.identity == pipe
}

spec fn feeds(writer: Process, reader: Process) -> Bool {
  reader.descriptors.get(0) is some(stdin)
    and stdin.target.kind is :pipe
    and (holds(writer, 1, stdin.target.identity) or holds(writer, 2, stdin.target.identity))
}

spec fn pipes_lead_next_door(group: [Part], at: Int) -> Bool {
  0 <= at < group.size and every number, end in group[at].process.descriptors {
    if end.target.kind is :pipe {
      if number == 0 {
        at > 0
      } else {
        1 <= number <= 2
          and at + 1 < group.size
          and holds(group[at + 1].process, 0, end.target.identity)
      }
    }
  }
}

// The pipe that a | before this position would stand for.
fn pipe_into(group: [Part], at: Int) -> Identity? {
  if not (0 < at < group.size) { return none }
  stdin = try group[at].process.descriptors.get(0)
  if stdin.target.kind is :pipe { stdin.target.identity } else { none }
}

fn is_stage(part: Part, input: Identity?, output: Identity?) -> Bool {
  process = part.process
  process.state is :visible
    and not part.is_outside
    and (output is none or is_piped(process, 1) or is_piped(process, 2))
    and process.descriptors.all((number, descriptor) => fits(number, descriptor, input, output))
    and not (is_torn(process, 0, 1) or is_torn(process, 0, 2) or is_torn(process, 1, 2))
}

// One opening is seen under two names if its file is renamed as we look. No shell can write that.
fn is_torn(process: Process, a: Int, b: Int) -> Bool {
  shares_opening(process, a, b) and process.descriptors.get(a) != process.descriptors.get(b)
}

fn shares_opening(process: Process, a: Int, b: Int) -> Bool {
  first = process.descriptors.get(a) else return false
  second = process.descriptors.get(b) else return false
  first.opening is :numbered(_)
    and first.opening == second.opening
    and first.target.identity == second.target.identity
}

fn is_piped(process: Process, number: Int) -> Bool {
  process.descriptors.get(number) is some(descriptor) and descriptor.target.kind is :pipe
}

fn fits(number: Int, descriptor: Descriptor, input: Identity?, output: Identity?) -> Bool {
  identity = descriptor.target.identity
  match descriptor.target.kind {
    :pipe if number == 0 => descriptor.access is :read_only and input == identity
    :pipe => 1 <= number <= 2 and descriptor.access is :write_only and output == identity
    :named_pipe | :unknown => false
    :socket | :pty_master | :kernel_object => not wiring.is_standard(number)
    :file | :folder | :terminal | :null | :zeros | :device =>
      not wiring.is_standard(number) or can_be_opened(descriptor)
  }
}

// Without its opening, we can't choose between `>log 2>&1` and `>log 2>log`.
fn can_be_opened(descriptor: Descriptor) -> Bool {
  operator_for(descriptor.access) is not none
    and not descriptor.target.is_deleted
    and descriptor.opening is not :unknown
}

pub table Operator | symbol: Str | default_number: Int {
  input            | "<"         | 0
  output           | ">"         | 1
  append           | ">>"        | 1
  both             | "<>"        | 0
}

table operator_for(access: Access) -> Operator? {
  :read_only                           => :input
  :write_only                          => :output
  :append                              => :append
  :read_write                          => :both
  :read_append or :neither or :unknown => none
}

// `:duplicate(2, 1)` is `2>&1`.
pub type Redirection = open(Int, Operator, Text) | close(Int) | duplicate(Int, Int)

// What to write after a stage of a chain, in order. A stream that's left out is on the pipe.
pub fn redirections(process: Process) -> List<Redirection> {
  // A shell that makes these redirections leaves each stream just as it was seen.
  claim if is_writable(process) {
    every number in 0..3 { after_shell(result, number) == as_seen(process, number) }
  }

  // Two streams that write in place get one opening from the shell just if they were seen to have
  // one, so `>log 2>&1` and `>log 2>log` are never written for each other.
  claim if is_writable(process) {
    every later in 0..3 {
      every earlier in 0..later {
        if as_seen(process, later) is :path(_, _)
            and seen_opening(process, earlier) is some(a)
            and seen_opening(process, later) is some(b) {
          (opened_by(result, earlier) == opened_by(result, later)) == (a == b)
        }
      }
    }
  }

  // Each stream is written once, unless it's the stdin or the stdout that a | stands for.
  claim every number in 0..3 {
    result.count(each => stream_of(each) == number)
      == (if number < 2 and as_seen(process, number) is :piped(_) { 0 } else { 1 })
  }

  var list = List<Redirection>()
  if not is_piped(process, 0) { list.push(redirect(process, 0)) }

  // This has to come first, while stdout is still the pipe.
  if is_piped(process, 2) { list.push(:duplicate(2, 1)) }
  if not is_piped(process, 1) { list.push(redirect(process, 1)) }
  if not is_piped(process, 2) {
    list.push(if stderr_follows_stdout(process) { :duplicate(2, 1) } else { redirect(process, 2) })
  }

  list
}

// Where a stream leads. A pipe is the one before the stage, 0, or the one after it, 1.
spec type Lead = piped(Int) | path(Text, Access) | closed | inherited

spec fn as_seen(process: Process, number: Int) -> Lead {
  descriptor = process.descriptors.get(number) else return :closed
  if descriptor.target.kind is :pipe { return :piped(min(number, 1)) }
  :path(descriptor.target.name, descriptor.access)
}

// A model of the shell, which connects the pipes and then applies redirections from left to right.
spec fn after_shell(list: [Redirection], number: Int) -> Lead {
  last = list.last() else return if number < 2 { :piped(number) } else { :inherited }
  before = list[..list.size - 1]
  if stream_of(last) != number { return after_shell(before, number) }
  match last {
    :open(_, :input, name) => :path(name, :read_only)
    :open(_, :output, name) => :path(name, :write_only)
    :open(_, :append, name) => :path(name, :append)
    :open(_, :both, name) => :path(name, :read_write)
    :close(_) => :closed
    :duplicate(_, original) => after_shell(before, original)
  }
}

// The file that a stream writes to and its opening of that, if those matter.
spec fn seen_opening(process: Process, number: Int) -> (Identity, Int)? {
  descriptor = try process.descriptors.get(number)
  :numbered(opening) = descriptor.opening else return none
  (descriptor.target.identity, opening)
}

// The index of the redirection that opened a stream's file. Each one that names a path opens it
// anew.
spec fn opened_by(list: [Redirection], number: Int) -> Int? {
  last = try list.last()
  before = list[..list.size - 1]
  if stream_of(last) != number { return opened_by(before, number) }
  match last {
    :open(_, _, _) => before.size
    :close(_) => none
    :duplicate(_, original) => opened_by(before, original)
  }
}

spec fn stream_of(redirection: Redirection) -> Int {
  match redirection {
    :open(number, _, _) | :close(number) | :duplicate(number, _) => number
  }
}

fn redirect(process: Process, number: Int) -> Redirection {
  descriptor = process.descriptors.get(number) else return :close(number)
  if number > 0 and shares_opening(process, number, 0) { return :duplicate(number, 0) }
  operator = operator_for(descriptor.access) else panic("a chain's streams all have operators")
  :open(number, operator, descriptor.target.name)
}

// This compares their openings too, since in `>log 2>log` each writes over the other.
fn stderr_follows_stdout(process: Process) -> Bool {
  stdout = process.descriptors.get(1) else return false
  shares_opening(process, 2, 1) or (stdout.access.writes and process.descriptors.get(2) == stdout)
}
