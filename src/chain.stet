// Decides whether a group's wiring can be written as `a | b | c`, and with which redirections.
import ./job { Part }
import ./wiring { Access, Descriptor, Identity, Process }

// The group has to have every end of its pipes, and writers before their readers.
pub fn is_chain(group: [Part]) -> Bool {
  var used = Set<Identity>()
  for at, part in group {
    input = pipe_into(group, at)
    if not is_stage(part, input, pipe_into(group, at + 1)) { return false }
    if at == 0 { continue }

    pipe = input else return false
    if used.has(pipe) { return false }
    used.add(pipe)
  }

  true
}

// The pipe that a | before this position would stand for.
fn pipe_into(group: [Part], at: Int) -> Identity? {
  if not (0 < at < group.size) { return none }
  stdin = try group[at].process.descriptors.get(0)
  if stdin.target.kind is :pipe { stdin.target.identity } else { none }
}

fn is_stage(part: Part, input: Identity?, output: Identity?) -> Bool {
  process = part.process
  process.state is :visible
    and not part.is_outside
    and (output is none or is_piped(process, 1) or is_piped(process, 2))
    and process.descriptors.all((number, descriptor) => fits(number, descriptor, input, output))
}

fn is_piped(process: Process, number: Int) -> Bool {
  process.descriptors.get(number) is some(descriptor) and descriptor.target.kind is :pipe
}

fn fits(number: Int, descriptor: Descriptor, input: Identity?, output: Identity?) -> Bool {
  identity = descriptor.target.identity
  match descriptor.target.kind {
    :pipe if number == 0 => descriptor.access is :read_only and input == identity
    :pipe => 1 <= number <= 2 and descriptor.access is :write_only and output == identity
    :named_pipe | :unknown => false
    :socket | :kernel_object => not wiring.is_standard(number)
    :file | :folder | :terminal | :null | :device =>
      not wiring.is_standard(number) or can_be_opened(descriptor)
  }
}

// Without a position, we can't choose between `>log 2>&1` and `>log 2>log`.
fn can_be_opened(descriptor: Descriptor) -> Bool {
  operator_for(descriptor.access) is not none
    and not descriptor.target.is_deleted
    and descriptor.position is not :unknown
}

pub table Operator | symbol: Str | default_number: Int {
  input            | "<"         | 0
  output           | ">"         | 1
  append           | ">>"        | 1
  both             | "<>"        | 0
}

table operator_for(access: Access) -> Operator? {
  :read_only                           => :input
  :write_only                          => :output
  :append                              => :append
  :read_write                          => :both
  :read_append or :neither or :unknown => none
}

pub type Redirection = open(Int, Operator, Text) | close(Int) | stderr_to_stdout

// What to write after a stage of a chain, in order. A stream that's left out is on the pipe.
pub fn redirections(process: Process) -> List<Redirection> {
  var list = List<Redirection>()
  if not is_piped(process, 0) { list.push(redirect(process, 0)) }

  // This has to come first, while stdout is still the pipe.
  if is_piped(process, 2) { list.push(:stderr_to_stdout) }
  if not is_piped(process, 1) { list.push(redirect(process, 1)) }
  if not is_piped(process, 2) {
    list.push(if stderr_follows_stdout(process) { :stderr_to_stdout } else { redirect(process, 2) })
  }

  list
}

fn redirect(process: Process, number: Int) -> Redirection {
  descriptor = process.descriptors.get(number) else return :close(number)
  operator = operator_for(descriptor.access) else panic("a chain's streams all have operators")
  :open(number, operator, descriptor.target.name)
}

// This compares their positions too, since in `>log 2>log` each writes over the other.
fn stderr_follows_stdout(process: Process) -> Bool {
  stdout = process.descriptors.get(1) else return false
  stdout.access.writes and process.descriptors.get(2) == stdout
}
