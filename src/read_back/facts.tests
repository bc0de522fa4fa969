// The terms in which the printed text and the slow models are compared.
import ../wiring { Access, Kind, State }

// What's said of a descriptor. A pipe is known by who has it open, as a command line names none.
pub data Fact {
  pid: Int,
  number: Int,
  access: Access? = none,  // none if it's closed
  kind: Kind? = none,
  path: Text = "",
  is_deleted: Bool = false,
  ends: List<(Int, Int)> = [],
  is_open_ended: Bool = false,
  far_end: Text = "",  // its holders, if any are named
}

pub fn Fact.reads(self) -> Bool { @access is some(:read_only | :read_write | :read_append) }

pub fn Fact.writes(self) -> Bool {
  @access is some(:write_only | :append | :read_write | :read_append)
}

pub fn Fact.is_pipe_end(self) -> Bool {
  @kind is some(:pipe | :named_pipe) and (@reads() or @writes())
}

// Whether bytes can come into its process through it.
pub fn Fact.takes_in(self) -> Bool {
  if @number is 1 | 2 { @access == :read_only } else { @reads() }
}

pub fn Fact.is_way_out(self) -> Bool {
  (@writes() or @access == :unknown)
    and (@number <= 2 or @kind != :kernel_object)
    and (not @is_pipe_end() or @is_open_ended)
}

// A place and how it's opened, whoever holds it.
pub fn Fact.place(self) -> Fact { Fact { ..self, pid: 0, number: 0, ends: [] } }

// Gives each fact the others that have the same link, which is anything that tells pipes apart.
pub fn joined<Link: Equal + Copy>(facts: [(Fact, Link?)]) -> List<Fact> {
  facts.map(((fact, link)) => {
    ends = facts.filter(other => link is not none and other.1 == link)
    Fact { ..fact, ends: ends.map(end => (end.0.pid, end.0.number)).sorted() }
  })
}

pub fn ends_of(fact: Fact, facts: [Fact]) -> List<Fact> {
  facts.filter(other => fact.ends.has((other.pid, other.number)))
}

// What's said of a process as a whole.
pub data Heading { pid: Int, state: State = :visible, is_outside: Bool = false }
