import cli
import io
import ./descriptors
import ./wiring

// Shows where a running process's streams come from and end up.
data Options { pid: i32 }

Options is cli.Cli { pid as "PID" }

fn main() -> u8 {
  options = cli.read<Options>("redraw") catch e { return cli.report(e) }
  for number in 0..3 {
    found = descriptors.examine(options.pid, i32(number)) catch _ {
      return io.report(1, "redraw: permission denied")
    }

    name = wiring.stream_name(number)
    Console.print(match found {
      some(open) => "{name} {open.access.verb} {open.target.name} ({open.target.kind.noun})"
      none => "{name} is closed"
    })
  }

  0
}
