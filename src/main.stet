import cli
import io
import unix
import ./processes
import ./wiring

// Shows where a running process's streams come from and end up.
data Options { pid: Int }

Options is cli.Cli { pid as "PID" }

fn main() -> u8 {
  options = cli.read<Options>("redraw") catch e { return cli.report(e) }
  snapshot = processes.snapshot(unix.Process.pid()) catch e { return io.report(1, "redraw: {e}") }
  process = snapshot.get(options.pid) else return io.report(1, "redraw: no process {options.pid}")
  if process.state is not :visible {
    return io.report(1, "redraw: process {options.pid}: {process.state.name}")
  }

  for number in 0..3 {
    name = wiring.stream_name(number)
    Console.print(match process.descriptors.get(number) {
      some(open) => "{name} {open.access.verb} {open.target.name} ({open.target.kind.noun})"
      none => "{name} is closed"
    })
  }

  0
}
