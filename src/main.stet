import cli
import io
import unix
import ./processes
import ./report

type Pid = Int where it > 0, "must be a process ID"
type Pids = List<Pid> where it.size > 0, "name at least one process"

// Shows where every stream of a running job comes from and ends up. Name any of its processes.
data Options { pids: Pids }

Options is cli.Cli { pids as "PID" }

fn main() -> u8 {
  options = cli.read<Options>("redraw") catch e { return cli.report(e) }
  seen = processes.snapshot(unix.Process.pid()) catch e { return io.report(1, "redraw: {e}") }
  if options.pids.first_where(pid => not seen.has(pid)) is some(pid) {
    return io.report(1, "redraw: there's no process {pid}")
  }

  result = report.wiring_of(seen, options.pids.map(pid => Int(pid)))
  io.with_stdout(add => add(result.text)) catch e { return io.report(1, "redraw: {e}") }
  if result.is_complete { return 0 }
  io.report(1, "redraw: part of the job couldn't be examined. Try as its owner, or as root")
}
