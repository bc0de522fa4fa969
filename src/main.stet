import cli
import io
import unix
import ./follow
import ./processes
import ./report

type Pid = Int where it > 0, "must be a process ID"
type Pids = List<Pid> where it.size > 0, "name at least one process"

type StreamName = Text
  where follow.parse_stream(it) is not none, "expected stdin, stdout, stderr or a number"

// Shows where every stream of a running job comes from and ends up. Name any of its processes.
data Options {
  pids: Pids,
  // say where stdin, stdout, stderr or a numbered descriptor can end up, for these processes and
  // their descendants
  follow: StreamName?,
  across: Bool,  // with --follow, go on across one local socket or terminal, to those who read it
} where follow is not none or not across, "--across needs --follow"

Options is cli.Cli { pids as "PID", follow as "-f --follow STREAM" }

fn main() -> u8 {
  options = cli.read<Options>("redraw") catch e { return cli.report(e) }
  seen = processes.snapshot(unix.Process.pid()) catch e { return io.report(1, "redraw: {e}") }
  if options.pids.first_where(pid => not seen.has(pid)) is some(pid) {
    return io.report(1, "redraw: there's no process {pid}")
  }

  named = options.pids.map(pid => Int(pid))
  result = if options.follow is some(name) {
    number = follow.parse_stream(name) else panic("a StreamName names a stream")
    report.destinations_of(seen, named, number, options.across)
  } else {
    report.wiring_of(seen, named)
  }

  io.with_stdout(add => add(result.text)) catch e { return io.report(1, "redraw: {e}") }
  if result.is_complete { return 0 }
  io.report(1, "redraw: part of the job couldn't be examined. Try as its owner, or as root")
}
