// Words for programs and commands. All text from other processes goes through `quote`.
import shlex
import system
import ./wiring { Process, Snapshot }

// A shell wouldn't take these as the name of a program.
const keywords: List<Text> = [
  "case", "coproc", "do", "done", "elif", "else", "esac", "fi", "for", "function", "if", "in",
  "select", "then", "time", "until", "while",
]

const plain = ascii_set_where(
  c => c is 'a'..='z' | 'A'..='Z' | '0'..='9' | '-' | '_' | '=' | '.' | ',' | '/' | ':'
)

// Returns one shell word, on one line, that's safe to print and stands for the same bytes.
pub fn quote(word: Str) -> Text {
  // shlex would quote an option such as --key=2.
  if word.starts_with("-") and word.trim_chars(plain).is_empty() { return word }
  if not word.char_list().any(c => c.is_unsafe_to_print()) { return shlex.quote(word) }

  var quoted = "$'"
  for c in word.chars {
    match c {
      '\n' => quoted.add(`\n`)
      '\t' => quoted.add(`\t`)
      '\'' | '\\' => quoted.add("\\{c}")
      _ if c.is_unsafe_to_print() => for byte in system.raw_name_bytes("{c}") {
        quoted.add("\\{Int(byte).to_radix(8, 3)}")
      }
      else => quoted.push_char(c)
    }
  }

  quoted + "'"
}

pub fn program(process: Process) -> Text {
  name = process.words.first() else return "?"
  if keywords.has(name) { "'{name}'" } else { quote(name) }
}

pub fn programs(snapshot: Snapshot, pids: [Int]) -> Map<Int, Text> {
  Map.of(pids, pid => (pid, program(snapshot[pid])))
}

pub fn command(process: Process) -> Text {
  var text = program(process)
  for at in 1..process.words.size { text.add(" {quote(process.words[at])}") }
  text
}
