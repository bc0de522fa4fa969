import ./samples { process }

expect quote("a.csv") == "a.csv"
expect quote("") == "''"
expect quote("données 2024") == "'données 2024'"
expect quote("it's\n\u{1b}[2J") == `$'it\'s\n\033[2J'`
expect quote(system.decode_file_name([0xff, '7'])) == `$'\3777'`

test "any bytes come out safe to print" (bytes: List<u8>) {
  expect not quote(system.decode_file_name(bytes)).char_list().any(c => c.is_unsafe_to_print())
}

test "a shell reads a quoted word back" (text: Text) {
  word = system.decode_file_name(text.replace("\0", "").bytes)
  if system.raw_name_bytes(word).utf8() is some(original) {
    expect shlex.split(quote(word)) == [original]
  }
}

test "a program's name isn't mistaken for a keyword or an assignment" {
  expect command(process(1, "time sort if --key=2", [])) == "'time' sort if --key=2"
  expect command(process(1, "a=b", [])) == "'a=b'"
  expect command(process(1, "", [])) == "?"
}
