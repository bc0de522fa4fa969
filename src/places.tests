type Small = Int where 0 <= it <= 1

test "of two different entries' keys, just one comes before the other" (
  outputs: [(Small, Small, Descriptor); 2],
  is_one_target: Bool,
) {
  var (first, second) = (outputs[0], outputs[1])
  if is_one_target { second.2.target.identity = first.2.target.identity }
  a = entry_key(first.0, first.1, first.2)
  b = entry_key(second.0, second.1, second.2)
  expect [a == b, comes_before(a, b), comes_before(b, a)].count(holds => holds) == 1
}
