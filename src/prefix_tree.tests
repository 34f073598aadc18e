// Labels each pattern with its position.
fn tree_of(patterns: [Str]) -> Tree<Int> {
  compile(List.filled_by(patterns.size, i => i), i => patterns[i])
}

fn first_match(patterns: [Str], bytes: [u8]) -> (Size, Progress<Int>) {
  var walk = Walk.new()
  walk.advance(tree_of(patterns), bytes)
}

test "patterns that share a prefix are told apart" {
  patterns = ["AB;", "AC;", "A#;", "A#,#;"]
  expect first_match(patterns, "AB;AC;") == (3, :matched(0, [0, 0]))
  expect first_match(patterns, "AC;") == (3, :matched(1, [0, 0]))
  expect first_match(patterns, "A007;") == (5, :matched(2, [7, 0]))
  expect first_match(patterns, "A12,-34;") == (8, :matched(3, [12, -34]))
  expect first_match(patterns, "A12,") == (4, :incomplete)
  expect first_match(patterns, "AD;") == (2, :mismatched)
}

test "a shared prefix is stored once" {
  expect tree_of(["ABC#;", "ABC#!"]).newest == tree_of(["ABC#;"]).newest + 1
}

test "a number has one sign at most, a digit at least, and 32 bits" {
  bad = each(";", "-;", "--1;", "1-;", "+1;", "4294967296;", "-99999999999999999999;")
  expect first_match(["#;"], bad).1 == :mismatched
  expect first_match(["#;"], "-4294967295;").1 == :matched(0, [-4_294_967_295, 0])
}

test "numbers are read across a split at any byte" (first: i32, second: u32) {
  tree = tree_of(["#,#;"])
  line = "{first},{second};"
  var walk = Walk.new()
  for cut in 0..line.size {
    expect walk.advance(tree, line.bytes[..cut]) == (cut, :incomplete)
    expect walk.advance(tree, line.bytes[cut..]).1 == :matched(0, [Int(first), Int(second)])
  }
}

test "a mismatch leaves no digits or sign behind" {
  tree = tree_of(["#;"])
  var walk = Walk.new()
  expect walk.advance(tree, "-12x") == (4, :mismatched)
  expect walk.advance(tree, "3;") == (2, :matched(0, [3, 0]))
}

test "two patterns that could be confused are refused in either order" {
  (a, b) = each(("A;", "A;"), ("A;", "A;B"), ("A#;", "A0!"), ("A#;", "A7!"), ("A#;", "A-!"))
  expect tree_of([a, b]) fails :ambiguous
  expect tree_of([b, a]) fails :ambiguous
}

test "a pattern that can't be walked is refused" {
  expect tree_of([each("", "A#")]) fails :open_ended
  expect tree_of([each("##;", "#1;")]) fails :ambiguous
  expect tree_of(["#,#,#;"]) fails :too_many_numbers
  expect tree_of(["A".repeat(126)]) succeeds
  expect tree_of(["A".repeat(127)]) fails :too_many_nodes
}
