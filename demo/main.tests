import system { FakeStdout }

test "the demo finds the tie that breaks a merge, and approves the mended one" {
  var stdout = FakeStdout.new()
  with Console = edit stdout { main() }
  text = stdout.out.utf8_lossy()
  expect text.contains("Reordering changed an answer: with a = green@2, b = blue@2")
  expect text.contains("Safe shortcuts: [split_work, any_order, skip_adjacent_repeats, ignore_dup")
  expect text.contains("Together they form a commutative ring (+, ×)")
}
