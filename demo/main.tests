import system { FakeEnv, FakeLog, FakeStdout }

fn run_demo(take arguments: List<Text>) -> (u8, Text) {
  var stdout = FakeStdout.new()
  code = with Console = edit stdout, Log = FakeLog.new(), Env = FakeEnv { arguments } { main() }
  (code, stdout.out.utf8_lossy())
}

test "the demo's program prints the same digits with far fewer calls" {
  (code, printed) = run_demo([])
  expect code == 0
  expect printed.lines().last_items(2) == [
    "before: 437 bytes, 6446 calls, 27474 instructions run, output [1, 2, 4, 5]",
    "after:  501 bytes, 5 calls, 21033 instructions run, output [1, 2, 4, 5]",
  ]
}

test "the allowance can be given, and has to be a count of bytes" {
  expect run_demo(["0"]).1.contains("after:  437 bytes")
  expect run_demo([each("-1", "lots")]) == (2, "")
}
