import system { FakeLog, FakeStdout }

test "the sum that the writer meant comes first" {
  var stdout = FakeStdout.new()
  code = with Console = edit stdout, Log = FakeLog.new() { main() }
  expect code == 0
  expect stdout.out.utf8_lossy() == """
    #0 costs 15: 12+13 = 25
       [sum [sum [number [number 1] 2]] + [number [number 1] 3]]
    #1 costs 18: 12+8 = 20
       [sum [sum [number [number 1] 2]] + [number 8]]
    #2 costs 19: 72+13 = 85
       [sum [sum [number [number 7] 2]] + [number [number 1] 3]]
    From 0 to 1: 1 in [0, 1], or 7 in [2]
    From 3 to 5: 13 in [0, 2], or 8 in [1]

    """
}
