import system { FakeLog, FakeStdout }

test "the perfect tiny samples come last" {
  var stdout = FakeStdout.new()
  code = with Console = edit stdout, Log = FakeLog.new() { main() }
  expect code == 0
  expect stdout.out.utf8_lossy() == """
    item      votes   average     score  at least
    Aria        300      4.88      4.87      4.82
    Echo         17      4.41      4.37      3.76
    Cosy         60      4.02      4.03      3.74
    Duet         44      3.23      3.30      2.71   divided
    Brio          1      5.00      4.36      1.16

    item      votes   average     score  at least
    north      1000      0.97      0.97      0.96
    west        200      0.85      0.85      0.80
    south         3      1.00      0.94      0.37

    """
}
