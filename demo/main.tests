import system { FakeLog, FakeStdout }

test "the demo prints each column's blocks" {
  var stdout = FakeStdout.new()
  code = with Console = edit stdout, Log = FakeLog.new() { main() }
  expect code == 0
  expect stdout.out.utf8_lossy() == """
    prices: 16000 bytes became 3532, identical
      1,024 floats in 1805 bytes: integers times 1e-2, 14 bits each, 0 exceptions
      976 floats in 1721 bytes: integers times 1e-2, 14 bits each, 0 exceptions
    temperatures: 8000 bytes became 1164, identical
      1,000 floats in 1158 bytes: integers times 1e-1, 9 bits each, 2 exceptions
    square roots: 8000 bytes became 6804, identical
      1,000 floats in 6798 bytes: a dictionary of 10 leading bits, 54 bits each, 4 exceptions

    """
}
