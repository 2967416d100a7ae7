import system { FakeLog, FakeStdout }

test "the demo fills in a schedule, marks an index and reports on a register" {
  var stdout = FakeStdout.new()
  code = with Console = edit stdout, Log = FakeLog.new() { main() }
  expect code == 0
  expect stdout.out.utf8_lossy() == """
    Mon  09:00  Kings Cross  buffet
    Mon  11:30  Kings Cross
    Tue  11:30  Kings Lynn   dining

    Apples, baked, 3
    —, —, with cream, 4
    —, stewed, 7

    Ann Smith||Leeds
    Mary Smith|do.|Leeds
    John Smith|do.|York
    2:8: 'do.' has nothing above it (needed by 3:8)

    """
}
