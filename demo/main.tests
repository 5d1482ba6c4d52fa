import system { FakeLog, FakeStdout }

test "each device's last day takes one seek, and its runways suit its pace" {
  var stdout = FakeStdout.new()
  code = with Console = edit stdout, Log = FakeLog.new() { main() }
  expect code == 0
  expect stdout.out.utf8_lossy() == """
    router: day 7 has 1440 alarms at 250560..292320
      1 seek, runways of 256 blocks
    switch: day 7 has 144 alarms at 25056..29232
      1 seek, runways of 16 blocks
    sensor: day 7 has 4 alarms at 696..812
      1 seek, runways of 1 block
    day 1 is gone: the file has nothing before offset 167040

    """
}
