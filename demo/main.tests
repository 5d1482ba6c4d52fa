import system { FakeLog, FakeStdout }

test "each device's last day takes few seeks, and the oldest days have made way for it" {
  var stdout = FakeStdout.new()
  code = with Console = edit stdout, Log = FakeLog.new() { main() }
  expect code == 0
  expect stdout.out.utf8_lossy() == """
    router: day 14 has 1440 alarms at 548640..591840
      3 seeks, runways of 32 blocks
    switch: day 14 has 144 alarms at 54864..59184
      3 seeks, runways of 4 blocks
    sensor: day 14 has 4 alarms at 1524..1644
      1 seek, runways of 1 block
    the oldest alarm is from day 5
    day 1 is gone: the file has lost bytes from as late as time 6479

    """
}
