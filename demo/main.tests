import system { FakeLog, FakeStdout }

test "the watch's story" {
  var stdout = FakeStdout.new()
  code = with Console = edit stdout, Log = FakeLog.new() { main() }
  expect code == 0
  expect stdout.out.utf8_lossy() == """
    wall 06:59:02  steady 02  boot 02  pulse fires
    wall 06:59:04  steady 04  boot 04  pulse fires
    wall 06:59:59  steady 05  boot 05  the date is set 54 s ahead
    wall 07:00:00  steady 06  boot 06  wake_up fires
    wall 07:00:00  steady 06  boot 06  pulse fires
    wall 07:00:01  steady 07  boot 07  going to sleep for 20 s
    wall 07:00:21  steady 07  boot 27  pulse fires, and missed 9 periods
    wall 07:00:22  steady 08  boot 28  backlight fires
    wall 07:00:22  steady 08  boot 28  pulse fires
    wall 07:00:23  steady 09  boot 29  pulse is canceled, and the watch sleeps until it's needed
    wall 07:00:24  steady 09  boot 30  tea fires

    """
}
