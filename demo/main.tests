import system { FakeLog, FakeStdout }

test "the block follows the fault as it spreads and shrinks, and then ramps" {
  var stdout = FakeStdout.new()
  _ = with Console = edit stdout, Log = FakeLog.new() { main() }
  expect stdout.out.utf8_lossy() == """
      0s -- all is well
     24s -- v2 starts to fail in eu
     29s blocked region=eu, version=v2 (170 of 339 failed)
     48s 634 requests were refused
     48s -- all of eu fails
     53s widened region=eu, version=v2 to region=eu (173 of 342 failed)
     72s 1436 requests were refused
     72s -- v1 works again in eu
     81s narrowed region=eu to region=eu, version=v2
     96s 1082 requests were refused
     96s -- v2 is fixed
    100s ramping region=eu, version=v2 at 10%
    105s ramping region=eu, version=v2 at 25%
    111s ramping region=eu, version=v2 at 50%
    116s lifted region=eu, version=v2, which has recovered
    120s 540 requests were refused

    """
}
