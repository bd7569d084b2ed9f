import system { FakeLog, FakeStdout }

// The stations were simulated outside this package, with a little noise, for a camera that's turned
// 90° about z and sits at (60, -25, 110).
test "the demo finds the mount that its stations were made from" {
  var stdout = FakeStdout.new()
  code = with Console = edit stdout, Log = FakeLog.new() { main() }
  expect code == 0
  expect stdout.out.utf8_lossy().lines() == [
    "rotation: x 0.0000, y -0.0003, z 0.7070, w 0.7072",
    "offset: 60.1, -25.0, 109.8 mm",
    "pair 0: off by 0.05° and 0.20 mm",
    "pair 1: off by 0.01° and 0.20 mm",
    "pair 3: off by 0.01° and 0.19 mm",
    "pair 4: off by 0.06° and 0.12 mm",
    "pair 2: set aside, as the flange turned only 1.40°",
  ]
}
