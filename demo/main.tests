import system { FakeLog, FakeStdout }

test "the demo passes a part along the drift, and fails a closer one across it" {
  var stdout = FakeStdout.new()
  code = with Console = edit stdout, Log = FakeLog.new() { main() }
  expect code == 0
  expect stdout.out.utf8_lossy().trim() == """
    center: (20.004, 9.997)
    radius: 0.438 mm along (-0.885, -0.465)
    radius: 0.049 mm along (-0.465, 0.885)
    area: 0.0668 mm², within 0.1% of the smallest
    shaped by parts: [0, 1, 4, 7, 8]
    x: from 19.616 to 20.393
    (20.300, 10.150) passes
    (19.950, 10.150) fails, and is nearest to (20.002, 10.050)
    mirrored center: (39.996, 9.997)
    """
}
