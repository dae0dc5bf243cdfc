import system { FakeLog, FakeStdout }

test "the sensor raises its alarm under snow, and recovers after the thaw" {
  var stdout = FakeStdout.new()
  code = with Console = edit stdout, Log = FakeLog.new() { main() }
  expect code == 0

  lines = stdout.out.utf8_lossy().lines()
  expect lines[7] == "  7    0%    2211     48/48  alarm done at 05:04, upload lacked energy"
  expect lines[12] == " 12   90%   19440     48/48  upload done at 12:59"
  expect lines[13] == "144747 harvested = 7440 stored + 109411 used + 27896 spilled"

  days = lines[1..13]
  readings = days.filter_map(line => (try line.words().get(3)).trim_suffix("/48").to_int())
  expect 12 * 48 - readings.sum() == 51

  text = days.join("\n")
  expect text.count("upload lacked energy") == 3 and text.count("alarm lacked energy") == 1
  expect not text.contains("lacked time")
}
