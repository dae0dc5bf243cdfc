import system { FakeLog, FakeStdout }

test "the sensor raises every alarm, even under snow, and recovers after the thaw" {
  var stdout = FakeStdout.new()
  code = with Console = edit stdout, Log = FakeLog.new() { main() }
  expect code == 0

  lines = stdout.out.utf8_lossy().lines()
  expect lines[7] == "  7    0%    3731     10/48  alarm done at 05:03, upload lacked energy"
  expect lines[12] == " 12   90%   19440     48/48  upload done at 12:24"
  expect lines[13] == "144747 harvested = 7440 stored + 107440 used + 29867 spilled"

  days = lines[1..13]
  readings = days.filter_map(line => (try line.words().get(3)).trim_suffix("/48").to_int())
  expect 12 * 48 - readings.sum() == 155

  text = days.join("\n")
  expect text.count("upload lacked energy") == 3
  expect text.count("alarm done") == 4 and not text.contains("alarm lacked")
  expect not text.contains("lacked time")
}

test "it misses three uploads and 155 readings, all for lack of energy" {
  var scheduler = Scheduler.new(device), misses = List<sunwise.Miss>()
  for now in 0..weather.size * day_ticks {
    (day, minute) = (now / day_ticks, now % day_ticks)
    for task in tasks_at(day, minute) { scheduler.submit(task.job_at(now)) }
    scheduler.tick(sunlight(day, minute), event => {
      if event is :missed(miss) { misses.push(miss) }
    })
  }

  expect Task.all.map(task => misses.count(miss => miss.id == Int(task))) == [155, 3, 0]
  expect misses.all(miss => miss.lacked == :energy)
}
