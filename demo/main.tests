import system { FakeLog, FakeStdout }

test "the settling pier is noticed on the day, and snow is flagged" {
  with Console = FakeStdout.new(), Log = FakeLog.new() {
    expect main() == 0
    lines = Console.out.utf8_lossy().lines().map(line => copy line)
    expect lines.has("  per degree: -0.0300 mm") and lines.has("  per tonne: 0.0004 mm")
    expect lines.has("  per cm of snow: undetermined")
    expect lines.filter(line => line.contains("unexplained")) == ["Day 250: 0.08 mm is unexplained"]
  }
}

test "the glitch is survived, and the settlement still shows at the year's end" {
  with Console = FakeStdout.new(), Log = FakeLog.new() {
    expect main() == 0
    lines = Console.out.utf8_lossy().lines().map(line => copy line)
    expect lines.filter(line => line.contains("glitch"))
      == ["Day 100: a glitch of 9997 mm is set aside"]
    expect lines.any(line => line.starts_with("Day 364: ") and line.ends_with("noise 0.010 mm"))
    expect lines.has("Day 364: the crack is still 0.08 mm wider than predicted")
  }
}

test "the limit comes from the first week's noise" {
  with Console = FakeStdout.new(), Log = FakeLog.new() {
    expect main() == 0
    expect Console.out.utf8_lossy().lines()[0] == "Day 7: the limit is 0.041 mm"
  }
}
