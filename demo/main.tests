import system { FakeLog, FakeStdout }

test "the settling pier is noticed on the day, and snow is flagged" {
  with Console = FakeStdout.new(), Log = FakeLog.new() {
    expect main() == 0
    lines = Console.out.utf8_lossy().lines().map(line => copy line)
    expect lines.has("  per degree: -0.0300 mm") and lines.has("  per tonne: 0.0004 mm")
    expect lines.has("  per cm of snow: undetermined")
    expect lines.filter(line => line.contains("unexplained")) == ["Day 250: 0.08 mm is unexplained"]
  }
}
