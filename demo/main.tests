import system { FakeLog, FakeStdout }

test "the demo draws each zone with the total that was counted" {
  var stdout = FakeStdout.new()
  code = with Console = edit stdout, Log = FakeLog.new() { main() }
  expect code == 0

  site = shrine.site(1)
  drawing = stdout.out.utf8_lossy()
  expect drawing.starts_with("<svg") and drawing.contains("<circle")
  for (zone, name) in shrine.zone_names {
    var total = 0
    for cell, count in site.counts {
      if site.plan.zone_at(cell % 96, cell / 96) == zone { total += count }
    }

    expect drawing.contains("{name} {total}")
  }
}
