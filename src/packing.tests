fn corridor() -> Plan { Plan.parse("a".repeat(300)) }

// Each cell of the corridor has a dense count, an ordinary one, a bound, or nothing.
type Cell = empty | dense(u16) | ordinary(u32) | bound(u16)
type Cells = List<Cell> where it.size <= 300

fn summary_of(cells: [Cell]) -> Summary {
  var summary = Summary { dense: [], ordinary: [], max_shift: 40 }
  for i, cell in cells {
    match cell {
      :empty => {}
      :dense(count) => summary.dense.push(Entry { rank: u32(i), count: Int(count) + 1 })
      :ordinary(count) => summary.ordinary.push(Entry { rank: u32(i), count: Int(count) + 1 })
      :bound(steps) => summary.bounds.push(Entry { rank: u32(i), count: Int(steps) + 1 })
    }
  }

  summary
}

fn expect_exact_packing(summary: Summary, message_bytes: Size) {
  plan = corridor()
  :fits(packing) = summary.fit(plan, message_bytes, 1000) else panic("it should fit")
  messages = summary.write(plan, 1, packing)
  expect messages.all(bytes => bytes.size <= message_bytes)

  received = messages.map(bytes => message.read(plan, bytes))
  expect received.flat_map(part => part.dense) == summary.dense
  expect received.flat_map(part => part.ordinary) == summary.ordinary
  expect received.flat_map(part => part.bounds) == summary.bounds

  expect summary.fit(plan, message_bytes, packing.cuts.size) == :fits(packing)
  if packing.cuts.size > 1 {
    expect summary.fit(plan, message_bytes, packing.cuts.size - 1) is :overflows(_)
  }
}

test "every dot is sent once, in messages that fit" (cells: Cells, slack: u8) {
  expect_exact_packing(summary_of(cells), 28 + slack % 32)
}

test "a dot that's cheaper than the first bound doesn't upset the number of messages" {
  cells: List<Cell> = [
    :dense(0),
    :bound(16),
    :bound(0),
    :dense(16),
    :bound(0),
    :dense(16),
    :bound(16),
    :bound(0),
    :empty,
    :bound(16),
    :bound(0),
    :bound(16),
    :bound(0),
    :bound(16),
    :dense(0),
    :bound(16),
    :bound(16),
    :dense(16),
    :dense(0),
    :dense(16),
    :bound(8),
    :bound(0),
    :dense(256),
    :dense(0),
    :dense(16),
    :dense(16),
    :bound(8),
    :bound(8),
    :bound(16),
    :bound(0),
    :ordinary(0),
    :dense(0),
    :dense(0),
  ]

  expect_exact_packing(summary_of(cells), 30)
}

test "the header has space to number any count of messages" {
  for size in 0..120 {
    expect_exact_packing(summary_of(List.filled_by(size, i => Cell.dense(u16(i * 37 % 500)))), 16)
  }
}

test "a message that can't hold a dot, or even a header, is too short however many there are" {
  expect summary_of([:ordinary(5)]).fit(corridor(), 8, 1 << 60) == :overflows(0)
  expect summary_of([]).fit(corridor(), 5, 1 << 60) == :overflows(0)
  expect summary_of([]).fit(corridor(), 6, 1) is :fits(packing) and packing.cuts == [Cut {}]
}

test "the estimate of how many dots fit isn't misled by costly dots that come first" {
  // Ten lone dots of 11 bits come before a hundred of 2 bits.
  cells = List.filled_by(300, i => if i % 20 == 0 or i >= 200 { Cell.ordinary(0) } else { :empty })
  :overflows(dots) = summary_of(cells).fit(corridor(), 16, 1) else panic("it shouldn't fit")
  expect 15 <= dots <= 25
}
