fn halls() -> Plan { Plan.parse("aaaa#bbb\naaaa#bbb") }

fn summary_with(last_count: Int) -> Summary {
  ordinary = [(0, 9000), (4, 3), (8, 70_000), (10, 1), (13, last_count)]
  Summary {
    dense: [Entry { rank: 1, count: 8 }, Entry { rank: 11, count: 9 }],
    ordinary: ordinary.map(((rank, count)) => Entry { rank: u32(rank), count }),
    max_shift: 2,
  }
}

fn sent(summary: Summary, serial: u8, message_bytes: Size) -> List<List<u8>> {
  :fits(packing) = summary.fit(halls(), message_bytes, 99) else panic("it should fit")
  summary.write(halls(), serial, packing)
}

fn three_messages(serial: u8 = 4, last_count: Int = 5) -> List<List<u8>> {
  messages = sent(summary_with(last_count), serial, 16)
  expect messages.size == 3
  messages
}

test "a picture has each dot's place, zone and count" {
  picture = decode(halls(), sent(summary_with(5), 4, each(16, 100)))
  expect (picture.serial, picture.max_shift) == (4, 2)
  expect picture.dots.map(dot => (dot.x, dot.y, dot.count, dot.is_dense)) == [
    (1, 0, 8, true),
    (5, 1, 9, true),
    (0, 0, 9000, false),
    (5, 0, 3, false),
    (1, 1, 70_000, false),
    (3, 1, 1, false),
    (7, 1, 5, false),
  ]

  expect (picture.total_in('a'), picture.total_in('b'), picture.total_in('c')) == (79_009, 17, 0)
}

type Index = Int where 0 <= it < 3

test "messages may come in any order or twice, but each has to come" (order: List<Index>) {
  messages = three_messages()
  arrived = order.map(i => messages[i])
  if [0, 1, 2].first_where(i => not order.has(i)) is some(lost) {
    expect decode(halls(), arrived) fails DecodeError.missing(lost)
  } else {
    expect decode(halls(), arrived) == decode(halls(), messages)
  }
}

test "one message shows its dense cells without the others" {
  part = decode_part(halls(), three_messages()[0])
  expect (part.serial, part.index, part.message_count, part.max_shift) == (4, 0, 3, 2)
  expect part.dots == [
    Dot { x: 1, y: 0, zone: 'a', count: 8, is_dense: true },
    Dot { x: 5, y: 1, zone: 'b', count: 9, is_dense: true },
  ]
}

test "a damaged message is named" {
  var messages = three_messages()
  messages[1][3] ^= 1
  expect decode(halls(), messages) fails :unreadable(1)
  expect decode_part(halls(), messages[1]) fails :unreadable(0)
}

test "messages of two pictures are refused, even if they have one serial number" {
  ours = three_messages()
  theirs = each(three_messages(serial: 5), three_messages(last_count: 6))
  expect decode(halls(), [ours[0], ours[1], theirs[2]]) fails :mixed_pictures
  expect decode(halls(), ours + theirs) fails :mixed_pictures
}

test "two whole pictures of one message each are refused" {
  both = sent(summary_with(5), 4, 100) + sent(summary_with(6), 4, 100)
  expect decode(halls(), both) fails :mixed_pictures
}

test "a mix is refused even if its headers agree" {
  ours = three_messages()
  header = message.read(halls(), ours[2]).header
  other = message.Section.of([Entry { rank: 13, count: 6 }])
  forged = message.write(halls(), header, message.Section.of([]), other, message.Section.of([]))
  expect decode(halls(), [ours[0], ours[1], forged]) fails :mixed_pictures
}

test "forged counts can't overflow a total" {
  huge = List.filled_by(3, i => Entry { rank: u32(i), count: (1 << 62) - 1 })
  messages = sent(Summary { dense: [], ordinary: huge, max_shift: 0 }, 0, 100)
  expect decode(halls(), messages) fails :unreadable(0)
}

// Returns the messages of a picture in which zone b has a bound of its own.
fn with_bound(steps: Int) -> List<List<u8>> {
  sent(Summary { ..summary_with(5), bounds: [Entry { rank: 4, count: steps + 1 }] }, 4, 16)
}

test "a zone has its own bound if one was sent, and otherwise the overall one" {
  steps = each(0, 1)
  seen = decode_with_bounds(halls(), with_bound(steps).reversed())
  expect seen.picture == decode(halls(), three_messages())
  expect (seen.max_shift_in('a'), seen.max_shift_in('b'), seen.max_shift_in('z')) == (2, steps, 2)
  expect decode_with_bounds(halls(), three_messages()).max_shift_in('b') == 2
}

test "a bound that's lost, damaged or from another picture is refused" {
  (ours, theirs) = (with_bound(0), with_bound(1))
  at = ours.find_where(bytes => not message.read(halls(), bytes).bounds.is_empty()) else never
  others = ours.filter(bytes => bytes != ours[at])
  expect decode_with_bounds(halls(), others) fails DecodeError.missing(at)
  expect decode_with_bounds(halls(), others + [theirs[at]]) fails :mixed_pictures

  var damaged = copy ours
  damaged[at][ours[at].size - 4] ^= 0x80
  expect decode_with_bounds(halls(), damaged) fails DecodeError.unreadable(at)
}

test "two pictures of one message each are refused, even if only a bound differs" {
  bounded = Summary { ..summary_with(5), bounds: [Entry { rank: 4, count: 1 }] }
  both = sent(summary_with(5), 4, 100) + sent(bounded, 4, 100)
  expect decode_with_bounds(halls(), both) fails :mixed_pictures
}
