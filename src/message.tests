import ./picture

fn hall() -> Plan { Plan.parse("aaaa#aaa\naaaaaaaa") }

const only_header = Header { serial: 7, index: 0, last_index: 0, tag: 0, max_shift: 3 }

fn sample(bounds: [Entry] = []) -> List<u8> {
  ordinary = [Entry { rank: 2, count: 20 }, Entry { rank: 9, count: 23 }]
  write(
    hall(),
    only_header,
    Section.of([Entry { rank: 5, count: 9 }]),
    Section.of(ordinary),
    Section.of(bounds),
  )
}

fn sealed(body: [u8]) -> List<u8> { concat([body, checksum(hall(), body)]) }

// Packs a text of 0s and 1s, whose spaces mean nothing.
fn packed(digits: Str) -> List<u8> {
  var writer = Writer.new()
  for digit in digits.replace(" ", "").bytes { writer.put(digit - '0', 1) }
  writer.finish()
}

test "the format, worked by hand" {
  header = "00000111 1 10011"
  dense = "01 00000 00000 11001 0101 1"
  ordinary = "0010 00010 00000 010100 0010 1 0110 0011"
  expect sample() == sealed(packed(header + dense + ordinary))

  bounds = "01 00000 00000 10011 0000 1"
  expect sample([Entry { rank: 0, count: 3 }]) == sealed(packed(header + dense + ordinary + bounds))
}

test "the checksum is OpenPGP's CRC-24, apart from its first value" {
  expect crc24.update_raw(0xb7_04ce, "123456789") == 0x21_cf02
}

// Makes a valid section's entries for the hall, from any numbers.
fn entries_from(counts: [Number]) -> List<Entry> {
  List.filled_by(15, i => Entry { rank: u32(i), count: counts[i] }).filter(entry => entry.count > 0)
}

test "a message reads back" (
  any_header: Header,
  a: [Number; 15],
  b: [Number; 15],
  c: [Number; 15],
  has_bounds: Bool,
) {
  header = Header {
    ..any_header,
    index: min(any_header.index, any_header.last_index),
    tag: if any_header.last_index == 0 { 0 } else { any_header.tag },
  }

  (dense, ordinary) = (entries_from(a), entries_from(b))
  bounds = entries_from(c).filter(_ => has_bounds)
  bytes = write(hall(), header, Section.of(dense), Section.of(ordinary), Section.of(bounds))
  expect read(hall(), bytes) == Message { header, dense, ordinary, bounds }
}

test "a message with a flipped bit, or of the wrong length, is refused" {
  bytes = each(sample(), sample([Entry { rank: 0, count: 3 }]))
  for bit in 0..8 * bytes.size {
    var damaged = copy bytes
    damaged[bit / 8] ^= u8(1) << (bit % 8)
    expect read(hall(), damaged) fails Unreadable {}
  }

  for size in 0..bytes.size { expect read(hall(), bytes[..size]) fails Unreadable {} }
  expect read(hall(), bytes + [0]) fails Unreadable {}
}

test "a long run of zeros is soon refused" {
  start = each(List<u8>(), sample(), sample()[..3].map(byte => byte))
  expect read(hall(), start + List.filled(1_000_000, u8(0))) fails Unreadable {}
}

test "a message for another plan is refused" {
  expect read(Plan.parse("aaa#aaaa\naaaaaaaa"), sample()) fails Unreadable {}
}

test "nonsense is refused even with the right checksum" {
  expect read(hall(), sealed(packed("00000000 1 10000 1 01 00000 00000 10001 1110 1"))) succeeds
  for digits in [
    "00000000 1 10000 1 01 00000 00000 10001 1111 1",      // The rank is past the last floor cell.
    "00000000 1 10000 1 01 00000 00000 10000 1110 1",      // The count is 0.
    "00000000 1 10000 1 01 00000 00000 10001 1110 1 1",    // The filler isn't zeros.
    "00000000 1 10000 1 0011 00000 00000 10001 0000 1",    // There are fewer dots than it says.
    "00000000 0010 11 0000000000000000 10000 1 1",         // It's message 3, and the last is 2.
    "00000000 1 10000 1 1 01 00000 00000 10001 1111 1",    // A bound is past the last floor cell.
    "00000000 1 10000 1 1 01 00000 00000 10000 0000 1",    // A bound is -1.
    "00000000 1 10000 1 1 01 00000 00000 10001 0000 1 1",  // Something follows the bounds.
    "00000000 1 10000 1 1 00000000",                       // There's a whole byte of filler.
  ] {
    expect read(hall(), sealed(packed(digits))) fails Unreadable {}
  }
}

test "the sizes add up to what's written" (header: Header, counts: [Number; 15], space: u8) {
  entries = entries_from(counts)
  section = Section.of(entries)
  var spare = Int(space)
  dense_end = section.fill(hall(), 0, edit spare)
  end = section.fill(hall(), dense_end, edit spare)

  // The first share is sent as dense cells, and then as bounds.
  (first, second, nothing) =
    (section.part(0, dense_end), section.part(dense_end, end), Section.of([]))
  as_bounds = each(false, true) and dense_end > 0
  bytes = if as_bounds {
    write(hall(), header, nothing, second, first)
  } else {
    write(hall(), header, first, second, nothing)
  }

  size = empty_size(header.last_index, header.max_shift, as_bounds) + space - spare
  expect spare >= 0 and bytes.size == size.ceil_div(8)
}

test "in flat coding, no dot that has a message to itself is longer than the longest was" (
  counts: [u32; 15],
) {
  entries = entries_from(counts.map(count => Number(count)))
  (usual, flat) = (Section.of(entries), Section.flat(entries))
  expect longest_alone(flat) <= longest_alone(usual)
  expect longest_alone(flat) == 0
    or empty_size(0, 0) + longest_alone(flat) >= smallest_size(hall(), 0)

  nothing = Section.of([])
  expect read(hall(), write(hall(), only_header, nothing, flat, nothing)).ordinary == entries
}

test "a dot that has a message to itself is no longer than its crowd's largest size" (
  counts: [u32; 15],
) {
  entries = entries_from(counts.map(count => Number(count)))
  header = empty_size(29, 14, has_bounds: true)
  people = entries.sum(entry => entry.count)
  expect header + longest_alone(Section.of(entries)) <= largest_size(hall(), people)
}

test "flat coding keeps the usual base where that's shorter" {
  bases = [17, 5000].map(count => Section.flat([Entry { rank: 0, count }]).coding.base)
  expect bases == [17, 15]
}

// Returns the most bits that any one entry adds to an empty message.
fn longest_alone(section: Section) -> Int {
  sizes = List.filled_by(section.entries.size, i => {
    var spare = 1000
    _ = section.part(i, i + 1).fill(hall(), 0, edit spare)
    1000 - spare
  })

  sizes.max() else 0
}

test "34 bytes hold any dot, for up to 2^20 floor cells and fewer than 2^24 people" {
  // Each field is as large as those numbers allow, and has its worst order.
  (most_cells, most_people) = (1 << 20, (1 << 24) - 1)
  opening = 2 * numbers.order_bits + numbers.size_of(most_people, base_order) + 20
  dot = numbers.size_of(1, 0) - numbers.size_of(0, 0) + numbers.size_of(most_people, 0)
  expect empty_size(most_cells - 1, most_cells - 1) + opening + dot <= 8 * 34
}

test "a forged message is refused, or gives dots on the floor" (flips: List<u8>) {
  var body = each(sample(), sample([Entry { rank: 0, count: 3 }]))
  body.truncate(body.size - check_bytes)
  for flip in flips.first_items(3) { body[flip / 8 % body.size] ^= u8(1) << (flip % 8) }

  forged = picture.decode(hall(), [sealed(body)]) catch _ { return }
  expect forged.dots.all(dot => hall().zone_at(dot.x, dot.y) == 'a' and dot.count > 0)
  expect forged.total_in('a') >= forged.dots.size
}
