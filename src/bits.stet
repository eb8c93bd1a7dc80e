// Writes and reads bits, highest first. It stands in for cursor/bits, whose writer has no claims
// about what it writes.
//
// The filler is the 0 to 7 zero bits that complete the last byte.

pub const max_width = 62

pub type Number = Int where 0 <= it < 1 << max_width
pub type Width = Int where 0 <= it <= max_width

// The bits ran out, or described a number that's too large.
pub data Unreadable {}

pub spec fn bits_of(bytes: [u8]) -> [Bool] {
  claim result.size == 8 * bytes.size

  range_list(0, 8 * bytes.size).map(at => bit_of(bytes[at / 8], at % 8))
}

spec fn bit_of(byte: u8, at: Int) -> Bool { 0 <= at < 8 and byte & (0x80 >> at) != 0 }

pub spec fn zeros(count: Int) -> [Bool] {
  claim result.size == max(count, 0) and every bit in result { not bit }

  range_list(0, count).map(_ => false)
}

// A number's lowest bits.
pub spec fn field(number: Int, width: Int) -> [Bool] {
  decreases max(width, 0)
  claim result.size == max(width, 0)

  if width <= 0 {
    []
  } else {
    field(number.floor_div(2), width - 1) + [number.floor_mod(2) == 1]
  }
}

spec fn value_of(bits: [Bool]) -> Int {
  claim 0 <= result < 1 << bits.size

  last = bits.last() else return 0
  2 * value_of(bits[..bits.size - 1]) + Int(last)
}

proof fn field_has_value(number: Int, width: Int) {
  require number >= 0, width >= 0
  claim value_of(field(number, width)) == number % (1 << width)
}

pub type Writer {
  bytes: List<u8> = [],

  // How many of the last byte's bits are still free.
  free: Int = 0,
  pub readonly written: ProofOnly<List<Bool>> = proof_only([]),
}
  claim 0 <= @free < 8 and bits_of(@bytes) == @written + zeros(@free)

pub fn Writer.new() -> Writer {
  claim result.written == []

  Writer {}
}

pub inline fn Writer.put_bit(edit self, bit: Bool) {
  claim @written == old @written + [bit]

  if @free == 0 {
    @bytes.push(0)
    @free = 8
  }

  prove bits_of(@bytes) == @written + zeros(@free)
  spec before = @bytes
  last = @bytes.size - 1
  @bytes[last] = with_bit(@bytes[last], 8 - @free, bit)
  prove every at in 0..8 * @bytes.size {
    bits_of(@bytes)[at] == (bits_of(before)[at] or (bit and at == @written.size))
  }

  @free -= 1
  @written = proof_only(@written + [bit])
}

inline fn with_bit(byte: u8, at: Int, bit: Bool) -> u8 {
  require 0 <= at < 8
  claim every i in 0..8 { bit_of(result, i) == (bit_of(byte, i) or (bit and i == at)) }

  byte | (u8(Int(bit)) << (7 - at))
}

// Writes the number's lowest bits.
pub fn Writer.put(edit self, number: Number, width: Width) {
  claim @written == old @written + field(number, width)

  for at in reverse 0..width {
    invariant @written == old @written + field(number >> at, width - at)

    @put_bit((number >> at) & 1 == 1)
  }
}

// Writes this many zeros, and then a one.
pub fn Writer.put_unary(edit self, count: Size) {
  claim @written == old @written + zeros(count) + [true]

  for done in 0..count {
    invariant @written == old @written + zeros(done)

    @put_bit(false)
  }

  @put_bit(true)
}

// Returns all that was written, and then the filler.
pub fn Writer.finish(take self) -> List<u8> {
  claim holds_with_filler(result, @written)

  take @bytes
}

pub spec fn holds_with_filler(bytes: [u8], bits: [Bool]) -> Bool {
  bytes.size == (bits.size + 7) / 8 and bits_of(bytes) == bits + zeros(8 * bytes.size - bits.size)
}

pub type Reader { bytes: [u8], pub readonly position: Int } where 0 <= position <= 8 * bytes.size

pub fn Reader.new(bytes: [u8]) -> Reader {
  claim result.rest() == bits_of(bytes)

  Reader { bytes, position: 0 }
}

// The bits that haven't been read.
pub spec fn Reader.rest(self) -> [Bool] {
  opaque

  bits_of(@bytes)[@position..]
}

inline fn Reader.next_bit(edit self) -> Bool fails Unreadable {
  claim succeeds == ((old self).rest().size > 0)
  claim if succeeds { (old self).rest() == [result] + @rest() }

  byte = @bytes.get(@position / 8) else fail Unreadable {}
  bit = byte & (0x80 >> (@position % 8)) != 0
  @position += 1
  bit
}

pub fn Reader.read(edit self, width: Width) -> Number fails Unreadable {
  spec before = (old self).rest()

  claim never panics
  claim if succeeds { result < 1 << width }
  claim every number: Number {
    if field(number, width).is_prefix_of(before) {
      succeeds and result == number % (1 << width) and before == field(number, width) + @rest()
    }
  }

  var value = 0
  for done in 0..width {
    invariant done <= before.size
      and @rest() == before[done..]
      and value == value_of(before[..done])

    value = 2 * value + Int(@next_bit())
  }

  prove every number: Number { value_of(field(number, width)) == number % (1 << width) } by {
    field_has_value(number, width)
  }

  value
}

// Returns how many zeros come before the next one, and moves past them and it.
pub fn Reader.read_unary(edit self) -> Int fails Unreadable {
  spec before = (old self).rest()

  claim never panics
  claim terminates
  claim if succeeds { result >= 0 and before == zeros(result) + [true] + @rest() }
  claim succeeds == before.has(true)

  start = @position
  while not @next_bit() {
    decreases @rest().size
  }

  @position - start - 1
}

// Whether nothing is left but the filler.
pub fn Reader.is_finished(self) -> Bool {
  claim result == (@rest().size < 8 and not @rest().has(true))

  var ahead = Reader { bytes: @bytes, position: @position }
  ahead.finish() catch _ { return false }
  true
}

// Fails unless nothing is left but the filler.
pub fn Reader.finish(edit self) fails Unreadable {
  spec before = (old self).rest()

  claim succeeds == (before.size < 8 and not before.has(true))

  left = 8 * @bytes.size - @position
  if left >= 8 { fail Unreadable {} }
  for done in 0..left {
    invariant @rest() == before[done..] and not before[..done].has(true)

    if @next_bit() { fail Unreadable {} }
  }
}
