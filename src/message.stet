// The format of one message. It can be read without the other messages of its picture.
//
// Fields are packed highest bit first. "Order k" is the code in numbers.stet.
//
//   8 bits      the picture's serial number
//   order 0     the index of the picture's last message
//   as wide     this message's index
//   16 bits     the picture's tag, unless this is its only message
//   order 4     the most steps by which any count was shifted
//   a section   of dense cells
//   a section   of ordinary dots
//   a section   of zone bounds, unless this message has none
//   0 to 7 bits filler: zeros, up to a whole byte
//   24 bits     a CRC-24 of the above, whose register starts as the plan's fingerprint. Very
//               rarely, all ones are sent in its place (see checksum.stet)
//
// A section lists dots in order of rank, and has only its first field if it's empty:
//
//   order 0     how many dots it has
//   5 bits      the order of its gaps
//   5 bits      the order of its counts
//   order 4     a base, which is taken off each count
//   each dot    its position, and then its count. The first position is a rank, as wide as the
//               plan's last. Each of the others is a gap: how many floor cells were skipped
//
// A zone's bound is written as a dot on the zone's first cell, whose count is the bound plus one.
//
// This file has the types. Its parts write a message, read one, choose its codings, work out its
// size and make its checksum, and format.stet says what its bits are, for claims.

part checksum, codings, format, reading, sizes, writing

import crc
import ./bits {
  Number, Reader, Unreadable, Width, Writer, field, holds_with_filler, max_width, zeros,
}
import ./numbers { Order, code }
import ./plan { Plan }

const serial_bits = 8
const tag_bits = 16
const check_bytes = 3
const shift_order = 4
const base_order = 4

// The tag is a hash of the whole picture, which tells apart two pictures that have one serial
// number.
pub data Header { serial: u8, index: Number, last_index: Number, tag: u16, max_shift: Number }

// A dot or a zone's bound, as it's sent.
pub data Entry { rank: u32, count: Number }

// How a section's numbers are coded.
pub data Coding { gap_order: Order, count_order: Order, base: Number }

pub data Codings { dense: Coding, ordinary: Coding, bounds: Coding }

// Entries in rising order of rank, none with a count below the coding's base.
pub data Section { entries: [Entry], coding: Coding }

pub data Message {
  header: Header,
  dense: List<Entry>,
  ordinary: List<Entry>,
  bounds: List<Entry> = [],
}

pub fn Section.part(self, start: Int, end: Int) -> Section {
  Section { entries: @entries[start..end], coding: @coding }
}

fn gap_before(entries: [Entry], i: Int) -> Number { entries[i].rank - entries[i - 1].rank - 1 }

fn rank_width(plan: Plan) -> Width { numbers.width_of(max(Int(plan.floor_size) - 1, 0)) }
