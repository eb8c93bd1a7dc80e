// What it means for a summary to fit in messages, and to be sent as them. This is for claims.

part of packing

// Whether the packing has all of the summary, in messages of this many bytes or fewer.
pub spec fn Summary.fits_in(self, plan: Plan, packing: Packing, message_bytes: Int) -> Bool {
  opaque

  @ends_at(packing.cuts)
    and @shares_fit(
      plan,
      packing.cuts,
      packing.codings,
      8 * message_bytes - @empty_size(packing.cuts.size - 1),
    )
}

pub spec fn Summary.is_possible(self, plan: Plan) -> Bool {
  are_possible(plan, @dense) and are_possible(plan, @ordinary) and are_possible(plan, @bounds)
}

pub spec fn Summary.ends_at(self, cuts: [Cut]) -> Bool {
  cuts.last() is some(last)
    and last.dense == @dense.size
    and last.ordinary == @ordinary.size
    and last.bounds == @bounds.size
}

// Whether each message's share starts where the last one's ends, and is no longer than this.
spec fn Summary.shares_fit(
  self,
  plan: Plan,
  cuts: [Cut],
  codings: Codings,
  most_bits: Int,
) -> Bool {
  every index, to in cuts {
    from = start_of(cuts, index)
    0 <= from.dense <= to.dense <= @dense.size
      and 0 <= from.ordinary <= to.ordinary <= @ordinary.size
      and 0 <= from.bounds <= to.bounds <= @bounds.size
      and added_size(plan, @dense[from.dense..to.dense], codings.dense)
          + added_size(plan, @ordinary[from.ordinary..to.ordinary], codings.ordinary)
          + added_size(plan, @bounds[from.bounds..to.bounds], codings.bounds)
        <= most_bits
  }
}

spec fn start_of(cuts: [Cut], index: Int) -> Cut { cuts.get(index - 1) else Cut {} }

// Whether these are all of the summary's messages and no others, in any order and with any repeats.
pub spec fn Summary.is_sent_as(self, plan: Plan, serial: u8, messages: [List<u8>]) -> Bool {
  any parts: List<Message> {
    @is_split_into(serial, parts) and carry(plan, messages, parts)
  }
}

pub spec fn Summary.is_split_into(self, serial: u8, parts: [Message]) -> Bool {
  is_whole(parts)
    and parts[0].header.serial == serial
    and parts[0].header.max_shift == @max_shift
    and (parts.size == 1 or parts[0].header.tag == @tag())
    and parts.flat_map(part => part.dense) == @dense
    and parts.flat_map(part => part.ordinary) == @ordinary
    and parts.flat_map(part => part.bounds) == @bounds
}

// Whether the parts have every index in turn, and headers that agree on all else.
pub spec fn is_whole(parts: [Message]) -> Bool {
  parts.size > 0 and parts.size == parts[0].header.last_index + 1 and every i, part in parts {
    part.header.index == i and agree(part.header, parts[0].header)
  }
}

spec fn agree(a: Header, b: Header) -> Bool {
  a.serial == b.serial
    and a.last_index == b.last_index
    and a.tag == b.tag
    and a.max_shift == b.max_shift
}

// Whether the messages are these parts and no others, in any order and with any repeats.
pub spec fn carry(plan: Plan, messages: [List<u8>], parts: [Message]) -> Bool {
  (every bytes in messages { message.read(plan, bytes) returns part and parts.has(part) })
    and every part in parts {
      any bytes in messages { message.read(plan, bytes) returns found and found == part }
    }
}

pub proof fn any_order_will_do(
  plan: Plan,
  summary: Summary,
  serial: u8,
  sent: [List<u8>],
  arrived: [List<u8>],
) {
  require summary.is_sent_as(plan, serial, sent), are_same_set(arrived, sent)
  claim summary.is_sent_as(plan, serial, arrived)

  prove every parts: List<Message> {
    if carry(plan, sent, parts) { carry(plan, arrived, parts) }
  }
}

proof fn carried_in_turn(plan: Plan, messages: [List<u8>], parts: [Message]) {
  require messages.size == parts.size
  require every i, part in parts {
    message.read(plan, messages[i]) returns found and found == part
  }

  claim carry(plan, messages, parts)
}

pub spec fn Summary.total(self) -> Int {
  @dense.sum(entry => entry.count) + @ordinary.sum(entry => entry.count)
}
