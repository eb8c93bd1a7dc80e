// What it means for a picture to show a summary. This is for claims.

part of picture

// Whether the dot stands for somebody, on a floor cell of the zone that it names.
pub spec fn is_on_floor(plan: Plan, dot: Dot) -> Bool {
  dot.count > 0 and plan.zone_at(dot.x, dot.y) == dot.zone
}

pub spec fn total_of(dots: [Dot], zone: Zone) -> Int {
  dots.filter(dot => dot.zone == zone).sum(dot => dot.count)
}

// Whether the messages are all of one whole set, and include each of its parts.
pub spec fn is_one_picture(plan: Plan, messages: [List<u8>]) -> Bool {
  any parts: List<Message> { is_whole(parts) and carry(plan, messages, parts) }
}

spec fn is_first_unreadable(plan: Plan, messages: [List<u8>], at: Int) -> Bool {
  messages.get(at) is some(bytes)
    and not is_readable(plan, bytes)
    and are_readable(plan, messages[..at])
}

// Whether the picture has a dot for each of the summary's entries, and no others.
pub spec fn shows(plan: Plan, picture: Picture, summary: Summary) -> Bool {
  picture.max_shift == summary.max_shift
    and are_dots_of(plan, summary.dense, summary.ordinary, picture.dots)
}

pub spec fn shows_bounds(plan: Plan, seen: BoundedPicture, summary: Summary) -> Bool {
  every zone: Zone {
    seen.max_shift_in(zone) == (bound_in(plan, summary.bounds, zone) else summary.max_shift)
  }
}

// Whether the part has the message's header, and a dot for each of its entries and no others.
pub spec fn shows_part(plan: Plan, part: Part, sent: Message) -> Bool {
  part.serial == sent.header.serial
    and part.index == sent.header.index
    and part.message_count == sent.header.last_index + 1
    and part.max_shift == sent.header.max_shift
    and are_dots_of(plan, sent.dense, sent.ordinary, part.dots)
}

pub spec fn are_dots_of(plan: Plan, dense: [Entry], ordinary: [Entry], dots: [Dot]) -> Bool {
  dots.size == dense.size + ordinary.size
    and stand_for(plan, dense, true, dots[..dense.size])
    and stand_for(plan, ordinary, false, dots[dense.size..])
}

pub spec fn stand_for(plan: Plan, entries: [Entry], is_dense: Bool, dots: [Dot]) -> Bool {
  dots.size == entries.size and every i, dot in dots { stands_for(plan, entries[i], is_dense, dot) }
}

pub spec fn stands_for(plan: Plan, entry: Entry, is_dense: Bool, dot: Dot) -> Bool {
  is_on_floor(plan, dot)
    and plan.ranks.get(cell_of(plan, dot)) == entry.rank
    and dot.count == entry.count
    and dot.is_dense == is_dense
}

pub spec fn cell_of(plan: Plan, dot: Dot) -> Int { dot.y * plan.width + dot.x }

proof fn totals_agree(plan: Plan, summary: Summary, dots: [Dot]) {
  require are_dots_of(plan, summary.dense, summary.ordinary, dots)
  claim dots.sum(dot => dot.count) == summary.total()

  prove dots.map(dot => dot.count)
    == summary.dense.map(entry => Int(entry.count))
      + summary.ordinary.map(entry => Int(entry.count))
}

spec fn have_same_items(a: [Message], b: [Message]) -> Bool {
  (every part in a { b.has(part) }) and every part in b { a.has(part) }
}

// A whole set's parts, in order and without repeats, are that set.
proof fn only_one_order(parts: [Message], sent: [Message]) {
  require is_whole(sent), have_same_items(parts, sent)
  require every i in 1..parts.size {
    parts[i - 1] != parts[i] and parts[i - 1].header.index <= parts[i].header.index
  }

  claim parts == sent

  prove every j in 0..parts.size {
    every i in 0..j { parts[i].header.index < parts[j].header.index }
  }

  prove every i in 0..sent.size { parts.get(i) == sent[i] }
}
