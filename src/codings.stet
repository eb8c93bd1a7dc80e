// Chooses how a section's numbers are coded.

part of message

// Returns a section of these entries, with the coding that suits them.
pub fn Section.of(entries: [Entry]) -> Section {
  // Most pictures have no bounds, and on a small floor the search for orders would be noticed.
  base = entries.min_by(entry => entry.count)?.count
    else return Section { entries, coding: Coding { gap_order: 0, count_order: 0, base: 0 } }
  var gaps = numbers.Histogram {}, counts = numbers.Histogram {}
  for i, entry in entries {
    if i > 0 { gaps.add(gap_before(entries, i)) }
    counts.add(entry.count - base)
  }

  coding = Coding { gap_order: gaps.best_order(), count_order: counts.best_order(), base }
  Section { entries, coding }
}

// Does the same for messages that only have space for one entry, so the coding suits the largest
// count. Each entry then pays for the base alone, and a smaller base is usually better.
pub fn Section.flat(entries: [Entry]) -> Section {
  usual = Section.of(entries)
  largest = entries.max_by(entry => entry.count)?.count else return usual
  codings = [usual.coding.base, min(usual.coding.base, (1 << base_order) - 1)].map(base => {
    var counts = numbers.Histogram {}
    counts.add(largest - base)
    Coding { ..usual.coding, base, count_order: counts.best_order() }
  })

  coding = codings.min_by(each => {
    numbers.size_of(each.base, base_order) + numbers.size_of(largest - each.base, each.count_order)
  }) else never

  Section { entries, coding }
}
