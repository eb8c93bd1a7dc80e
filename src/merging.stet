// Merges linked dots, cheapest first.
//
// In a merge, the lighter dot's people walk to the heavier dot, so it costs their number times the
// length of the link. The lighter dot's other links go along, and grow by that length.
//
// Weights and lengths only grow, so no cost ever falls. That allows a list of links for each band
// of cost in place of a heap: the bands are emptied in order, and a link whose cost has risen since
// it was filed moves to a later one. Costs within 1/32 of each other may share a band, and tie.
//
// The floats here only choose merges. The counts and the shift that are sent don't come from them.

import ./territories { Link }

// A band is a float's exponent and the first bits of its fraction.
const band_shift = 18

// A dot that has been merged away has a parent, and `steps` is the walk to it. Any other is its own
// parent.
data Dot { parent: u32, steps: F32, weight: F32 }

pub type Merger { dots: List<Dot>, bands: List<List<Link>> }

// Every weight has to be at least 1, as does the length of every link.
pub fn Merger.new(weights: [Int]) -> Merger {
  dots =
    List.filled_by(weights.size, i => Dot { parent: u32(i), steps: 0.0, weight: F32(weights[i]) })
  Merger { dots, bands: [] }
}

// Keeps a dot from being merged away, by making it heavier than any other. Call it before `add`.
pub fn Merger.pin(edit self, dot: Int) { @dots[dot].weight = F32.infinity() }

pub fn Merger.add(edit self, link: Link) {
  // Both dots are pinned, so neither can join the other.
  if not @cost_of(link).is_finite() { return }

  band = @band_of(link)
  if band >= @bands.size { @bands.grow_to(band + 1, []) }
  @bands[band].push(link)
}

fn Merger.band_of(self, link: Link) -> Int {
  Int((@cost_of(link).bits() - F32(1).bits()) >> band_shift)
}

fn Merger.cost_of(self, link: Link) -> F32 {
  min(@dots[link.a].weight, @dots[link.b].weight) * link.steps
}

// Makes this many merges, or as many as the links allow. The Merger can't merge again afterward.
pub fn Merger.merge(edit self, count: Size) {
  var left = count, band = 0
  while band < @bands.size {
    for filed in replace(edit @bands[band], []) {
      if left == 0 { return }
      (a, a_steps) = @follow(filed.a)
      (b, b_steps) = @follow(filed.b)
      if a == b { continue }

      link = Link { a, b, steps: a_steps + filed.steps + b_steps }
      if @band_of(link) > band {
        @add(link)
      } else {
        @join(link)
        left -= 1
      }
    }

    band += 1
  }
}

fn Merger.join(edit self, link: Link) {
  is_a_lighter = @dots[link.a].weight < @dots[link.b].weight
  (lighter, heavier) = if is_a_lighter { (link.a, link.b) } else { (link.b, link.a) }
  @dots[heavier].weight += @dots[lighter].weight
  @dots[lighter].parent = heavier
  @dots[lighter].steps = link.steps
}

// Returns the dot that now has this one's people, and how far they've walked. It shortens the chain
// of parents as it goes.
inline fn Merger.follow(edit self, start: u32) -> (u32, F32) {
  var at = start, walked = F32(0)
  while @dots[at].parent != at {
    parent = @dots[@dots[at].parent]
    edit dot = @dots[at]
    dot.parent = parent.parent
    dot.steps += parent.steps
    walked += dot.steps
    at = dot.parent
  }

  (at, walked)
}

// Whether the dot is still there.
pub fn Merger.has(self, dot: Int) -> Bool { @dots[dot].parent == dot }
