// Sends a crowd by radio, and prints an SVG of what was counted beside what a steward sees.

import dotcoder { Budget, Dot, Picture }
import markup
import ./shrine { Site }

fn main() {
  site = shrine.site(1)
  budget = Budget { message_bytes: 140 }
  encoded = dotcoder.encode(site.plan, site.counts, shrine.danger_threshold, budget, 0)

  // The steward's radio has only the plan and the messages.
  picture = dotcoder.decode(site.plan, encoded.messages)

  bytes = encoded.messages.sum(message => message.size)
  caption = "{picture.dots.size} dots in {bytes} bytes, shifted at most {picture.max_shift} steps"
  Console.print(draw(site, picture, caption).text())
}

fn draw(site: Site, picture: Picture, caption: Str) -> Html {
  floor = draw_floor(site)
  totals = shrine.zone_names.map(((zone, name)) => "{name} {picture.total_in(zone)}").join(", ")
  people = site.counts.sum(count => Int(count))
  """
    <svg xmlns="http://www.w3.org/2000/svg" viewBox="-2 -7 200 78" font-family="sans-serif" font-size="3">
    <rect x="-2" y="-7" width="200" height="78" fill="white"/>
    <text y="-2">Counted: {people} people in {site.counts.count(count => count > 0)} cells</text>
    {floor}{draw_counts(site)}{draw_fences(site)}
    <text y="68.5">Red cells are dangerously dense</text>
    <g transform="translate(100)">
    <text y="-2">Received: {caption}</text>
    {floor}{draw_fences(site)}{picture.dots.reversed().map(dot => draw_dot(dot))}
    <text y="68.5">{totals}</text>
    </g>
    </svg>
    """
}

fn draw_floor(site: Site) -> List<Html> {
  var cells = List<Html>()
  for y in 0..site.plan.height {
    for x in 0..site.plan.width {
      color = match site.plan.zone_at(x, y) {
        none => "#333"
        some('c') => "#f6f1e4"
        some('q') => "#ece4f4"
        else => "#e6f0e4"
      }

      cells.push(square(x, y, color, 1.0))
    }
  }

  cells
}

fn draw_fences(site: Site) -> List<Html> {
  var lines = List<Html>()
  for fence in site.fences {
    (x, y) = (fence.x + 1, fence.y + 1)
    (from_x, from_y) = if fence.side == :east { (x, y - 1) } else { (x - 1, y) }
    lines.push(
      "<line x1='{from_x}' y1='{from_y}' x2='{x}' y2='{y}' stroke='#333' stroke-width='0.3'/>"
    )
  }

  lines
}

fn draw_counts(site: Site) -> List<Html> {
  var cells = List<Html>()
  for cell, count in site.counts {
    (x, y) = (cell % site.plan.width, cell / site.plan.width)
    if count > shrine.danger_threshold {
      cells.push(square(x, y, "#d7191c", 1.0))
    } else if count > 0 {
      cells.push(square(x, y, "#2166ac", F64(count) / F64(shrine.danger_threshold)))
    }
  }

  cells
}

// An ordinary dot's area is in proportion to its count.
fn draw_dot(dot: Dot) -> Html {
  if dot.is_dense { return square(dot.x, dot.y, "#d7191c", 1.0) }
  (x, y, radius) = (F64(dot.x) + 0.5, F64(dot.y) + 0.5, F64(dot.count).sqrt() / 5.0)
  "<circle cx='{x}' cy='{y}' r='{radius.to_fixed(2)}' fill='#2166ac' opacity='0.7'/>"
}

fn square(x: Int, y: Int, color: Str, opacity: F64) -> Html {
  """
    <rect x="{x}" y="{y}" width="1" height="1" fill="{color}" opacity="{opacity.to_fixed(2)}" shape-rendering="crispEdges"/>
    """
}
