// A made-up pilgrimage: a walled court around a shrine, and a forecourt with a fenced queue that
// leads to its gate. It's laid out on 96 by 64 units, each of `scale` by `scale` cells.

import dotcoder { Fence, Plan, Zone }
import random

pub const danger_threshold = 6

pub const zone_names: List<(Zone, Text)> = [('c', "Court"), ('f', "Forecourt"), ('q', "Queue")]

pub data Site { plan: Plan, fences: List<Fence>, counts: List<u32> }

pub fn site(scale: Int) -> Site {
  (width, height) = (96 * scale, 64 * scale)
  zones =
    List.filled_by(width * height, cell => zone_at(cell % width / scale, cell / width / scale))

  // The queue winds between fences, which leave a gap at alternate ends.
  var fences = List<Fence>()
  for lane in 1..=5 {
    top = if lane % 2 == 0 { 20 } else { 24 }
    for y in top * scale..(top + 20) * scale {
      fences.push(Fence { x: (60 + 4 * lane) * scale - 1, y, side: :east })
    }
  }

  var rng = random.new(1), counts = List.filled(zones.size, u32(0))
  for cell, zone in zones {
    id = zone else continue
    expected = density(id, F64(cell % width) / F64(scale), F64(cell / width) / F64(scale))
    counts[cell] = u32((expected * (0.8 + 0.4 * rng.float()) + rng.float()).to_int_clamped(0, 99))
  }

  Site { plan: Plan.new(width, height, zones, fences), fences, counts }
}

fn zone_at(x: Int, y: Int) -> Zone? {
  is_gate = 20 <= y < 24 or 54 <= y < 58
  if x == 59 and not is_gate { return none }
  if 26 <= x < 33 and 28 <= y < 35 { return none }
  if x < 40 and y == 52 and not (18 <= x < 21) { return none }
  if x < 60 { 'c' } else if x < 84 and 20 <= y < 44 { 'q' } else { 'f' }
}

// People per cell: a ring around the shrine, a crush at its corner and at the gate, and two camps.
fn density(zone: Zone, x: F64, y: F64) -> F64 {
  match zone {
    'c' => {
      ring = 3.6 * bump((x - 29.0).hypot(y - 31.0), 14.0)
      ring
        + 4.0 * bump((x - 34.0).hypot(y - 35.0), 2.5)
        + 2.5 * bump((x - 8.0).hypot(y - 58.0), 5.0)
    }
    'q' => 1.6 + 5.5 * bump((x - 60.0).hypot(y - 21.0), 3.5)
    else => 2.5 * bump((x - 86.0).hypot(y - 52.0), 6.0) + 1.2 * bump((x - 76.0).hypot(y - 8.0), 6.0)
  }
}

fn bump(distance: F64, radius: F64) -> F64 { (-(distance / radius).powi(2)).exp() }
