import dotcoder { Budget, ZoneLimit }

fn corridor(fences: [Fence] = []) -> Layout {
  Layout { width: 4, zones: List.filled(4, some(Zone(0))), fences }
}

const counts: List<u32> = [2, 9, 0, 1]
const dense = Dot { x: 1, y: 0, zone: 0, count: 9, is_dense: true }
const merged = Dot { x: 0, y: 0, zone: 0, count: 3, is_dense: false }

fn audited(dots: [Dot], max_shift: Int = 3) -> Int {
  check_dots(corridor(), counts, 5, dots, max_shift)
}

test "a fair picture passes" { expect audited([dense, merged]) == 3 }

test "a count that crossed a barrier is noticed" {
  layout = each(
    corridor([Fence { x: 2, y: 0, side: :east }]),
    Layout { ..corridor([Fence { x: 0, y: 2, side: :south }]), width: 1 },
    Layout { ..corridor(), zones: [0, 0, none, 0] },
    Layout { ..corridor(), zones: [0, 0, 1, 0] },
  )

  expect check_dots(layout, [2, 0, 0, 1], 5, [merged], 3) fails :cut_off
}

test "a dense cell that was moved, changed or merged is noticed" {
  expect audited([Dot { ..dense, x: 2 }, merged]) fails :wrong_dense_cells
  expect audited([Dot { ..dense, count: 10 }, Dot { ..merged, count: 2 }]) fails :wrong_dense_cells
  expect audited([Dot { ..merged, count: 12 }]) fails :wrong_dense_cells
  expect audited([dense, Dot { ..merged, x: 1 }]) fails :misplaced_dot
}

test "a wrong count, zone or shift bound is noticed" {
  expect audited([dense, Dot { ..merged, count: each(2, 4) }]) fails :wrong_count
  expect audited([dense, Dot { ..merged, zone: 1 }]) fails :misplaced_dot
  expect audited([dense, merged], each(2, 4)) fails :wrong_shift
}

test "a picture of another crowd has the wrong total" {
  plan = corridor().plan()
  sent = dotcoder.encode(plan, [2, 9, 0, 2], 5, Budget { message_bytes: 32 }, 0)
  expect check(corridor(), counts, 5, dotcoder.decode(plan, sent.messages)) fails :wrong_total
}

test "a broken limit, or a bound that isn't the zone's own, is noticed" {
  // Zone 0 has to be merged, and zone 1 is one cell.
  layout = Layout {
    width: 200,
    zones: List.filled(199, some(Zone(0))) + [some(Zone(1))],
    fences: [],
  }

  (plan, crowd) = (layout.plan(), List.filled(200, u32(1)))
  sent = dotcoder.encode(plan, crowd, 5, Budget { message_bytes: 16 }, 0)
  seen = dotcoder.decode_with_bounds(plan, sent.messages)
  expect check_limits(layout, crowd, 5, Limits { site: sent.max_shift }, seen) succeeds

  tight = each(
    Limits { site: sent.max_shift - 1 },
    Limits { zones: [ZoneLimit { zone: 0, steps: sent.max_shift - 1 }] },
  )
  expect check_limits(layout, crowd, 5, tight, seen) fails :over_limit

  named = Limits { zones: [ZoneLimit { zone: 1, steps: 999 }] }
  expect check_limits(layout, crowd, 5, named, seen) fails :wrong_zone_bound
}

test "a second dot in one piece of a marked zone is noticed" {
  dots = [dense, Dot { ..merged, count: 2 }, Dot { ..merged, x: 3, count: 1 }]
  expect check_marks(corridor(), [0], Limits {}, dots) fails :needless_dot
  expect check_marks(corridor(), [0], Limits {}, [dense, merged]) succeeds
  expect check_marks(corridor(), [], Limits {}, dots) succeeds
  expect check_marks(corridor([Fence { x: 2, y: 0, side: :east }]), [0], Limits {}, dots) succeeds
}
