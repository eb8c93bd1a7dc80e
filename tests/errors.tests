// Which error a call gives if it has several faults, and the errors' texts.

import dotcoder { Budget, Limits, Plan, Zone, ZoneLimit }

fn error_for(
  counts: [u32],
  message_bytes: Size,
  marks: [Zone],
  limits: Limits = Limits {},
) -> Text {
  (plan, budget) = (Plan.parse("aa\n#a"), Budget { message_bytes })
  _ = dotcoder.encode_with_marks(plan, counts, 6, budget, 0, marks, limits) catch e { return "{e}" }
  "no error"
}

fn error_for_limits(named: [(Zone, Int)]) -> Text {
  zones = named.map(((zone, steps)) => ZoneLimit { zone, steps })
  error_for([1, 1, 0, 1], 34, [], Limits { zones })
}

test "limits are checked first, and then marks, counts and the size of a message" {
  expect error_for([1, 1, 1], 0, ['z'], Limits { site: -1 }) == "the site's limit is negative"
  expect error_for([1, 1, 1], 0, ['z']) == "zone 122 is marked as total-only, but isn't in the plan"
  expect error_for([1, 1, 1], 0, ['a']) == "the plan has 4 cells, but 3 counts were given"
  expect error_for([1, 1, 1, 1], 0, ['a']) == "people were counted at (0, 1), which is a wall"
  expect error_for([1, 1, 0, 1], 0, ['a']) == "message_bytes is too small for a header and one dot"
}

test "a limit that's negative or given twice is reported before a zone that isn't in the plan" {
  expect error_for_limits([('z', 1), ('a', 1), ('a', -1)]) == "the limit on zone 97 is negative"
  expect error_for_limits([('z', 1), ('a', 1), ('a', 1)]) == "zone 97 is given a limit twice"
  expect error_for_limits([('z', 1), ('y', 1)])
    == "zone 122 is given a limit, but isn't in the plan"
}
