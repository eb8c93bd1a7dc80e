// What radios and programs that are already in use rely on. The bytes here were made before there
// were limits.

import codec
import dotcoder { Budget, EncodeError, Encoded, LimitError, Limits, Part, Picture, Plan }
import ./hall
import ./helpers { in_hex }
import ./yard

test "a small hall gives the same 16 bytes and 8 dots" {
  sent = dotcoder.encode(hall.plan(), hall.readme_counts, 6, Budget { message_bytes: 16 }, 0)
  expect in_hex(sent.messages) == ["00c50032a8e10c42bb68ed9138a19e62"]
  expect dotcoder.decode(hall.plan(), sent.messages).dots.map(dot => (dot.count, dot.x, dot.y))
    == [(9, 3, 1), (3, 1, 0), (1, 3, 0), (4, 6, 0), (8, 1, 1), (4, 6, 1), (3, 3, 2), (1, 7, 2)]
}

test "an empty list of marks gives the same 16 bytes" {
  sent = dotcoder.encode_with_marks(
    hall.plan(),
    hall.readme_counts,
    6,
    Budget { message_bytes: 16 },
    0,
    [],
  )
  expect in_hex(sent.messages) == ["00c50032a8e10c42bb68ed9138a19e62"]
}

test "in a message from before there were limits, each zone has the overall bound" {
  message = codec.from_hex("00c50032a8e10c42bb68ed9138a19e62") else panic("it's hex")
  seen = dotcoder.decode_with_bounds(hall.plan(), [message])
  expect (seen.picture.dots.size, seen.max_shift_in('a'), seen.max_shift_in('b')) == (8, 1, 1)
}

test "the yard gives the same message" {
  budget = Budget { message_bytes: 140 }
  sent = dotcoder.encode(yard.plan('a'), yard.counts(), yard.threshold, budget, 0)
  expect sent.max_shift == 14
  expect in_hex(sent.messages) == [
    "00fa07c430610426a76176176176887f948d2a072178a3487f6aed6ed6ed6ea003e4d415281d50ea87540fdd46"
      + "8244567905f49b0443b842a4f523a91d4845ac259740985404422957d2864eb3f59face5e4e02a2a40c3ba87e2"
      + "df5abad5d6af11612ad434b10137945ff810a83d41ea0f54c2189404188d45885a652bb3d81d81d81d9091269c",
  ]
}

test "a picture of several messages has the same headers and tag" {
  budget = Budget { message_bytes: 24, messages: 3 }
  sent = dotcoder.encode(yard.plan('g'), yard.counts(), yard.threshold, budget, 0)
  expect in_hex(sent.messages) == [
    "0020a1adf888481db8e07b9cf2b8ccc005c6a7407c5052",
    "0024a1adf888481dbb07fbce923eb06562433f4077b430",
    "0028a1adf888481dbd61ee0d0a784337a8d6eecda1c7",
  ]
}

// This names every case and field, so it would stop compiling if one were added.
fn round_trip(plan: Plan, budget: Budget) -> Text {
  Budget { message_bytes: _, messages: _ } = budget
  Encoded { messages, extra_messages: _, max_shift: _ } = dotcoder.encode(
    plan,
    hall.readme_counts,
    6,
    budget,
    0,
  ) catch e {
    return match e {
      :wrong_cell_count(_, _) | :count_in_wall(_, _) => "wrong counts"
      :message_too_short => "too short"
    }
  }

  Part { serial: _, index: _, message_count, max_shift: _, dots: _ } =
    dotcoder.decode_part(plan, messages[0])
  picture = dotcoder.decode(plan, messages) catch e {
    return match e {
      :unreadable(_) | :missing(_) | :mixed_pictures => "refused"
    }
  }

  Picture { serial: _, max_shift: _, dots } = picture
  "{dots.size} dots in {message_count}"
}

test "a program that names every case and field still compiles" {
  expect round_trip(hall.plan(), Budget { message_bytes: 16 }) == "8 dots in 1"
  expect round_trip(hall.plan(), Budget { message_bytes: 3 }) == "too short"
}

// So does this, for the call that takes limits.
fn refusal(plan: Plan, limits: Limits) -> Text {
  _ = dotcoder.encode_with_limits(
    plan,
    hall.readme_counts,
    6,
    Budget { message_bytes: 16 },
    0,
    limits,
  ) catch e {
    return match e {
      EncodeError(_) => "counts or size"
      LimitError(:negative_site_limit | :negative_zone_limit(_)) => "negative"
      LimitError(:zone_named_twice(_) | :zone_not_in_plan(_)) => "wrong zone"
    }
  }

  "none"
}

test "a program that names every failure of a call with limits still compiles" {
  Limits { site, zones } = Limits { site: -1 }
  expect refusal(hall.plan(), Limits { site, zones }) == "negative"
}
