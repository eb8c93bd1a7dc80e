# dotcoder
Reduces anonymous counts of people on a floor to a few weighted dots, and packs them into very short radio messages. Every zone keeps its exact total, nobody is moved through a barrier, and dangerously dense cells are sent as they are.

## Using it
Add the package with `stet add PATH/TO/THIS/FOLDER crowd/dotcoder`.

```stet
import crowd/dotcoder { Budget, Fence, Plan }

fn main() {
  // Both ends need the same plan. A # is a wall, and each other character names a zone.
  drawing = """
    aaaa#bbb
    aaaa#bbb
    aaaaabbb
    """
  plan = Plan.parse(drawing, [Fence { x: 1, y: 0, side: :east }])

  counts: List<u32> = [
    1, 2, 0, 1, 0, 0, 3, 1,
    2, 4, 1, 9, 0, 1, 2, 0,
    0, 1, 0, 2, 1, 0, 1, 1,
  ]
  budget = Budget { message_bytes: 16, messages: 1 }
  sent = dotcoder.encode(plan, counts, danger_threshold: 6, budget: budget, serial: 0)
  Console.print("Messages: {sent.messages.size}, of which extra: {sent.extra_messages}")

  // Send all of sent.messages. On the steward's radio:
  picture = dotcoder.decode(plan, sent.messages)
  for dot in picture.dots {
    Console.print("{dot.count} at ({dot.x}, {dot.y}){if dot.is_dense { " DENSE" } else { "" }}")
  }

  Console.print("Zone a has {picture.total_in('a')}. The largest shift is {picture.max_shift}.")
}
```
```text
Messages: 1, of which extra: 0
9 at (3, 1) DENSE
3 at (1, 0)
1 at (3, 0)
4 at (6, 0)
8 at (1, 1)
4 at (6, 1)
3 at (3, 2)
1 at (7, 2)
Zone a has 24. The largest shift is 1.
```

| Call | What it does |
|-|-|
| `Plan.parse(drawing, fences)` | Reads a plan from text. A fence lies along a cell's east or south side. |
| `Plan.new(width, height, zones, fences)` | Makes one from a zone number for each cell, or none for a wall. |
| `encode(plan, counts, danger_threshold, budget, serial)` | Makes the messages. Give each new picture the next serial number, which wraps after 255. |
| `encode_with_limits(…, serial, limits)` | Does the same, and shifts nobody farther than their limit. |
| `encode_with_marks(…, serial, total_only, limits)` | Does the same, and sends each zone in `total_only` as one dot, unless that costs an extra message or the picture. The limits may be left out. |
| `decode(plan, messages)` | Rebuilds a picture from all of its messages, in any order and with any repeats. |
| `decode_with_bounds(plan, messages)` | Gives the same `picture`, and `max_shift_in(zone)` for any zone. |
| `decode_part(plan, message)` | Reads one message alone. Use its `serial` to group messages, and its dots to show dense cells while others are late. |

- **Distance** is in steps between cells that share a side. A walk goes around walls and fences, and stays in its zone. `max_shift` is the longest walk from anybody's cell to their dot.
- **Extra messages** are made if the encoder's own most merged picture doesn't fit the budget, even if another layout would. That picture has the dense cells, which go first, a dot for each occupied piece of a zone, and the dots that keep the limits. The number of extra messages isn't always the fewest possible: the encoder doesn't search every layout or every budget, so now and then a larger budget gives fewer messages.
- **Message size:** 34 bytes always hold a header and a dot, for up to a million floor cells and 16 million people, with any limits and marks. Less often works, but may fail with `:message_too_short` as the crowd grows. That never depends on the budget: a crowd that's sent at one budget is sent at all, with extra messages if need be.
- **Damage and a wrong plan** are caught by a 24-bit checksum. That's no defense against forgery.
- **Pass messages to `decode` at their exact length.** One with zero bytes added is refused as damaged. A message can really end in a zero byte, so don't trim zeros either.
- **Update any receiver that could get padded messages,** since one from before this check may show a false zone bound. The format changed only for a message whose zone bounds made it the same bytes as a padded one, which now has another checksum. That's at most 1 in 16 million, and only on plans of up to 128 floor cells. If you name zones on such a plan, update all senders and receivers, or that message is refused as damaged when just one end is updated.

## Limiting the shift
Give a limit in steps for the whole site, for named zones, or both. Where two apply, the smaller holds.

```stet
import crowd/dotcoder { Budget, Limits, Plan, ZoneLimit }

fn main() {
  // A queue of 4 by 20 cells, beside a yard of 36 by 20.
  plan = Plan.parse("qqqq{"y".repeat(36)}\n".repeat(20))
  counts = List.filled_by(800, cell => u32(1 + cell % 3))

  limits = Limits { site: 20, zones: [ZoneLimit { zone: 'q', steps: 2 }] }
  budget = Budget { message_bytes: 60 }
  sent = dotcoder.encode_with_limits(plan, counts, 6, budget, serial: 0, limits: limits)
  Console.print("Messages: {sent.messages.size}, of which extra: {sent.extra_messages}")

  // The steward needs only the plan and the messages.
  seen = dotcoder.decode_with_bounds(plan, sent.messages)
  Console.print("The queue has {seen.picture.total_in('q')}.")
  Console.print("Bounds: queue {seen.max_shift_in('q')}, yard {seen.max_shift_in('y')}")
}
```
```text
Messages: 1, of which extra: 0
The queue has 159.
Bounds: queue 2, yard 8
```

- **Limits outrank the budget.** Zones with no limit are merged as far as need be, and then extra messages are made. With a limit of 0, each occupied cell is its own dot.
- **A zone's bound** is the longest walk that anybody there has, if the sender named the zone. Otherwise it's the picture's `max_shift`. To get a zone's bound without limiting it, name it with a very large limit.
- **Bad limits** fail with a `LimitError`: `:negative_site_limit`, `:negative_zone_limit`, `:zone_named_twice` or `:zone_not_in_plan`.
- **Update the radios before you name zones.** A version from before limits refuses a message that has zone bounds, as unreadable. It can read what's sent with only a site limit.

## Sending a zone as its total only
Mark the zones where a steward only wants to know how many people there are. Their airtime goes to the other zones.

```stet
import crowd/dotcoder { Budget, Plan }

fn main() {
  // A gate of 4 by 20 cells, beside a car park of 36 by 20.
  plan = Plan.parse("gggg{"p".repeat(36)}\n".repeat(20))
  counts = List.filled_by(800, cell => u32(1 + cell % 3))

  budget = Budget { message_bytes: 60 }
  sent = dotcoder.encode_with_marks(plan, counts, 6, budget, serial: 0, total_only: ['p'])

  picture = dotcoder.decode(plan, sent.messages)
  Console.print("The car park has {picture.total_in('p')}.")
  Console.print("Dots in the car park: {picture.dots.count(dot => dot.zone == 'p')}")
  Console.print("Dots in the gate: {picture.dots.count(dot => dot.zone == 'g')}")
}
```
```text
The car park has 1440.
Dots in the car park: 1
Dots in the gate: 40
```

- **A mark never outranks safety.** A marked zone's dense cells are still sent as they are, and each occupied piece that walls, fences or other zones cut off has its own dot. If a limit applies there, even the site's, the dot is moved to keep it, or else the piece gets enough dots to keep it. So a marked zone may be many dots, as when it's fenced into bays. Read the total with `total_in`, and not from one dot.
- **Marks never add an extra message or a refusal.** If they'd get the crowd refused as too short, or take more extra messages than no marks, they all give way, and the messages are those of the same call with no marks. In a tie they stand.
- **A marked zone gets no bound of its own,** and its people's walks count toward `max_shift`, which is then often large. To give the steward a tighter bound for another zone, name that zone in the limits.
- **Marks may repeat,** and be in any order. One that isn't in the plan fails with the `MarkError` `:marked_zone_not_in_plan(zone)`.
- **Radios needn't be updated** for marks, since the format is the same.

## Limits of the encoder
The dots needn't be the fewest that keep a limit, nor stand where they'd pack best.
- A limit often gets a quarter to a half more dots than a regular grid needs.
- A marked ring of only 84 cells can get two dots where one would do.
- A plan of over 2,048 cells isn't always tried at every budget before it's refused as too short. So it could be refused, at all budgets, where one of them would just have fitted.

## The demo
It sends a made-up pilgrimage in one message of 140 bytes, and draws what was counted beside what arrives.

    stet build demo/main.stet -o tmp/demo && tmp/demo > tmp/demo.svg

## How it works, and how fast
Each occupied cell starts as a dot. In rounds, the merges that add the least walking (people times steps) are made, the dots are centered, and each cell goes to the dot that's nearest on foot. That stops once the dots fit, and if a round leaves over a quarter of a message unused, it's tried again with fewer merges. It's a greedy choice on estimated lengths, so the dots aren't always the best possible, but the counts and `max_shift` are exact. If that picture breaks a limit, it's made again around anchors: cells that have everybody within their limit, and whose dots are never merged away or moved. Marked zones are fully merged first, and their dots are then kept as anchors are. If a message can barely hold a dot, other budgets are searched for a picture that fits (src/fallback.stet). The format is at the top of src/message.stet.

These times are for encoding 1.2 million cells on one core. They're measurements of floors like those in bench/main.stet, and not upper limits. Unless a row says otherwise, few cells are dense, and messages have 32 to 140 bytes.

| Floor | Time |
|-|-|
| With no limits or marks | Usually 0.1 to 2 s, and about 7 s if it's all tiny pens |
| With limits | Usually 1 to 6 s, and about 8 s in a maze |
| With marks | About 1 s, and up to 11 s if a limit splits a marked zone that fills the floor. If the marked picture has extra messages or is refused, add the time of the same call with no marks |
| Messages of 20 bytes or fewer, which can barely hold a dot | Usually 1 to 15 s, to be sent or refused |
| Half of the cells dense, in messages of 34 bytes | About 20 s on an open floor, and 30 to 45 s in one winding lane with a site limit of 12 (slow/dense.sh) |

So very many dense cells take longer than the first rows say. An open floor of 30 million cells takes about 20 s and 3 GB, or 40 s with marks and 95 s with limits. A short picture is decoded in under a millisecond.

## What's proved, and what's tested
The main claims are in dotcoder.stet. src/rules.stet defines their terms, and src/walks.stet says what a walk is.

**Proved, whenever `encode`, `encode_with_limits` or `encode_with_marks` returns messages.** If they all arrive unchanged, in any order and with any repeats, `decode` accepts them with the same plan, and gives the same serial number and `max_shift`. In that picture:
- Each zone's `total_in` is exactly what was counted there.
- The dense dots are the cells above the threshold, once each and with their own counts. Any other dot stands on an occupied cell that isn't dense.
- Everybody else can walk to an ordinary dot in `max_shift` steps or fewer, so that each such dot gets exactly its count. A step never crosses a wall, a fence or a zone's border, as those were given to `Plan.new`.
- With limits, those same walks are no longer than the bound that `decode_with_bounds` gives for each person's zone.
- No bound is above a limit that applies to it. This one is checked on every call, before any message is made, and the encoder would panic sooner than break it.

No message is longer than `message_bytes`, and `extra_messages` is exactly how many are over the budget. `encode` refuses a wrong number of counts, or people in a wall. `encode_with_limits` also refuses bad limits, and `encode_with_marks` bad limits and marked zones that aren't in the plan. With 80 bytes a message or more, they refuse nothing else. Marks that are in the plan never add a refusal or an extra message to what `encode_with_limits` gives. `Plan.new` only refuses a wrong size, or a fence outside the plan.

A crowd that's sent at one budget isn't refused at another of the same message size. Where the messages can hold the unmerged cells, that's checked on every call, and the encoder would panic sooner than refuse.

**Proved, for any bytes that arrive.** A message is *readable* if its checksum matches and its fields fit the format and the plan. That doesn't prove that it's what was sent.
- `decode`, `decode_with_bounds`, `decode_part`, `total_in` and `max_shift_in` never panic, and the first three always end.
- `decode_with_bounds` accepts just what `decode` does, and gives the same picture.
- Each dot has a count above zero, and is on a floor cell of the zone that it names.
- `decode_part` accepts any readable message, and gives just the header and the dots that it holds.
- A readable message with any number of zero bytes added is refused by all three. `decode_part` calls it damaged, and so does `decode`, with its position, unless an earlier message is damaged too.
- `decode` only accepts messages that are all readable, whose headers agree, and that have one content for each index up to the last.

The proofs suppose that memory doesn't run out.

**Only tested.**
- That an extra message is needed, if there are no limits. On small floors it's checked against the fully merged pictures and against other budgets (tests/extras.tests). With limits, only the sizes in tests/limits.tests are checked, and that a budget of as many messages as were made is never exceeded.
- That anchors always keep the limits, so that the check above never panics. That a named zone's bound is no larger than its longest walk, and that any other zone's is `max_shift`.
- That the messages are the same bytes as before there were limits, if there are none or only a site limit that's kept anyway (tests/unchanged.tests, tests/limits.tests).
- That marks give way only to save a refusal or an extra message, and that the bytes are then those of no marks. That otherwise a marked zone has one ordinary dot for each occupied piece unless a limit splits it, where those dots stand, and that the other zones get the airtime. That the marks' order and repeats change no byte, and nor does an empty list of them (tests/marks.tests, tests/varied.tests, src/totals.tests).
- That the budget is put to use, and that encoding takes few rounds (tests/detail.tests, src/encoding.tests). The claims allow any amount of merging.
- That below 80 bytes a message, a crowd isn't refused if it could be sent unmerged, or, on a plan of up to 2,048 cells, if some budget's own merging gives a picture (src/encoding.tests). Larger plans may not try every budget, and only one example is tested there (test/large_short.sh).
- That other damage, a wrong plan, or a mix of pictures with the same headers is noticed. That rests on the 24-bit checksum and a 16-bit hash of the picture, which can match by chance.
- That somebody really walks as far as `max_shift`, and that merges and centering are well chosen. Slow, plain calculations check each.
- How `Plan.parse` reads a drawing, that a picture's parts add up to its dots, which error a refusal gives, the 34 bytes above, and that the bits are laid out as documented.
- That encoding and making a plan end, and don't panic. Their indexes and sums are checked at run time.

The proved rules are tested too, by code that shares nothing with the encoder: person by person on floors of up to 9 by 9 (tests/rules.tests), on floors of up to 3,600 cells with any threshold and counts (tests/varied.tests), and on floors of 1.2 million cells (test/large.sh). Limits and marks are tested at the last two sizes (tests/varied.tests, test/large_limits.sh, test/large_marks.sh).
