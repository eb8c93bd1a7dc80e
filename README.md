# dotcoder
This package gives stewards a picture of a crowd, over radios whose messages are very short. It takes a count of people for each cell of a floor, gathers the counts into a few weighted dots, and packs those into messages. Every zone keeps its exact total, nobody is moved through a barrier, and dangerously dense cells are sent as they are.

## Sending and showing a picture
Add the package with `stet add PATH/TO/THIS/FOLDER crowd/dotcoder`. The sender calls `encode`, and the steward's radio calls `decode`.

```stet
import crowd/dotcoder { Budget, Fence, Plan }

fn main() {
  // Both ends need the same plan. A # is a wall, and each other character names a zone.
  drawing = """
    aaaa#bbb
    aaaa#bbb
    aaaaabbb
    """
  plan = Plan.parse(drawing, [Fence { x: 1, y: 0, side: :east }])

  counts: List<u32> = [
    1, 2, 0, 1, 0, 0, 3, 1,
    2, 4, 1, 9, 0, 1, 2, 0,
    0, 1, 0, 2, 1, 0, 1, 1,
  ]
  budget = Budget { message_bytes: 16, messages: 1 }
  sent = dotcoder.encode(plan, counts, danger_threshold: 6, budget: budget, serial: 0)
  Console.print("Messages: {sent.messages.size}, of which extra: {sent.extra_messages}")

  // Send all of sent.messages. On the steward's radio:
  picture = dotcoder.decode(plan, sent.messages)
  for dot in picture.dots {
    Console.print("{dot.count} at ({dot.x}, {dot.y}){if dot.is_dense { " DENSE" } else { "" }}")
  }

  Console.print("Zone a has {picture.total_in('a')}. The largest shift is {picture.max_shift}.")
}
```
```text
Messages: 1, of which extra: 0
9 at (3, 1) DENSE
3 at (1, 0)
1 at (3, 0)
4 at (6, 0)
8 at (1, 1)
4 at (6, 1)
3 at (3, 2)
1 at (7, 2)
Zone a has 24. The largest shift is 1.
```

A cell whose count is above the danger threshold is *dense*, and keeps its own dot. The other cells are merged until the picture fits the budget. A person's *shift* is the walk from their cell to their dot, in steps between cells that share a side, and `max_shift` is the longest. A walk goes around walls and fences, and stays in its zone. So each occupied *piece* of a zone, which barriers or other zones cut off from the rest, has at least one dot.

The demo sends a made-up pilgrimage in 140 bytes, and draws what was counted beside what arrives.

    stet build demo/main.stet -o tmp/demo && tmp/demo > tmp/demo.svg

### When you send
- Give each new picture the next serial number, which wraps after 255.
- Send every message, even those over the budget. There are extra ones if the most merged picture doesn't fit. That picture has the dense cells, which go first, a dot for each occupied piece, and the dots that any limits need.
- Allow 34 bytes a message if you can. That's enough for up to a million floor cells and 16 million people. Less often works, but may fail with `:message_too_short`.
- List counts row by row, and put each fence along a cell's east or south side. To make a plan without a drawing, give `Plan.new` a zone number for each cell, or none for a wall.

### When you receive
- Give `decode` all of a picture's messages, in any order and with any repeats. It refuses them if one is missing, damaged or made for another plan. Its checksum is no defense against forgery.
- Pass each message at its exact length. One that's *padded* with zero bytes is refused, and a real one can end in a zero, so don't trim zeros either.
- Use `decode_part` to read one message alone. Its `serial` says which picture it belongs to, and its dots can show dense cells while other messages are late.

## Limiting the shift
`encode_with_limits` takes a limit in steps for the whole site, for named zones, or both. Where two apply, the smaller holds.

```stet
import crowd/dotcoder { Budget, Limits, Plan, ZoneLimit }

fn main() {
  // A queue of 4 by 20 cells, beside a yard of 36 by 20.
  plan = Plan.parse("qqqq{"y".repeat(36)}\n".repeat(20))
  counts = List.filled_by(800, cell => u32(1 + cell % 3))

  limits = Limits { site: 20, zones: [ZoneLimit { zone: 'q', steps: 2 }] }
  budget = Budget { message_bytes: 60 }
  sent = dotcoder.encode_with_limits(plan, counts, 6, budget, serial: 0, limits: limits)
  Console.print("Messages: {sent.messages.size}, of which extra: {sent.extra_messages}")

  // The steward needs only the plan and the messages.
  seen = dotcoder.decode_with_bounds(plan, sent.messages)
  Console.print("The queue has {seen.picture.total_in('q')}.")
  Console.print("Bounds: queue {seen.max_shift_in('q')}, yard {seen.max_shift_in('y')}")
}
```
```text
Messages: 1, of which extra: 0
The queue has 159.
Bounds: queue 2, yard 8
```

Limits outrank the budget, so the zones with no limit are merged as far as need be, and then extra messages are made. `decode_with_bounds` gives each zone a *bound*. A named zone's is the longest walk that anybody there has, and any other zone's is `max_shift`. To get a zone's bound without limiting it, give it a very large limit. A negative limit, a zone that's named twice and a zone that isn't in the plan each fail with their own `LimitError`.

## Sending a zone as its total only
`encode_with_marks` sends each marked zone as one dot, and gives the airtime to the other zones. It can take limits too.

```stet
import crowd/dotcoder { Budget, Plan }

fn main() {
  // A gate of 4 by 20 cells, beside a car park of 36 by 20.
  plan = Plan.parse("gggg{"p".repeat(36)}\n".repeat(20))
  counts = List.filled_by(800, cell => u32(1 + cell % 3))

  budget = Budget { message_bytes: 60 }
  sent = dotcoder.encode_with_marks(plan, counts, 6, budget, serial: 0, total_only: ['p'])

  picture = dotcoder.decode(plan, sent.messages)
  Console.print("The car park has {picture.total_in('p')}.")
  Console.print("Dots in the car park: {picture.dots.count(dot => dot.zone == 'p')}")
  Console.print("Dots in the gate: {picture.dots.count(dot => dot.zone == 'g')}")
}
```
```text
The car park has 1440.
Dots in the car park: 1
Dots in the gate: 40
```

A marked zone may still be many dots, so read it with `total_in`. Its dense cells are sent as they are, each occupied piece has a dot, and any limit, even the site's, can move that dot or add more. A mark gives no bound of its own, and its people's walks count toward `max_shift`, which is then often large.

If the marks would get the crowd refused, or take more extra messages than no marks, they all give way, and you get the messages of the same call with no marks. Their order and repeats don't matter. A marked zone that isn't in the plan fails with a `MarkError`.

## Updating radios
- Update the receivers before you name zones in limits, since a version from before limits refuses zone bounds. It can read what's sent with only a site limit, or with marks.
- Update any receiver that could get padded messages, since one from before that check may show a false zone bound.
- If you name zones on a plan of up to 128 floor cells, update the senders too. That check changed the checksum of at most 1 in 16 million such messages, which are refused if only one end is updated.

## How it works
Each occupied cell starts as a dot. In rounds, the merges that add the least walking are made, the dots are centered, and each cell goes to the dot that's nearest on foot. If the picture that fits breaks a limit, it's made again around *anchors*, which are fixed dots that have everybody within their limit. Start reading at src/encoding.stet, and see src/message.stet for the format.

### Limits of the encoder
The counts and bounds are exact, but the merging is greedy, so the dots aren't always the fewest or the best placed.
- An extra message may be sent where another layout would fit, and now and then a larger budget gives fewer messages.
- A limit often gets a quarter to a half more dots than a regular grid needs.
- A marked ring of only 84 cells can get two dots where one would do.
- A plan of over 2,048 cells isn't always tried at every budget before it's refused as too short. So it could be refused, at all budgets, where one of them would just have fitted.

### Times
These are for encoding 1.2 million cells on one core. They were measured on floors like those in bench/main.stet, and aren't upper limits. Unless a row says otherwise, few cells are dense, and messages have 32 to 140 bytes.

| Floor | Time |
|-|-|
| With no limits or marks | Usually 0.1 to 2 s, and about 7 s if it's all tiny pens |
| With limits | Usually 1 to 6 s, and about 8 s in a maze |
| With marks | About 1 s, and up to 11 s if a limit splits a marked zone that fills the floor. If the marked picture has extra messages or is refused, add the time of the same call with no marks |
| Messages of 20 bytes or fewer, which can barely hold a dot | Usually 1 to 15 s, to be sent or refused |
| Half of the cells dense, in messages of 34 bytes | About 20 s on an open floor, and 30 to 45 s in one winding lane with a site limit of 12 (slow/dense.sh) |

An open floor of 30 million cells takes about 20 s and 3 GB, or 40 s with marks and 95 s with limits. A short picture is decoded in under a millisecond.

## What's proved, and what's tested
The main claims are in dotcoder.stet, and most of their terms are in src/rules.stet. The proofs suppose that memory doesn't run out.

### Proved about sending
This covers all three encoding calls. If all the messages arrive unchanged, in any order and with any repeats, `decode` accepts them with the same plan, and gives the same serial number and `max_shift`. In that picture:
- Each zone's `total_in` is exactly what was counted there.
- The dense dots are the cells above the threshold, once each and with their own counts. Any other dot stands on an occupied cell that isn't dense.
- Everybody else can walk to an ordinary dot within `max_shift` steps, so that each such dot gets exactly its count. With limits, those walks are within each zone's bound too. No step crosses a wall, a fence or a zone's border, as those were given to `Plan.new`.

No message is longer than `message_bytes`, and `extra_messages` is exactly how many are over the budget. A wrong number of counts, people in a wall, bad limits and bad marks are refused, and with 80 bytes a message or more, nothing else is. Marks that are in the plan never add a refusal or an extra message. `Plan.new` only refuses a wrong size, or a fence outside the plan.

### Checked on every call
These two rules are proved only because the encoder checks them as it runs, and would panic sooner than break one.
- No bound is above a limit that applies to it.
- A crowd that's sent at one budget isn't refused at another of the same message size. This needs the check only where the messages can hold the unmerged cells, or any one dot.

### Proved about receiving
These hold for any bytes that arrive. A message is *readable* if its checksum matches and its fields fit the format and the plan, which doesn't prove that it's what was sent.
- The three decoding calls always end, and neither they, `total_in` nor `max_shift_in` can panic.
- Each dot has a count above zero, and is on a floor cell of the zone that it names.
- `decode` only accepts readable messages whose headers agree, with one content for each index up to the last. `decode_with_bounds` accepts the same ones, and gives the same picture.
- `decode_part` accepts any readable message, and gives just the header and the dots that it holds.
- All three refuse a readable message that's been padded. `decode_part` calls it damaged, and so does `decode`, with its position, unless an earlier one is damaged too.

### Only tested
- Encoding and making a plan end without a panic, so the two checks above never fail.
- Other damage, a wrong plan and a mix of two pictures are noticed. That rests on a 24-bit checksum and a 16-bit hash, which can match by chance.
- Extra messages are only sent when they're needed, the budget is put to use, merges are well chosen, and encoding takes few rounds. With limits, that need is checked mainly on worked cases.
- Somebody really walks as far as `max_shift`, and as far as a named zone's bound. Any other zone's bound is `max_shift`.
- Marks give way only when they have to, and otherwise do what's described above.
- Below 80 bytes a message, a crowd isn't refused if it could be sent unmerged, whatever its limits and marks. Nor is it refused if some budget has a picture, on a plan of up to 2,048 cells. The search on larger plans is only tested on a few examples.
- Drawings are read correctly, a picture's parts add up to its dots, each refusal gives the right error, and 34 bytes are enough.
- The bits are laid out as documented, and examples from older versions still give the same bytes (tests/unchanged.tests).

The proved rules are tested too, by code that shares nothing with the encoder, on floors of up to 9 by 9 (tests/rules.tests), 3,600 cells (tests/varied.tests) and 1.2 million cells (the scripts in test/).
