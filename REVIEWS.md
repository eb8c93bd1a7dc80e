# Reviews

## 2027-01-09, at 52678c0
Tried through callers that aren't committed:
- 90,000 random floors with marks and limits, each checked by bench/audit.stet and compared with the same crowd unmarked and with other budgets. About 2,000 more had 240,000 cells, and none took over 3 s.
- Combs, lanes, rings and pillars on 1.2 million cells, with and without marks and limits. None took over about 6 s.
- Open floors against regular grids of dots that are known to keep the limit, and rings where just one cell keeps it.
- Messages with zero bytes added, as a radio with frames of a fixed size would deliver them.

No picture that arrived intact had a wrong total, dense cell or bound, and nothing panicked.

### Bug 1: a message with zero bytes added can be accepted, and give a false zone bound
- **Input.** The plan of the README's first example, with threshold 6, serial 0, one message of 16 bytes and no limits. The counts are `4 2 0 1 0 3 3 4 / 2 1 0 4 0 3 2 1 / 1 1 1 2 3 4 2 1`. `encode` gives `00c61a00c80b9777c9f39bd74a1882`. Add three zero bytes, and pass that to `decode_with_bounds`.
- **Right answer.** `:unreadable(0)`, or else the bound that was sent for zone a, which is 1. Rule 6 of NOTES.md says that damaged messages are refused, and that this "covers zone bounds as it does dots". The README does ask for messages at their exact length, but the receiver can't know that length, and a test in src/message.tests says that a wrong one is refused.
- **What it did.** It accepted the message, and `max_shift_in('a')` was 0, which says that nobody in a was moved. They were: the dot at (3, 1) has 5, where 4 were counted. That breaks rule 4 too. The dots and totals were right.
- **How often.** Far more than a 24-bit checksum matches by chance. Of 100,000 random crowds on that plan, 6,366 were accepted with some padding of 3 to 7 bytes, and 63 of those gave too small a bound. Others gave bounds such as 2,097,171. It was seen on plans of up to 128 floor cells, and not on larger ones.

### Bug 2: under a limit, marking a zone costs an extra message that isn't needed
- **Input.** An open floor of 120 by 60 cells, all zone a, where cell number c has `1 + c % 3` people. The threshold is 6, the budget is one message of 34 bytes, the site's limit is 35, and a is marked.
- **Right answer.** One message. By rule 5, extra messages are sent "only if merging as far as the barriers and limits allow isn't enough", and a mark is meant to save airtime. The same call with no mark keeps the limit in one message. So do just six dots, at x = 20, 60 and 100 and y = 15 and 45, with 10 bytes to spare.
- **What it did.** It sent nine dots in two messages, and reported one as extra.
- **It isn't only short messages, or only marks.** On that floor, with 140 bytes and a limit of 9, it sends two messages, marked or not. The marked picture has 68 dots, where a staggered grid of 52 fits one message with 23 bytes to spare. NOTES.md also says that a marked piece gets "the dots that the limit needs", but it often gets a quarter to a half more. The README's car park, marked and with a site limit of 20, gets three where two would do.

### For the owner to decide
These are gaps that README.md or NOTES.md names. Each was seen.
- **A mark makes the overall bound nearly useless.** On the ticket's yard, marking a takes `max_shift` from 14 to 90. The steward is then told 90 for the gate too, where nobody moved over 2 steps, unless the sender also names the gate in the limits.
- **The ring that gets a needless second dot needn't be long.** Take the 84 border cells of a square of 22 by 22, with walls inside. The bottom row and the right column have 2 people a cell, the corner that they share is empty, and the rest have 1. Marked, with a site limit of 41, it gets two dots, though one at (0, 0) keeps the limit.
- **A mark can get a whole picture refused, dense cells and all.** The plan `bbbbaa` with counts 27, 35, 10, 6, 18 and 4, threshold 31 and messages of 11 bytes is sent unmarked, and refused with b marked. No such refusal was seen at 34 bytes or more.

## 2027-01-09, at f86e0eb
**No new bug.** The code is as the review above found it, so its two bugs are still open. This one looked elsewhere, through callers that aren't committed:
- **Damage other than added zeros.** 76 million messages were cut at either end, had bits flipped or a byte dropped or doubled, were padded with other bytes, or were glued together. 5 million were read with a slightly different plan, and 280,000 pictures were mixed with another of the same serial number. None gave a wrong picture.
- **Older versions.** On 30,000 floors, `encode` gives the same bytes as before limits (2f13db3) and before marks (148028f), and is no slower. `encode_with_limits` matches 148028f too. Both old receivers read 16,000 marked pictures just as today's does.
- **Regular floors,** with pens, lanes, even crowds and counts of up to 4 billion. 46,000 passed bench/audit.stet, and kept NOTES.md's rules on exceeded budgets. 55,000 more were only timed and decoded.
- **Known answers and ties.** On 2,700 floors of separate groups, people walked at most 12% more than with a dot on each group's center. Even crowds got evenly spread dots.
- **Edges.** The largest counts, budgets and limits, odd drawings, the demo, and the README's three examples from a project that used `stet add`. Nothing panicked.

### For the owner to decide
Each was seen. Unless it says otherwise, the threshold is 6, the budget is one message of 140 bytes, and there are no limits.
- **A mark does next to nothing for a zone that's fenced into bays.** This is the first open question in NOTES.md. Fence zone a of the ticket's yard into 68 bays of 10 by 10, and mark it. It takes 68 dots and the gate gets 4, where it gets 60 or more with no fences. A car park could well look like that.
- **A mark can cost a message even with no limit.** Take 24 by 20 cells with one person each, a fence south of every cell, and one east of each where (x + y) mod 4 is below 2. It's one message of 130 bytes unmarked, and two when marked.
- **Plain `encode` can send an extra message where one dot for each pen would fit.** Take 44 by 44 cells in fenced pens of 4 by 4, with the yard's formula for counts. It sends two messages, though a dot at (2, 2) of each pen fits one of 134 bytes, with the same bound of 4. At 400 by 400 it sends 88 on a budget of 75, which would do. The ticket for limits (b8b4917) settled that the number needn't be the fewest, so this isn't counted as a bug, but rule 5's "only if" reads as ruling it out. That ticket also says that "the dots needn't be the fewest possible" under a limit, which NOTES.md leaves out, and which bears on bug 2 above.
- **Many dense cells and short messages take longer than the README's times.** On 1344 by 896 open cells with 1 to 10 people each at random, and 34 bytes, encoding took 6 to 10 s with a tenth of the cells dense, and 17 s with half. As one winding lane 4 cells wide, with a site limit of 12 and a budget of two, it took 22 s and 45 s. The README gives 15 s at most, and 8 s with limits. These pictures take over 5,000 messages, so they're unlikely to be sent.
