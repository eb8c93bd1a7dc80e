# Notes

## Rules that must always hold
1. Nobody is lost or invented: each zone's decoded count is exactly its original count.
2. Nobody is moved through a wall or a fence, or out of their zone.
3. A cell above the danger threshold arrives with its own position and count, and nobody is added to it.
4. Nobody was shifted farther, on foot, than a limit that applies to them, or than a bound that the receiver is given, for the site or for their zone. A zone's bound is never above its limit.
5. No message is longer than the radio allows, and extra messages are sent only if the encoder's own most merged picture doesn't fit. They're then right even if another layout would fit. Their number needn't be the fewest possible, and other budgets needn't be searched.
6. A steward is never shown a wrong picture as a whole one: messages that are missing, damaged, mixed up or made for another plan are refused, and none can crash the receiver. That covers zone bounds as it does dots. A padded message, which has had zero bytes added, is damaged, and nothing is shown from it, even if it's read alone.
7. Marks never add an extra message or a refusal.
8. Whether a crowd is refused doesn't depend on how many messages the budget has.

## Other rules
These are the ones that neither SPEC.md nor README.md gives.

- The same plan, counts, limits, marks and settings always give the same messages.
- A plan has at most 2^30 cells, so that a cell's index fits in 32 bits and no total can overflow.
- A cell's count is never split between dots, and a walk may pass through a dense cell.
- A call with several faults reports the first of these: a negative site limit, a zone's limit that's negative or given twice, a limit on a zone that isn't in the plan, a mark on such a zone, a wrong number of counts, people in a wall, and messages that are too short. Among limits it reports the first in the list, and among marks the lowest zone.
- If every unmarked cell's own count fits the budget beside the marked zones' dots, none of them is merged. Otherwise about a quarter of a message is left unused at most, unless a picture with one more dot didn't fit. One dot can make a large difference, since counts are sent as their excess over the smallest.
- Over budget, the ordinary crowd gets what its limits need, and then only leftover space. Every budget that's exceeded gives the same messages as a budget of one. A budget of that many messages, or more, is never exceeded. Under a limit, that can rarely mean sending the picture for a budget of one, and leaving part of a larger budget unused.
- If messages are too short for the unmerged cells, a budget that has no picture of its own gets that of the smallest budget that has one, with extra messages if need be. The search tries 2^23 / cells budgets at most, and then the largest. If that leaves some untried and finds nothing, the dots are coded so that the largest is shortest, and the crowd is refused only if that fails too. Such a picture may leave much of a budget unused.
- A limit on one zone forces no detail on another, and a site limit that the picture keeps anyway changes no byte. But zone bounds take airtime, so naming a zone can cost detail or a message, however large its limit.
- A named zone that's empty has a bound of 0, and a zone that isn't in the plan has the overall bound.
- A marked piece's dot is placed as any merged dot is. If that would break a limit, it moves to the nearest occupied cell that keeps it, of the 64 at most that are tried. Marks that stand may use more of the budget than no marks would, and their dots don't depend on the budget.
