# Notes

## Open questions
- **May a merge go around a barrier?** It's taken that it may, within a zone, and that the whole way round counts as its distance. So a count can be drawn on the far side of a short fence, but the shift bound then covers the walk. To keep two sides apart altogether, give them different zones.
- **What if the dense cells fit the budget, and the rest of the crowd then doesn't?** Each occupied room (a connected piece of a zone) needs a dot, or a total would be wrong. So that too takes extra messages.
- **How much detail should the rest of the crowd get once the budget is exceeded?** It gets one dot per room and whatever space that leaves, and never a further message. So it's coarsest when many cells are dense, unless the caller raises the budget.
- **How hard should the encoder try to avoid an extra message?** A dot's size depends on its cell, and the encoder doesn't search all cells for the cheapest. It takes the messages that full merging needs from a budget of one, and then tries budgets of one less for as long as they're met. So a hand-picked layout may be shorter still, and so, rarely, is what a larger budget gives. That's been seen with messages of 17 bytes or fewer, and at 140 bytes for a perfectly even crowd: 100 by 100 cells of 50 people each, in pens of 8 by 1, take 17 messages on a budget of 1 to 17, but 10 on a budget of 18. For the same reason, messages of about 11 bytes can be refused as too short although a few particular budgets work. The alternative is to try every budget, at the cost of a whole encoding for each.

## Rules that must always hold
1. Nobody is lost or invented: each zone's decoded count is exactly its original count.
2. Nobody is moved through a wall or a fence, or out of their zone.
3. A cell above the danger threshold arrives with its own position and count, and nobody is added to it.
4. Nobody was shifted farther, on foot, than the bound that the receiver is given.
5. No message is longer than the radio allows, and extra messages are sent only if merging all that may be merged isn't enough.
6. A steward is never shown a wrong picture as a whole one: messages that are missing, damaged, mixed up or made for another plan are refused, and none can crash the receiver.

## Other rules
- A count that equals the danger threshold isn't dense.
- A count above zero on a wall is refused, since it belongs to no zone.
- An ordinary dot always stands on a cell that had people and wasn't dense. A cell's count is never split between dots.
- A walk may pass through a dense cell.
- If every cell's own count fits the budget, nothing is merged. Otherwise about a quarter of a message is left unused at most, unless a picture with one more dot didn't fit. One dot can make a large difference, since counts are sent as their excess over the smallest.
- A crowd isn't refused as `:message_too_short` if its cells could be sent unmerged, in any number of messages.
- Every budget that's exceeded gives the same messages as a budget of one. A budget of that many messages, or more, is never exceeded.
- The same plan, counts and settings always give the same messages.
- A plan has at most 2^30 cells, so that a cell's index fits in 32 bits and no total can overflow.
