# Notes

## Open questions
- **May a large floor be refused without trying every budget?** Trying them all could take hours, and the ticket asks for seconds. So on plans of more than 2,048 cells the search for a picture can be cut short, and the shorter coding below stands in for the rest. If that fails too, the crowd is refused at every budget, even one whose own merging would just have fitted. No such crowd has been found, and it would need messages too short for the unmerged cells. The alternative is to send it at that budget alone, which breaks rule 8.

## Rules that must always hold
1. Nobody is lost or invented: each zone's decoded count is exactly its original count.
2. Nobody is moved through a wall or a fence, or out of their zone.
3. A cell above the danger threshold arrives with its own position and count, and nobody is added to it.
4. Nobody was shifted farther, on foot, than a limit that applies to them, or than a bound that the receiver is given, for the site or for their zone. A zone's bound is never above its limit.
5. No message is longer than the radio allows, and extra messages are sent only if the encoder's own most merged picture doesn't fit. They're then right even if another layout would fit. Their number needn't be the fewest possible, and other budgets needn't be searched.
6. A steward is never shown a wrong picture as a whole one: messages that are missing, damaged, mixed up or made for another plan are refused, and none can crash the receiver. That covers zone bounds as it does dots. A message with zero bytes added is damaged, and nothing is shown from it, even if it's read alone.
7. Marks never add an extra message or a refusal.
8. Whether a crowd is refused doesn't depend on how many messages the budget has.

## Other rules
- A count that equals the danger threshold isn't dense.
- A count above zero on a wall is refused, since it belongs to no zone.
- An ordinary dot always stands on a cell that had people and wasn't dense. A cell's count is never split between dots.
- A walk may pass through a dense cell.
- A merge may go around a barrier within its zone, and the whole walk counts.
- The most merged picture has the dense cells, one dot for each occupied piece of a zone, and the dots that keep the limits. The dots needn't be the fewest that keep a limit, nor stand where they'd pack best.
- Limits outrank the budget, and dense cells still go first. Over budget, the ordinary crowd gets what its limits need, and then only leftover space.
- A limit is a whole number of steps, 0 or more, for the site or for a named zone. Where two apply, the smaller holds. A limit on one zone forces no detail on another.
- A negative limit, a zone that's named twice and a zone that isn't in the plan are each refused with their own error.
- A message with no zone bounds keeps its format. One with bounds only has a new checksum if it would otherwise be the same bytes as a padded message.
- With no limits, or with only a site limit that the picture keeps anyway, the messages are the same bytes as before there were limits.
- A named zone's bound is the longest walk that anybody there has, so 0 if it's empty. Any other zone's is the overall bound, even if the plan has no such zone.
- Dense cells, barriers and limits, even the site's, outrank a mark. So a marked zone may be many dots, as when it's fenced into bays.
- A zone that's marked as total-only has one ordinary dot for each occupied piece, placed as any merged dot is. If that would break a limit, the dot moves to the nearest occupied cell that keeps it. If none is found, the piece gets enough dots to keep it. The search tries 64 cells at most, so in a ring it can miss one. While the marks stand, none of these dots depends on the budget, and spare airtime goes to the unmarked zones.
- Marks give way if they'd get the crowd refused as too short, or would need more extra messages than the same call with no marks. The answer is then that call's, byte for byte, so they all give way together. Otherwise they stand, in a tie too, even if they use more of the budget.
- A mark gives a zone no bound of its own, and its people's walks count toward the overall bound.
- The order of marks and their repeats don't matter. A marked zone that isn't in the plan is refused, and if there are several, the error gives the lowest.
- With no zone marked, the messages are the same bytes as before there were marks. Marks need nothing new of a receiver.
- If every unmarked cell's own count fits the budget beside the marked zones' dots, none of them is merged. Otherwise about a quarter of a message is left unused at most, unless a picture with one more dot didn't fit. One dot can make a large difference, since counts are sent as their excess over the smallest.
- A crowd isn't refused as `:message_too_short` if its cells could be sent unmerged, in any number of messages, whatever the limits and marks.
- If messages are too short for the unmerged cells, a budget that has no picture of its own gets that of the smallest budget that has one, with extra messages if need be. The search tries 2^23 / cells budgets at most, and then the largest. If that leaves some untried and finds nothing, the dots are coded so that the largest is shortest, and the crowd is refused only if that fails too. Such a picture may leave much of a budget unused.
- Every budget that's exceeded gives the same messages as a budget of one. A budget of that many messages, or more, is never exceeded. Under a limit, that can rarely mean sending the picture for a budget of one, and leaving part of a larger budget unused.
- Zone bounds take airtime too, so naming a zone can cost detail or a message, however large its limit.
- The same plan, counts, limits, marks and settings always give the same messages.
- A plan has at most 2^30 cells, so that a cell's index fits in 32 bits and no total can overflow.
