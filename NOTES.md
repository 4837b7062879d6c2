# Notes

## Open questions about the spec
None.

## Rules that must always hold
Each piece of a cut scan follows every rule for a scan, here and below, on its own.

1. A plan never uses a departure before the scan would arrive there.
2. A node never books more bytes than a contact can carry, and books only its own contacts. Once it
   has learned of a reduction, that's the reduced capacity, for its earlier bookings too.
3. A node keeps its copy, spare or not, until the next holder confirms having stored it, so no scan or
   piece is ever lost.
4. A node's plan is the earliest arrival that it can see and may use (rule 13), and it gives up only
   if it sees no route.
5. A node learns of a cancellation only where it's posted, by missing the sailing, or from a contact.
6. Every scan that misses its deadline is reported.
7. Once its ferry is due to have arrived, a sender never goes on waiting when it has an on-time route
   now and would have none after the wait.
8. At every node, a spare copy has only room that no ordinary scan there could use to arrive sooner.
   A route that rule 13 forbids isn't one that it could use.
9. A scan is delivered only when all its pieces have reached the office. A repeat never stands in for
   a missing piece.
10. Resharing never leaves a scan late or without a route if that node had it on time.
11. Only a contact's sender goes by its reduced capacity, and never before the given time.
12. The rules for reductions change nothing in a scenario with no `reduce` line.
13. A node never gives up an open, on-time route for one that takes the copy back where it has been.
14. A second copy's arrival never cuts a wait short, and no scan is lost by that.
15. What a node does, and when, depends only on its timetable and what has reached it.

## Other rules
- A scan can leave in the minute that it's made or arrives, and is on time in its deadline's minute.
- A scan has to be at a radio window when it opens, and is stored when it closes.
- `split` cuts each larger scan where it's made, even at the office. The pieces are numbered from 1,
  have their scan's deadline, and are never cut again or joined on the way.
- Scans that need room at the same time get it in the usual order: by earliest deadline, then in the
  file's order, and then by piece.
- Except by resharing, a scan doesn't take the room that an ordinary scan has booked.
- A node can't see other nodes' bookings, and doesn't count one scan against another on a later leg.
- A node never plans more of one scan on a later leg than that can carry. It counts, once each, the
  pieces that it plans that way, and those that it has ever sent that way as ordinary copies. So a
  spare's plan stops counting when it leaves, and the other spares are planned again in the next minute.
- A node keeps the route that it or the last holder planned, unless that's closed, another is sooner
  or the node reshares.
- While that route is open and on time, a sooner one counts only if it goes through no node where that
  copy has been. That holds for spares and in resharing. If it's closed or late, or there's none, a
  scan may go back.
- Where a copy has been is its own itinerary, and not that of a copy that it has replaced.
- A copy that replaces a booked spare goes by its last holder's plan. But if that's closed, is late or
  goes back, it goes by the spare's route, so long as that's open and on time.
- A scan whose route has a canceled leg gives up its booking, and needs room like a new scan.
- A sender learns of a reduction after the minute's other news, and before it plans. From then on it
  goes by the new capacity when it books, reshares and asks whether it can wait. It tells nobody.
- While all that's booked on a reduced contact still fits, each scan keeps its route, with no new line.
- Otherwise rule 2 comes first, and each that fits in what's left keeps its room, in the usual order.
  Spares, and scans with a canceled leg, come last. The rest give up their bookings, and need room like
  new scans.
- A scan that can't be on time still goes by the earliest route.
- When a booking is given up, the node's other scans move to any earlier route that this opens.
  The most urgent has the first choice, of that room and of any that the others leave as they move.
- A node has a scan on time if all of it that's there to be sent, spares aside, has on-time plans.
- Whenever a node has planned its ordinary scans and one isn't on time, it tries resharing. It plans
  when a scan comes, a booking is given up, it hears of a cancellation, or a handover is due to have
  arrived or been confirmed. No departure, even a spare's, is by itself a reason to. Nor is a
  reduction, unless it costs an ordinary scan its booking.
- To reshare, it frees all its room. In the usual order, each scan or its pieces take the earliest
  routes left, keeping their old ones in a tie. A scan that isn't then on time gives that room back,
  and such scans choose again after the rest, in the usual order. Spares are planned afterwards.
- The node adopts that only if every scan that it had on time still is, and at least one more.
  Whatever changes route then gets a further line in its history. Otherwise nothing changes. It may
  take the only route of a scan that was already late.
- If a scan reaches a node where it's still booked, and not as a spare, it keeps that room.
- A relay confirms and discards a repeat of a scan, even one that it has passed on, unless the repeat
  has come by more hops than any before.
- A radio window is answered at once. A ferry's confirmation comes back on later contacts.
- Notices and confirmations use no capacity.
- A sender waits until the timetable says that its confirmation could have come, and then plans the
  scan again. A notice that leaves it some way back doesn't change when that is.
- If there's no way back, or the sender hears that every one is canceled, it stops waiting once its
  ferry is due to have arrived, and keeps sending spare copies.
- A confirmation that can't come is never overdue. So a sender that couldn't wait, and then hears that
  its last way back is canceled, keeps its copy as a spare.
- It also stops waiting, and plans a spare, as soon as rule 7 says so. For that, a contact counts if
  it's large enough and not known to be canceled, however it's booked. A route now has to fit the
  piece, but a route after the wait has to fit the whole scan. If the spare hasn't left when the
  confirmation is overdue, the scan is planned again as an ordinary one.
- So a sender may wait for the sake of a contact that it has already filled. One with no on-time route
  goes on waiting, even while its last late route leaves empty.
- A reduction can end a wait in that way, in the minute that it's learned. If the wait would have gone
  on but for that minute's reductions, the spare takes its turn after the node's other spares until it
  next leaves, even if a second copy comes. Among such spares, the one whose wait ended earlier goes
  first, and a tie goes by the spares' usual order.
- Once a spare leaves, its sender goes by that latest handover, under the same rules.
- A copy that leaves as a spare is a spare at every later holder, also after an overdue confirmation
  there. The office takes delivery of a spare as of any copy.
- A spare gives way however urgent it is, even to a scan that could wait.
- Spares take turns for room, the least often sent first. One that has just arrived counts as not yet
  sent.
- A spare's arrival never turns a node's ordinary copy into a spare, or stops one that couldn't wait
  from being ordinary again when its confirmation is overdue.
- If an ordinary copy reaches a node that holds a spare it was handed, the held copy becomes ordinary,
  even if the new one is discarded as a repeat. It then needs room like a new scan.
- That holds even if the spare has been sent on.
- A second copy, spare or ordinary, never ends or restarts a wait, however far it has come. The wait
  ends by the usual rules, or when a handover of the first copy is confirmed.
- If that confirmation comes, even late, and the node still holds the second copy, that goes on only as
  a spare, like one that it was just handed. If it has been sent on too, that wait goes on. The same
  holds for a spare that reaches a sender that couldn't wait.
- That confirmation has no line in the history, since no copy is dropped. If the last holder's plan
  has left meanwhile, the second copy is planned like a new scan.
- A scan is delivered when its first copy reaches the office, and its itinerary is that copy's. An
  undelivered scan's is that of the copy with the most hops, and a tie goes to the node that's
  declared first.
- Without `--verbose`, a scan's history has its plans, losses and discarded repeats, and stops when
  it's delivered.
- With `--verbose`, "Cancellations" has a line for each reduction, even of a canceled contact. It comes
  after that minute's cancellations.
- A cut scan has one entry in the report, and counts once. It's delivered when its last missing piece
  arrives. If some never do, the verdict names those pieces, and only their holders.
- Pieces with the same itinerary share it, and an empty one isn't shown. Within a minute, pieces whose
  lines are all the same share them. Both come in order of their lowest piece.
- A run ends when the timetable does, and a scan that isn't delivered by then has missed its deadline.
- `--loss` picks whole contacts, and each loses all that it carries, news included.
- A deadline may be before its scan is made, and is then missed.
- A scenario's lines may end in LF, CR LF or CR.
- A contact has to take at least a minute, and a scan has to have at least a byte. A contact with no
  capacity still carries notices and confirmations.
- These are bad input: a second `split`, a size of 0 for it, losing a piece that doesn't exist (a whole
  scan has none), and a scan of over 1,000 pieces, which is reported at the scan's line.
- So is a `reduce` with an unknown contact, a time after the contact leaves or opens, or a capacity that
  isn't below the timetable's, and a second `reduce` for one contact. The capacity may be 0B.
