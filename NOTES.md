# Notes

## Open questions about the spec
- A second copy replaces a booked spare. Its last holder's plan and the spare's route are both open and
  on time, and both go back where this copy has been. Which of them does rule 5 protect? Today the node
  keeps the spare's route even if that arrives later, and the history says that it "sees a better
  route". src/cases/second_copies.tests has a scenario.

## Rules that must always hold
Each piece of a cut scan follows every rule for a scan, here and below, on its own.

1. A plan never uses a departure before the scan would arrive there.
2. A node never books more bytes than a contact can carry, and books only its own contacts. Once it
   has learned of a reduction, that's the reduced capacity, for its earlier bookings too.
3. A node keeps its copy, spare or not, until the next holder confirms having stored it, so no scan or
   piece is ever lost.
4. A node's plan is the earliest arrival that it can see and may use (rule 5), and it gives up only
   if it sees no route.
5. A node never gives up an open, on-time route for one that takes the copy back where it has been,
   even for a spare or in resharing.
6. What a node does, and when, depends only on its timetable and what has reached it. It learns of a
   cancellation only where that's posted, by missing the sailing, or from a contact. Only a contact's
   sender goes by its reduced capacity, and never before the given time.
7. Once its ferry is due to have arrived, a sender never goes on waiting when it has an on-time route
   now and would have none after the wait.
8. A second copy never ends or restarts a wait, however far it has come, and no scan is lost by that.
9. At every node, a spare copy has only room that no ordinary scan there could use to arrive sooner.
   A route that rule 5 forbids isn't one that it could use.
10. Resharing never leaves a scan late or without a route if that node had it on time.
11. A scan is delivered only when all its pieces have reached the office. A repeat never stands in for
    a missing piece.
12. Every scan that misses its deadline is reported.

## Other rules
These are the ones that neither SPEC.md nor README.md gives.

### Time
- A scan can leave in the minute that it's made or arrives, and is on time in its deadline's minute.
  It has to be at a radio window when that opens, and is stored when it closes.
- A run ends when the timetable does, and a scan that isn't delivered by then has missed its deadline.
  So has one that's made after its deadline.

### Routes and room
- A node plans when a scan comes, a booking is given up, it hears of a cancellation, or a handover is
  due to have arrived or been confirmed. A scan that can't be on time still goes by the earliest route.
- A node keeps the route that it or the last holder planned, unless that's closed, another is sooner or
  the node reshares. A scan that loses its booking, to a canceled leg or a reduction, needs room like a
  new scan.
- Scans that need room at the same time get it in the *usual order*: by earliest deadline, then in the
  file's order, and then by piece. Only resharing lets one take the room that an ordinary scan has booked.
- When a booking is given up, the node's other scans move to any earlier route that this opens. The most
  urgent has the first choice, of that room and of any that the others leave as they move.
- On a later leg, only a scan's own pieces count against it, once each: those that the node plans that
  way, and those that it has ever sent that way as ordinary copies. So a spare's plan stops counting
  when it leaves, and the other spares are planned again in the next minute.
- Notices and confirmations take up no room.

### Resharing
- A node tries it whenever it has planned, at the times above, and an ordinary scan isn't on time. It has
  a scan on time if all of it that's there to be sent, spares aside, has on-time plans. No departure is
  by itself a reason to try. Nor is a reduction, unless it costs an ordinary scan its booking.
- The node frees all its room. In the usual order, each scan or its pieces take the earliest routes
  left, keeping their old ones in a tie. A scan that isn't then on time gives that room back, and such
  scans choose again after the rest, in the usual order. So one that was already late may lose its only
  route. Spares are planned afterwards.

### Waits
- A confirmation is overdue when the timetable says that it could have come, and a notice that leaves it
  some way back doesn't change when that is. A spare that couldn't wait, and hasn't left by then, is
  planned again as an ordinary scan. Once it leaves, its sender goes by that latest handover.
- If there's no way back, or the sender hears that every one is canceled, the confirmation is never
  overdue. The sender stops waiting once its ferry is due to have arrived, if it hasn't already, and
  keeps sending spares.
- In rule 7, a contact counts if it's large enough and not known to be canceled. So a sender may wait
  for the sake of one that it has already filled. A sender with no on-time route goes on waiting, even
  while its last late route leaves empty.

### Spares
- A spare gives way however urgent it is, even to a scan that could wait. At a later holder it stays a
  spare even after an overdue confirmation. The office takes delivery of it as of any copy.
- Spares take turns for room, the least often sent first, and then in the usual order. One that has just
  arrived counts as not yet sent.
- If a wait would have gone on but for that minute's reductions, its spare comes after the node's other
  spares until it next leaves, even if a second copy comes. Among such spares, the one whose wait ended
  earlier goes first, and a tie goes by their usual turns.

### Second copies
- A relay confirms and discards a repeat of a scan, even one that it has passed on, unless the repeat
  has come by more hops than any before.
- A second copy keeps the room of an ordinary copy that's booked. If it replaces a booked spare, it goes
  by its last holder's plan. But if that's closed, is late or goes back, it goes by the spare's route, so
  long as that's open and on time. Where it has been is always its own itinerary.
- A spare's arrival doesn't stop a copy that couldn't wait from being ordinary again when its
  confirmation is overdue. An ordinary copy's arrival, even as a discarded repeat, makes a spare that
  the node was handed ordinary, even one that it has sent on. After any wait, that needs room like a
  new scan.
- If a second copy came during a wait, or came as a spare to a sender that couldn't wait, the first
  copy's confirmation makes it a spare, even if that's late. It's then like a spare that was just handed
  over, and is planned like a new scan if its last holder's plan has left. The wait for the first copy
  ends, but if the second has been sent on too, the wait for that goes on.

### Reductions
- A sender learns of a reduction after the minute's other news, and before it plans. From that minute it
  goes by the new capacity when it books, reshares and asks whether it can wait.
- If the bookings no longer all fit, each that fits in what's left keeps its room, in the usual order.
  Scans with a canceled leg come last, along with the spares.

### The report
- A scan is delivered when its first copy reaches the office, and its itinerary is that copy's. An
  undelivered scan's is that of the copy with the most hops, and a tie goes to the node that's
  declared first.
- Without `--verbose`, a scan's history has its plans, losses and discarded repeats, and stops when
  it's delivered. Resharing adds a line for each scan whose route it changes, and a reduction adds none
  for a scan that keeps its route.
- With `--verbose`, "Cancellations" has a line for each reduction, even of a canceled contact, after that
  minute's cancellations. The confirmation of a copy that a second has replaced has no line.
- If some pieces never arrive, the verdict names those pieces, and only their holders.
- Pieces with the same itinerary share it, and an empty one isn't shown. Within a minute, pieces whose
  lines are all the same share them. Both come in order of their lowest piece.

### Input
- A scenario's lines may end in LF, CR LF or CR.
- `split` cuts a scan where it's made, even at the office. The pieces have their scan's deadline, and are
  never cut again or joined on the way.
- `--loss` picks whole contacts, and each loses all that it carries, news included.
- These are bad input:
  - a contact that takes less than a minute, or a scan with no bytes;
  - a second `split`, a size of 0 for it, losing a piece that doesn't exist (a whole scan has none), or a
    scan of too many pieces, which is reported at the scan's line;
  - a `reduce` with an unknown contact or a capacity that isn't below the timetable's, or a second one
    for a contact.
