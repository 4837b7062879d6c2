# Tally Scans by Ferry

Simulates island relays that get scanned tally sheets to a regional office by scheduled ferries and
brief radio windows. Each node works out the earliest arrival for its scans, books room on its own
outgoing contacts, and replans when a sailing is canceled or a handover isn't confirmed. The command
prints each scan's itinerary, its changes of plan and any missed deadline.

    stet build
    tmp/main examples/small-isles.txt
    tmp/main examples/small-isles.txt --verbose
    tmp/main examples/small-isles.txt --loss 30 --seed 4

The first run ends like this:

    Rum-1: 800kB, ready at Rum at 08:00, due by 18:00
      MISSED DEADLINE: delivered 15 h 15 min late, at 09:15+1
      Itinerary
        13:00 - 14:00      ferry F7   Rum to Eigg
        08:00+1 - 09:15+1  ferry F11  Eigg to Mallaig
      History
        08:00  Rum plans F4, to arrive at 12:30
        09:35  Rum knows that F4 is canceled, and plans F7 > F9, to arrive at 16:15
        14:00  Eigg has no room on F9, and plans F11, to arrive at 09:15+1 (too late)

    3 scans: 2 on time, 1 late, 0 not delivered

`--verbose` adds every handover, confirmation, notice and reduction. `--loss` also loses that
percentage of handovers and radio replies at random, and `--seed` chooses which. With no file, the
scenario is read from standard input. The exit code is 0 if every scan is on time, 1 if one isn't, 2
for bad input, and 3 if the report can't be written. If its reader goes away, as with `| head`, the
code is 141.

A sender that can't get a confirmation, or can't wait for one without missing the deadline, sends a
spare copy. A spare gets only the room that ordinary scans leave, at every node that it reaches. That
has a limit: a relay can't know that a spare is the only copy to have got through, so that copy still
gives way, and may be late or never arrive. A second copy that reaches a waiting sender doesn't end the
wait. If the confirmation then comes, that copy goes on only as a spare.

While a scan's planned route is open and on time, a node doesn't leave it for a sooner one through a
node where that copy has already been. If the plan is closed or late, or there's none, the scan may go
back. That has a limit: a node can't see what others book, so two full relays can still pass a scan to
and fro.

With a `split` line, larger scans are cut into pieces, which can use windows too small for the whole.
Each piece travels like a scan of its own, and the scan is delivered when its last missing piece
arrives. The report has one entry for it, which says what each piece did.

When a node can't get one of its scans there on time, it tries sharing out all its room afresh, with
those that can be on time going first. It adopts that only if it saves a scan and costs none that it
had on time. This has a limit too: a node can't see what others book, so cutting or resharing can
still make some scan later.

With a `reduce` line, a contact's capacity drops and only its sender finds out, so other nodes may still
send scans its way. Booked scans keep their routes as long as they all fit. If they don't, spares give
way first, and then the least urgent scans that don't fit. Those are planned again, as after a
cancellation: "A has no room on R1, and plans R2, to arrive at 23:10". A reduction can also end a
sender's wait, and that spare then takes its turn after the node's other spares.

## Scenarios

Lines may come in any order, and `#` begins a comment. A time is `08:30`, or `08:30+1` for the next
day. A size is a whole number of `B`, `kB`, `MB` or `GB`, in powers of 1,000. A number with no
unit is bad input, even 0.

| Line | Meaning |
|-|-|
| `office NODE` | The node that every scan has to reach |
| `relay NODE...` | The other nodes |
| `split SIZE` | Cuts each larger scan into pieces of this size, numbered from 1. The last has what remains, and a scan may have 1,000 at most |
| `ferry NAME FROM TO DEPARTS ARRIVES CAPACITY` | A sailing, one way. Its confirmations come back on later contacts |
| `radio NAME FROM TO OPENS CLOSES CAPACITY` | A window, one way. Its confirmations come back as it closes |
| `scan NAME NODE READY DEADLINE SIZE` | A scan, and where and when it's made |
| `cancel CONTACT` | It doesn't run, and its sender finds out when it should have left |
| `cancel CONTACT NODE TIME` | The same, but a notice is also posted at that node, and spreads by the contacts |
| `reduce CONTACT TIME CAPACITY` | It can carry only this much, which may be `0B`. Just its sender finds out, at that time, which can't be after it leaves or opens |
| `lose CONTACT` | It leaves, but nothing that it carries is received |
| `lose CONTACT SCAN` | Just that scan isn't received, in any of its pieces |
| `lose CONTACT SCAN PIECE` | Just that piece of a cut scan isn't received |
| `lose-reply RADIO` | The scans are stored, but the reply that confirms them is lost |

The nodes' rules are in src/node.stet, which joins routing, bookings, later_legs, planner
and custody. src/network.stet is the simulated network. NOTES.md has the choices that the spec left open.

## What's proved

The proofs are about runs that finish, and all but the first start from the scenario once it has been
read. It's only tested that a run takes its events in time order, and gives each node the scenario's
timetable and the right time. A scan that travels whole counts as one piece.

- A size is read only if it ends in a unit. That every kind of line reads it that way is only tested.
- Cutting a scan gives pieces of the size that's asked for, but for the last, and they add up to it.
- No piece is ever lost. Whatever is canceled or fails, some node holds each piece from when it's made
  to the end of the run. That doesn't mean that it reaches the office.
- A node drops a copy only on a confirmation of that very copy, or to replace it with one that has made
  at least as many hops.
- A node confirms each copy that it receives, and only once it has stored that copy or one with at least
  as many hops. It may have passed that one on by then.
- A node forgets no notice or confirmation, and makes up none. Each contact that leaves, even one with
  no capacity, carries all those that its sender has and its far end lacks. When they arrive is only
  tested.
- A plan starts at the node that makes it, and never uses a departure before the scan would be there.
- A node books only its own contacts, and never books or loads more bytes than one can carry. Once
  it's told of a reduction, that means the reduced capacity, whatever it had booked before.
- Only a contact's sender goes by its reduced capacity, and only from the time on the `reduce` line.
  Otherwise nodes go by the timetable.
- Booked scans should keep their routes if they all still fit on a reduced contact. That's proved only
  for the moment when the sender learns of the reduction, and only tested for the planning that may
  follow in the same minute.
- If they don't all fit, each piece that's picked to give way is too large for the room that's left.
  Which are picked, and that the others keep their room, are only tested.
- A node counts each plan for a cut scan against the plan's later legs, and its count for one scan
  never exceeds a leg's capacity in the timetable. That a piece stays counted just as long as it should
  is only tested.
- When a node chooses a route, it takes the earliest that's open, and finds none only if none is. A
  route is open unless the node has heard that a leg is canceled, or has too little room on one by its
  own bookings and counts. The one exception is that, while the planned route is open and on time, it
  leaves that only for the earliest sooner route that doesn't go back where the copy has been. Keeping
  track of where that is and of what was planned, and freeing room and choosing again when things
  change, are only tested.
- When a sender decides whether to wait for a confirmation that can still come, it stops waiting exactly
  if the piece has an on-time route now, and the whole scan would have none when the confirmation is
  due. A route counts here even if it's fully booked, so the spare may get no room. Working out when
  the confirmation is due, and deciding at the right times, are only tested.
- When a waiting sender takes on a second copy, it still waits for the same handover, until the same
  time. That the wait then ends when it should is only tested.
- A scan's verdict says MISSED DEADLINE, and it's counted as missed, exactly if the run's log doesn't
  have every one of its pieces delivered by its deadline. It's judged undelivered exactly if some piece
  has no delivery in the log, however many repeats of the others came. The log itself, and the rest of
  the report, are only tested.

## What's checked as it runs

Resharing never leaves a scan late or without a route if that node had it on time, and changes no plan
unless it saves a scan. The node checks that on every try, before it adopts the new plans, and it's
proved that no plans which break it get past that check.

The program stops with a panic if a node's plans, bookings and copies are found not to match, or if a
piece is handed to a node that its contact doesn't go to.

## What's only tested

Most of these are compared with slow models, on generated timetables.

- Notices and confirmations travel exactly as fast as the contacts allow, by way of any node, and a
  copy is dropped as soon as its confirmation comes. A second copy that has taken its place becomes a
  spare then.
- A sender waits just until a confirmation is overdue, it knows that none can come, or waiting would
  cost its last chance to be on time. It then plans again or sends a spare copy.
- A booked scan keeps its route or gets a sooner one, unless a leg is canceled, it's a spare copy, its
  node reshares or a reduction leaves it no room.
- A reduction changes nothing before its time, or at other nodes before its sender acts on it. One that
  takes no room that could be used adds no line to any scan's history, and leads to no resharing. A
  spare whose wait it has ended goes after the others.
- Events that never reach a node change nothing that it does, or when it does it.
- A node reshares whenever it should, gives each piece the route that NOTES.md says, and reports each
  change.
- A spare stays a spare at later holders until an ordinary copy reaches them, and never makes an
  ordinary copy a spare. It has no room that an ordinary scan there could use to arrive sooner.
- A node chooses again whenever it should, gives room to the most urgent scan first and to spare
  copies last, and breaks a tie by the fewest handovers.
- A plan that's taken over from the last holder has only scheduled contacts.
- The simulation keeps to the timetable, loses just what the scenario and `--loss` say, and logs each
  delivery once, when it happens.
- Reading scenarios, the report's itineraries, histories and totals, and the exit codes.

## Time and memory

Every node keeps every notice and confirmation, so memory grows with nodes times handovers. A week
with 50 nodes and 1,000 scans takes under a second, or a few if it's crowded. One with 400 nodes and
15,000 scans takes 5 seconds and 2.5 GB. It's slowest where there are many spare copies, since a node
plans all of its spares again at each change. A relay that holds 3,000 while it makes 2,000 scans
takes a second or two. With hourly ferries and none that leaves the office, 50 nodes take 10 seconds
for 1,000 scans, and half a minute for 3,000.

Each piece costs about as much as a scan, and 20 scans of 1,000 pieces take a second. Resharing is slow
where a node is overloaded for days, since it plans most of its scans again at each change while a late
one might be saved. With 50 nodes, hourly ferries and 3,000 scans, of which nearly a third miss their
deadlines, a week takes 6 seconds, or a minute if they're cut into 16,000 pieces. A week with
20,000 scans and room for only 6,000 can take six minutes. Two full relays that pass 200 scans to and
fro every 10 minutes for a week take 15 seconds and 0.5 GB.

A reduction that upsets no plan costs very little. One that costs a booking makes its sender plan all
its scans again, as a cancellation does. 2,000 of those at a relay that holds 10,000 scans take three
minutes.
