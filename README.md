# Tally Scans by Ferry

Election teams on remote islands have to get their scanned tally sheets to a regional office, using
only scheduled ferries and brief radio windows. This program simulates that. You give it a timetable,
the scans and what will go wrong. Each island then plans for itself, and plans again when a sailing is
canceled or a scan doesn't get through. The report shows how each scan traveled, why its plan changed
and whether it missed its deadline.

## A first run

The program reads a *scenario*. This one is in examples/missed-ferry.txt:

    # Canna's tally sheet has to reach Mallaig by 18:00, and Rum's morning ferry doesn't sail.
    office Mallaig
    relay  Canna Rum

    #     name  from   to       leaves  arrives  capacity
    radio R1    Canna  Rum      09:00   09:10    1MB
    ferry F1    Rum    Mallaig  11:00   12:30    5MB
    ferry F2    Rum    Mallaig  15:00   16:30    5MB

    #    name     node   ready  deadline  size
    scan Canna-1  Canna  08:30  18:00     800kB

    cancel F1

Build the program, and run it on that file:

    stet build
    tmp/main examples/missed-ferry.txt

It prints this report:

    Canna-1: 800kB, ready at Canna at 08:30, due by 18:00
      Delivered on time, at 16:30
      Itinerary
        09:00 - 09:10  radio R1  Canna to Rum
        15:00 - 16:30  ferry F2  Rum to Mallaig
      History
        08:30  Canna plans R1 > F1, to arrive at 12:30
        11:00  Rum knows that F1 is canceled, and plans F2, to arrive at 16:30

    1 scan: 1 on time, 0 late, 0 not delivered

Canna planned to radio the scan to Rum, in time for the ferry F1. When F1 didn't sail, Rum sent the scan
by F2 instead. The itinerary is the way that the scan really went, and the history has each plan that
was made for it. For a busier day, with a missed deadline, run examples/small-isles.txt.

## The words that are used here

- A *node* is a place that can hold scans. One node is the *office*, and the others are *relays*.
- A *contact* is one chance to send scans from one node to another: a ferry's sailing or a radio window.
  Its *capacity* is how many bytes it can carry.
- A *route* is a series of contacts that leads to the office, and each of them is a *leg*. A node's
  *plan* for a scan is the route that it has chosen. It *books* the first leg, by setting room aside.
- A *handover* is the sending of a copy of a scan over a contact. It can fail.
- A *confirmation* is the receiver's word that it has stored that copy. The sender keeps its own copy
  until it has one. A radio window is answered as it closes, but a ferry's confirmation has to come
  back on later contacts.
- A *notice* is the news that a contact is canceled. It travels by the contacts too.
- A *spare* is a further copy that a sender sends when it can't get a confirmation, or can't wait for one.
- A *second copy* is one that reaches a node which still holds the same scan. It takes the first
  copy's place if it has made more *hops*, which are the handovers that brought it.
- A *piece* is a part of a scan that has been cut up. A scan that travels whole counts as one piece.

## Writing a scenario

Lines may come in any order, and `#` begins a comment. A time is `08:30`, or `08:30+1` for the next
day. A size is a whole number of `B`, `kB`, `MB` or `GB`, in powers of 1,000. A number with no
unit is bad input, even 0.

| Line | Meaning |
|-|-|
| `office NODE` | The node that every scan has to reach |
| `relay NODE...` | The other nodes |
| `split SIZE` | Cuts each larger scan into pieces of this size, numbered from 1. The last has what remains, and a scan may have 1,000 at most |
| `ferry NAME FROM TO DEPARTS ARRIVES CAPACITY` | A sailing, one way. Its confirmations come back on later contacts |
| `radio NAME FROM TO OPENS CLOSES CAPACITY` | A window, one way. Its confirmations come back as it closes |
| `scan NAME NODE READY DEADLINE SIZE` | A scan, and where and when it's made |
| `cancel CONTACT` | It doesn't run, and its sender finds out when it should have left |
| `cancel CONTACT NODE TIME` | The same, but a notice is also posted at that node, and spreads by the contacts |
| `reduce CONTACT TIME CAPACITY` | It can carry only this much, which may be `0B`. Just its sender finds out, at that time, which can't be after it leaves or opens |
| `lose CONTACT` | It leaves, but nothing that it carries is received |
| `lose CONTACT SCAN` | Just that scan isn't received, in any of its pieces |
| `lose CONTACT SCAN PIECE` | Just that piece of a cut scan isn't received |
| `lose-reply RADIO` | The scans are stored, but the reply that confirms them is lost |

## Options and exit codes

With no file, the scenario is read from standard input. `--verbose` adds every handover, confirmation,
notice and reduction to the report. `--loss` also loses a percentage of handovers and radio replies at
random, and `--seed` chooses which.

    tmp/main examples/small-isles.txt --verbose
    tmp/main examples/small-isles.txt --loss 30 --seed 4

The exit code is 0 if every scan is on time, 1 if one isn't, 2 for bad input, and 3 if the report can't
be written. If the report's reader goes away, as with `| head`, the code is 141.

## The rules, and what's proved of each

What's *proved* holds for every input. What's *only tested* has been tried on examples, and most of it
is also compared with slow, simple models on generated timetables. NOTES.md has the rules' finer points.

The proofs are about runs that finish, and all but the one about units start from the scenario once it
has been read. It's only tested that a run takes its events in time order, and gives each node the
scenario's timetable and the right time. The program also checks itself as it runs. It stops with a
panic if a node's plans, bookings and copies are found not to match, or if a piece is handed to a node
that its contact doesn't go to.

### A node plans the earliest route that it can use

A route is *open* unless the node has heard that a leg is canceled, or knows from its own plans that one
has too little room. While a scan's planned route is open and on time, the node doesn't leave it for
a sooner one that goes back through a node where that copy has been. If the plan is closed or late, or
there's none, the scan may go back. That has a limit: a node can't see what others book, so two full
relays can still pass a scan to and fro.

**Proved:**
- A plan starts at the node that makes it, and never uses a departure before the scan would be there.
- When a node chooses a route, it takes the earliest that's open, and finds none only if none is. The
  one exception is that it leaves an open, on-time plan only for the earliest sooner route that doesn't
  go back. A second copy can have two such plans, and NOTES.md says which one counts.

**Only tested:**
- A node keeps track of where each copy has been and what was planned for it. A plan that it takes over
  from the last holder has only scheduled contacts.
- It frees room and chooses again whenever it should, and breaks a tie by the fewest handovers.
- A booked scan keeps its route or gets a sooner one, unless a leg is canceled, it's a spare, its node
  reshares or a reduction leaves it no room.

### No contact is overloaded

**Proved:** A node books only its own contacts, and never books or loads more bytes than one can carry.
Once it's told of a reduction, that means the reduced capacity, whatever it had booked before.

**Only tested:** A node gives room to the most urgent scan first, and to spares last.

### No scan is lost

**Proved:**
- Whatever is canceled or fails, some node holds each piece from when it's made to the end of the run.
  That doesn't mean that it reaches the office.
- A node drops a copy only on a confirmation of that very copy, or to replace it with one that has made
  at least as many hops.
- A node confirms each copy that it receives, and only once it has stored that copy or one with at least
  as many hops. It may have passed that one on by then.

**Only tested:** A copy is dropped as soon as its confirmation comes.

### News travels only by the contacts

**Proved:** A node forgets no notice or confirmation, and makes up none. Each contact that leaves, even
one with no capacity, carries all those that its sender has and its far end lacks.

**Only tested:** They arrive exactly as fast as the contacts allow, by way of any node. Events that never
reach a node change nothing that it does, or when it does it.

### A sender waits for its confirmation while it can afford to

A sender waits until its confirmation is overdue, and then plans the scan again. It stops sooner, and
sends a spare, if it knows that no confirmation can come, or if waiting would cost its last chance to be
on time. A second copy doesn't end a wait. If the first copy's confirmation then comes, the second goes
on only as a spare.

**Proved:**
- When a sender decides whether to wait for a confirmation that can still come, it stops waiting exactly
  if the piece has an on-time route now, and the whole scan would have none when the confirmation is
  due. A route counts here even if it's fully booked, so the spare may get no room.
- When a waiting sender takes on a second copy, it still waits for the same handover, until the same
  time.

**Only tested:** A sender works out when the confirmation is due, decides at the right times, and ends
each wait just when it should. A second copy becomes a spare as soon as the first is confirmed.

### A spare gives way to ordinary scans

A spare gets only the room that ordinary scans leave, at every node that it reaches. That has a limit: a
relay can't know that a spare is the only copy to have got through, so that copy still gives way, and
may be late or never arrive.

**Only tested:** A spare stays a spare at later holders until an ordinary copy reaches them, and never
makes an ordinary copy a spare. It has no room that an ordinary scan there could use to arrive sooner.

### A large scan can travel in pieces

With a `split` line, larger scans are cut into pieces, which can use windows too small for the whole.
Each piece travels like a scan of its own, and the scan is delivered when its last missing piece
arrives. The report has one entry for the scan, which says what each piece did, and counts it once.

**Proved:**
- Cutting a scan gives pieces of the size that's asked for, but for the last, and they add up to it.
- A node counts each plan for a cut scan against the plan's later legs, and its count for one scan
  never exceeds a leg's capacity in the timetable.

**Only tested:** A piece stays counted just as long as it should.

### A node reshares its room to save a late scan

When a node can't get one of its scans to the office on time, it tries sharing out all its room afresh,
with those that can be on time going first. It adopts that only if it saves a scan and costs none that
it had on time. That has a limit: a node can't see what others book, so resharing, like cutting, can
still make some scan later.

**Checked on every try:** Resharing never leaves a scan late or without a route if that node had it on
time, and changes no plan unless it saves a scan. The node checks that before it adopts the new plans,
and it's proved that no plans which break it get past that check.

**Only tested:** A node reshares whenever it should, gives each piece the route that NOTES.md says, and
reports each change.

### Only its sender learns that a contact is reduced

With a `reduce` line, a contact's capacity drops and only its sender finds out, so other nodes may still
send scans its way. Booked scans keep their routes as long as they all fit. If they don't, spares give
way first, and then the least urgent scans that don't fit. Those are planned again, as after a
cancellation, with a line such as "A has no room on R1, and plans R2, to arrive at 23:10". A reduction
can also end a sender's wait, and that spare then takes its turn after the node's other spares.

**Proved:**
- Only a contact's sender goes by its reduced capacity, and only from the time on the `reduce` line.
  Otherwise nodes go by the timetable.
- At the moment when the sender learns of a reduction, booked scans keep their routes if they all still
  fit. If they don't, each piece that's picked to give way is too large for the room that's left.

**Only tested:**
- If they all fit, they also keep their routes in the planning that may follow in the same minute. If
  they don't, the right pieces are picked, and the others keep their room.
- A reduction changes nothing before its time, or at other nodes before its sender acts on it. One that
  takes no room that could be used adds no line to any scan's history, and leads to no resharing.
- A spare whose wait a reduction has ended goes after the others.

### Every missed deadline is reported

**Proved:** A scan's verdict says MISSED DEADLINE, and it's counted as missed, exactly if the run's log
doesn't have every one of its pieces delivered by its deadline. It's judged undelivered exactly if some
piece has no delivery in the log, however many repeats of the others came.

**Only tested:** The simulation keeps to the timetable, loses just what the scenario and `--loss` say,
and logs each delivery once, when it happens. The report's itineraries, histories and totals are right,
and so are the exit codes.

### Bad input is refused

**Proved:** A size is read only if it ends in a unit.

**Only tested:** Every kind of line reads its sizes that way, and the rest of a scenario is read or
refused as it should be.

## Time and memory

Every node keeps every notice and confirmation, so memory grows with nodes times handovers. A week
with 50 nodes and 1,000 scans takes under a second, or a few if it's crowded. One with 400 nodes and
15,000 scans takes 5 seconds and 2.5 GB. It's slowest where there are many spare copies, since a node
plans all of its spares again at each change. A relay that holds 3,000 while it makes 2,000 scans
takes a second or two. With hourly ferries and none that leaves the office, 50 nodes take 10 seconds
for 1,000 scans, and half a minute for 3,000.

Each piece costs about as much as a scan, and 20 scans of 1,000 pieces take a second. Resharing is slow
where a node is overloaded for days, since it plans most of its scans again at each change while a late
one might be saved. With 50 nodes, hourly ferries and 3,000 scans, of which nearly a third miss their
deadlines, a week takes 6 seconds, or a minute if they're cut into 16,000 pieces. A week with
20,000 scans and room for only 6,000 can take six minutes. Two full relays that pass 200 scans to and
fro every 10 minutes for a week take 15 seconds and 0.5 GB.

A reduction that upsets no plan costs very little. One that costs a booking makes its sender plan all
its scans again, as a cancellation does. 2,000 of those at a relay that holds 10,000 scans take three
minutes.

## Finding your way in the code

src/main.stet is the command. It reads a scenario with scenario.stet, runs it on the simulated network
in network.stet, and prints what report.stet writes. The rules that a node follows are in node.stet,
which keeps its copies with custody.stet and its plans with planner.stet. The rest of the planner is in
src/planner/:

| File | What it says |
|-|-|
| triggers.stet | Which events lead to which planning |
| job.stet | What state a copy can be in |
| copies.stet | What happens when a copy comes or is confirmed |
| waiting.stet | How long a sender waits |
| sharing.stet | In which order pieces get room |
| choosing.stet | Which route a piece takes |
| resharing.stet | How room is shared out afresh |

A file's tests are beside it. src/cases/ has whole scenarios with their reports, in a file for each
rule, and src/main.tests tries the command line. The scripts in test/ run the built program, mostly on
large scenarios. To check everything, run `stet prove --thorough` and `stet test --thorough --scripts`.
