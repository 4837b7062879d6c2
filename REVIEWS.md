# Reviews

The three bugs below have been mended, and the owner has settled the questions. NOTES.md has the rules
as they are today.

## 2027-01-07, after `reduce` was added

I ran 100,000 small random scenarios with cancellations, losses, cutting and reductions, and checked
each verbose report with a separate script: no overloaded contact, uncatchable plan or lost piece,
earliest routes, when waits end, that booked scans stay put, and the exit code. One failed, by the
bug below. None panicked. By hand I tried the gaps that README.md and NOTES.md name, sizes and times
near 2^63, names in other scripts, input that's empty, doubled, cut short, linked or piped, a full
disk, and some 25 large timetables, with up to 20,000 scans or pieces.

### Bug: a reduction that leaves room for every booking can still cost a scan its route

    office O
    relay A
    ferry F1 A O 09:00 10:00 5MB
    ferry F2 O A 13:00 14:00 5MB
    radio R1 A O 11:00 11:10 1MB
    radio R2 A O 15:00 15:10 800kB
    scan S A 08:00 16:00 800kB
    scan T A 08:00 17:00 900kB
    lose F1 T
    reduce R2 10:30 500kB

**Right:** T's spare has been booked on R1 since 10:00, and nothing is booked on R2. So T keeps R1
with no new line, and is delivered at 11:10, as it is without the `reduce` line. The exit code is 0.
The ticket says "Scans that are already booked keep their routes, with no new line". NOTES.md says
"While all that's booked on a reduced contact still fits, each scan keeps its route, with no new
line", and README.md has spares give way only if the bookings don't fit.

**Seen:** "10:30  A has no room on R1, and has no route for a spare copy". T is never delivered, and
the exit code is 1. R1 carries a spare of S, which the office has had since 10:00.

NOTES.md also says that a reduction can end a wait, and that spares take turns for room, but it makes
neither an exception to that rule. If one is meant to be, the owner should say so.

It also happens on the reduced contact itself. Here T's 300kB is all that's booked on R1, and fits in
600kB, but T gets "13:00  A has no room on R1, and has no route for a spare copy":

    office O
    relay A
    split 400kB
    ferry F1 A O 09:00 10:00 5MB
    ferry F2 O A 11:00 14:00 5MB
    ferry F3 A O 11:00 12:00 5MB
    radio R1 A O 15:00 15:10 1MB
    scan S A 08:00 16:00 800kB
    scan T A 10:30 17:00 300kB
    lose F3
    reduce R1 13:00 600kB

### For the owner to decide

These follow the rules as they're written, but could hurt. I saw each one. In the inputs, `;` stands
for a new line, and each also needs `office O` and `relay A B C`.

1. **Should a relay send a scan back to a node that has just passed it on?** A goes round its own
   reduced window, by way of B's ferry, which would be on time. B goes by the timetable, "sees a
   better route" and returns the scan, which is never delivered.
   `radio AB A B 19:00 19:10 1MB; radio BA B A 19:30 19:40 1MB; radio R1 A O 21:00 21:10 1MB;
   ferry F1 B O 20:00 22:00 5MB; reduce R1 12:00 0B; scan S A 18:00 23:00 800kB`
2. **Should a relay discard a repeat of a scan that it no longer holds?** The first copy is stranded
   at C. B discards A's second, although R5 would bring it on time, and S is never delivered.
   `radio R1 A B 08:00 08:10 1MB; lose-reply R1; radio R2 B C 08:20 08:30 1MB;
   radio R3 C O 09:00 09:10 1MB; cancel R3 A 08:40; radio R4 A B 10:00 10:10 1MB;
   radio R5 B O 11:00 11:10 1MB; scan S A 07:00 12:00 800kB`
3. **Should an urgent spare give way to a scan that could wait?** S's ferry is lost, and T takes its
   window. S is 8 hours late, although T would have been on time by R2.
   `ferry F1 A O 09:00 10:00 5MB; lose F1; radio R1 A O 11:00 11:10 1MB;
   radio R2 A O 20:00 20:10 1MB; scan S A 08:00 12:00 800kB; scan T A 10:30 23:00 800kB`
4. **May resharing take a late scan's only route?** S would have been 70 minutes late, and now never
   arrives, so that T is on time.
   `radio R1 A O 21:00 21:10 1MB; scan S A 18:00 20:00 800kB; scan T A 19:00 23:00 800kB`
5. **Is a size with no unit meant to be allowed?** README.md asks for a unit, but `400` is read as
   400B with no warning. So a forgotten `kB`, or a file that's cut short there, makes a scan or a
   capacity a thousand times too small.
6. **Is six minutes too long for a badly overloaded week?** test/frequent.sh's scenario, with 1MB
   windows towards the office in place of 50MB, has room for about 6,000 scans. It took 2 seconds
   with 5,000 scans, 42 with 10,000 and 349 with all 20,000, four runs at a time on four cores.
   README.md warns that overload is slow, but its longest time for that is a minute.

The two open questions at the top of NOTES.md still stand.

## 2027-01-07, a second look

I looked where the review above didn't, and its bug and questions still stand. I wrote a separate
model of NOTES.md, with none of the program's shortcuts, and compared every piece's verbose history on
120,000 random scenarios with up to 70 contacts. Where a second copy reaches a node, the model followed
the code and flagged any wait that was cut short, which is bug 1. Otherwise 12 runs differed: 11 in
the timing behind bug 2, and one just in the order of two lines.

On 60,000 scenarios I also moved lines about, dropped `--verbose` and added two unconnected islands.
None of that changed a verdict, but the islands changed 104 reports. Those with no `reduce` line gave
the same bytes as the commit before that ticket, with `--loss` too. By hand I tried the options, odd
numbers, invisible characters, other encodings, and weeks with a link out for days, oversized scans or
50% loss. Nothing panicked.

### Bug 1: a second copy that has come a longer way ends a wait, and can strand another scan

    office O
    relay A B C
    ferry F1 A B 08:00 09:00 5MB
    ferry F2 B O 09:30 10:00 5MB
    ferry F3 O B 13:00 14:00 5MB
    radio AC A C 09:10 09:20 1MB
    radio CB C B 10:20 10:30 1MB
    radio R1 B O 11:00 11:10 1MB
    radio R2 B O 15:00 15:10 800kB
    scan S A 07:00 16:00 800kB
    scan T B 10:45 17:00 900kB

Nothing fails here. S is delivered at 10:00, and B is to wait until 14:00 for the confirmation, since
R2 would still be on time. A has no way back, so its spare of S comes by way of C, and reaches B at 10:30.

**Right:** T takes R1, and is delivered at 11:10, as it is without the line for AC. The exit code is 0.
NOTES.md says "A sender waits until the timetable says that its confirmation could have come", and a
spare's arrival isn't among the things that end a wait. If B sends the new copy at all, "A copy that
leaves as a spare is a spare at every later holder", and by rule 8 it gives way to T. The owner's
ticket "Mend: don't wait past the last sailing, and keep a spare a spare" called this very harm a fault.

**Seen:** B sends S again on R1, ahead of T. T gets "10:45  B has no route" and is never delivered,
and the exit code is 1. It did that before `reduce` was added, too. Two variants end the same way:

- With F3 at `10:10 10:40`, the office's confirmation reaches B before T is made. B still sends S.
- With `ferry F1 A C 08:00 09:00 5MB` and `radio AB A B 09:10 09:20 1MB` in place of F1 and AC, and
  with `ferry F4 C O 09:00 09:20 5MB` and `cancel F4` added, the spare reaches B first. The ordinary
  copy comes while B waits. For this case NOTES.md says "If the node is waiting on that handover, it
  goes on waiting by the usual rules".

The model in src/spares.tests ends the wait as the program does, so the tests don't catch this.

### Bug 2: an unrelated event elsewhere decides which scan a relay saves

    office O
    relay A B
    split 600kB
    ferry F1 A O 07:00 08:00 700kB
    ferry F2 A B 10:00 10:45 100kB
    ferry F3 B O 11:00 12:00 100kB
    ferry F4 A O 10:00 11:00 600kB
    radio R1 A O 10:50 11:10 300kB
    radio R2 A O 13:00 13:10 250kB
    scan P A 06:00 23:00 700kB
    scan V A 08:10 12:00 600kB
    scan W A 08:20 14:00 250kB
    scan S A 08:30 11:30 300kB
    scan U A 10:30 14:00 250kB

Run it as it is, and again with `scan X O 10:15 23:00 1kB` added.

**Right:** both runs say the same of A's scans. X is made at the office and never travels, and nothing
ever reaches A from there. NOTES.md lists when a node plans, and nothing on that list happens at 10:15.
It has A plan again when a spare piece of P leaves, which is at 10:00.

**Seen:** without X, U is on time and S is never delivered. With X, there's "10:15  A reshares its
room", S is on time and U is never delivered. I had to build this case by hand. In the random runs,
no verdict changed.

### For the owner to decide

These follow the rules as they're written, but could hurt. I saw each one. As above, `;` stands for a
new line, and each also needs `office O` and `relay A B C`.

7. **Should a sender wait for the sake of a window that it has already filled?** A counts on R2, where
   it has booked T. So R1 leaves empty, and S is never delivered, though both could be on time.
   `ferry F1 A O 09:00 10:00 5MB; lose F1; ferry F2 O A 13:00 14:00 5MB;
   radio R1 A O 11:00 11:10 800kB; radio R2 A O 15:00 15:10 1MB; scan S A 08:00 16:00 800kB;
   scan T A 09:30 16:00 900kB`
8. **Should a scan that's already too late wait while its last route leaves empty?** R1 would bring S
   10 minutes late. A waits until 14:00, and S is never delivered.
   `ferry F1 A O 09:00 10:00 5MB; lose F1; ferry F2 O A 13:00 14:00 5MB;
   radio R1 A O 11:00 11:10 1MB; scan S A 08:00 11:00 800kB`
9. **Should a departure be a reason to try resharing?** Once V has left at 10:00, S could have R1 and W
   could have R2, both on time. A doesn't try again before R1 opens, and S is never delivered.
   `ferry F1 A O 10:00 11:00 600kB; radio R1 A O 10:50 11:10 300kB; radio R2 A O 13:00 13:10 250kB;
   scan V A 08:10 12:00 600kB; scan W A 08:20 14:00 250kB; scan S A 08:30 11:30 300kB`
10. **Question 1 needs no reduction, and no failure at all.** A's own ferry is full, so it sends S to
    B's, which would be on time. B returns it for A's ferry, and S is never delivered.
    `radio AB A B 09:00 09:10 1MB; radio BA B A 10:00 10:10 1MB; ferry F1 A O 12:00 13:00 1MB;
    ferry F2 B O 11:00 14:00 1MB; scan T A 07:00 18:00 800kB; scan S A 08:00 18:00 800kB`

    If both ferries are full, two relays pass scans to and fro at every window. With windows every 10
    minutes for a week, and room on the ferries for 20 scans, 400 scans took 17 seconds and 1.2 GB,
    and 1,000 took 53 seconds and 2.9 GB, on a busy machine.
