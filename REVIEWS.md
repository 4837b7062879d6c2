# Reviews

## 2027-01-07, after `reduce` was added

I ran 100,000 small random scenarios with cancellations, losses, cutting and reductions, and checked
each verbose report with a separate script: no overloaded contact, uncatchable plan or lost piece,
earliest routes, when waits end, that booked scans stay put, and the exit code. One failed, by the
bug below. None panicked. By hand I tried the gaps that README.md and NOTES.md name, sizes and times
near 2^63, names in other scripts, input that's empty, doubled, cut short, linked or piped, a full
disk, and some 25 large timetables, with up to 20,000 scans or pieces.

### Bug: a reduction that leaves room for every booking can still cost a scan its route

    office O
    relay A
    ferry F1 A O 09:00 10:00 5MB
    ferry F2 O A 13:00 14:00 5MB
    radio R1 A O 11:00 11:10 1MB
    radio R2 A O 15:00 15:10 800kB
    scan S A 08:00 16:00 800kB
    scan T A 08:00 17:00 900kB
    lose F1 T
    reduce R2 10:30 500kB

**Right:** T's spare has been booked on R1 since 10:00, and nothing is booked on R2. So T keeps R1
with no new line, and is delivered at 11:10, as it is without the `reduce` line. The exit code is 0.
The ticket says "Scans that are already booked keep their routes, with no new line". NOTES.md says
"While all that's booked on a reduced contact still fits, each scan keeps its route, with no new
line", and README.md has spares give way only if the bookings don't fit.

**Seen:** "10:30  A has no room on R1, and has no route for a spare copy". T is never delivered, and
the exit code is 1. R1 carries a spare of S, which the office has had since 10:00.

NOTES.md also says that a reduction can end a wait, and that spares take turns for room, but it makes
neither an exception to that rule. If one is meant to be, the owner should say so.

It also happens on the reduced contact itself. Here T's 300kB is all that's booked on R1, and fits in
600kB, but T gets "13:00  A has no room on R1, and has no route for a spare copy":

    office O
    relay A
    split 400kB
    ferry F1 A O 09:00 10:00 5MB
    ferry F2 O A 11:00 14:00 5MB
    ferry F3 A O 11:00 12:00 5MB
    radio R1 A O 15:00 15:10 1MB
    scan S A 08:00 16:00 800kB
    scan T A 10:30 17:00 300kB
    lose F3
    reduce R1 13:00 600kB

### For the owner to decide

These follow the rules as they're written, but could hurt. I saw each one. In the inputs, `;` stands
for a new line, and each also needs `office O` and `relay A B C`.

1. **Should a relay send a scan back to a node that has just passed it on?** A goes round its own
   reduced window, by way of B's ferry, which would be on time. B goes by the timetable, "sees a
   better route" and returns the scan, which is never delivered.
   `radio AB A B 19:00 19:10 1MB; radio BA B A 19:30 19:40 1MB; radio R1 A O 21:00 21:10 1MB;
   ferry F1 B O 20:00 22:00 5MB; reduce R1 12:00 0B; scan S A 18:00 23:00 800kB`
2. **Should a relay discard a repeat of a scan that it no longer holds?** The first copy is stranded
   at C. B discards A's second, although R5 would bring it on time, and S is never delivered.
   `radio R1 A B 08:00 08:10 1MB; lose-reply R1; radio R2 B C 08:20 08:30 1MB;
   radio R3 C O 09:00 09:10 1MB; cancel R3 A 08:40; radio R4 A B 10:00 10:10 1MB;
   radio R5 B O 11:00 11:10 1MB; scan S A 07:00 12:00 800kB`
3. **Should an urgent spare give way to a scan that could wait?** S's ferry is lost, and T takes its
   window. S is 8 hours late, although T would have been on time by R2.
   `ferry F1 A O 09:00 10:00 5MB; lose F1; radio R1 A O 11:00 11:10 1MB;
   radio R2 A O 20:00 20:10 1MB; scan S A 08:00 12:00 800kB; scan T A 10:30 23:00 800kB`
4. **May resharing take a late scan's only route?** S would have been 70 minutes late, and now never
   arrives, so that T is on time.
   `radio R1 A O 21:00 21:10 1MB; scan S A 18:00 20:00 800kB; scan T A 19:00 23:00 800kB`
5. **Is a size with no unit meant to be allowed?** README.md asks for a unit, but `400` is read as
   400B with no warning. So a forgotten `kB`, or a file that's cut short there, makes a scan or a
   capacity a thousand times too small.
6. **Is six minutes too long for a badly overloaded week?** test/frequent.sh's scenario, with 1MB
   windows towards the office in place of 50MB, has room for about 6,000 scans. It took 2 seconds
   with 5,000 scans, 42 with 10,000 and 349 with all 20,000, four runs at a time on four cores.
   README.md warns that overload is slow, but its longest time for that is a minute.

The two open questions at the top of NOTES.md still stand.
