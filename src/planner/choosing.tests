import random
import ../random_traffic { Arrival, Review, Traffic }
import ../samples {
  busy_world, canna, cut_scan, each_reductions, eigg, every_way, ferry, known_capacity, office, rum,
  some_itinerary, whole_piece,
}
import ../scenario { Reduction }

const rum_to_canna = ferry(7, rum, canna, 0, 1)
const by_rum = [ferry(3, canna, rum, 1, 2), ferry(4, rum, office, 2, 15)]

// The contacts that could take this job's scan, beside those booked for other scans. A spare copy
// is only in the way of another spare.
fn open_contacts(planner: Planner, job: Job, reductions: [Reduction], now: Time) -> List<Contact> {
  planner.timetable.contacts.filter(contact => {
    taken = planner.jobs.values()
      .filter(
        other => other.piece != job.piece
          and (not other.is_spare() or job.is_spare())
          and other.booked_route() is some(route)
          and route.legs[0] == contact
      )
      .sum(other => other.piece.size)

    not planner.canceled.has(contact.id)
      and taken + job.piece.size <= known_capacity(reductions, contact, canna, now)
  })
}

// What this job's scan has on a later leg, counting the job itself. `sent` has the pieces that have
// left as ordinary copies, with each of their later legs.
fn later_load(planner: Planner, sent: [(Piece, Contact)], job: Job, leg: Contact) -> Int {
  var pieces = Set.of([job.piece])
  for (piece, by) in sent {
    if by == leg { pieces.add(piece) }
  }

  for _, other in planner.jobs {
    if (not other.is_spare() or job.is_spare())
        and other.booked_route() is some(route)
        and route.legs[1..].has(leg) {
      pieces.add(other.piece)
    }
  }

  pieces.keys().filter(piece => piece.scan == job.piece.scan).sum(piece => piece.size)
}

// When a job should arrive by these contacts. If it's on time, the only route back that it can use
// is the one that it has.
fn soonest_arrival(open: [Contact], job: Job, itinerary: [Contact], now: Time) -> Int? {
  var ways = every_way(open, canna, now, office)
  if job.booked_route() is some(route) and route.arrives() <= job.piece.scan.deadline {
    ahead = open.filter(leg => not itinerary.any(earlier => earlier.from == leg.to))
    own = open.filter(leg => route.legs.has(leg))
    ways = every_way(ahead, canna, now, office) + every_way(own, canna, now, office)
  }

  ways.min().map(way => way.0)
}

// Another scan comes in this piece's place, with a size and a deadline of its own.
fn another_scan(piece: Piece, edit rng: random.Rng) -> List<Arrival> {
  other = whole_piece(Int(piece.id), rng.between(1, 2), rng.below(13))
  [Arrival { piece: other, is_spare: rng.below(3) == 0, itinerary: some_itinerary(edit rng) }]
}

fn copy_from_anywhere(piece: Piece, edit rng: random.Rng) -> List<Arrival> {
  [Arrival { piece, is_spare: rng.below(5) == 0, itinerary: some_itinerary(edit rng) }]
}

test "a scan that can't be on time still goes, however late" {
  var planner = planner_at_canna([ferry(1, canna, office, 10, Int.max_value())])
  planner.add(whole_piece(1, 6, deadline: 0), [])
  expect reviewed(edit planner, 5) == [(1, :new_scan, [1])]
}

test "a later leg that's too small for the scan isn't planned on" {
  var planner =
    planner_at_canna([ferry(3, canna, rum, 1, 2), ferry(4, rum, office, 2, 3, capacity: 5), late])

  planner.add(whole_piece(1, 5), [])
  planner.add(whole_piece(2, 6), [])
  expect reviewed(edit planner, 0) == [(1, :new_scan, [3, 4]), (2, :new_scan, [2])]
}

test "a cancellation further on changes the plan here" {
  onward = ferry(4, rum, office, 5, 9)
  var planner = planner_at_canna([ferry(3, canna, rum, 1, 2), onward, late])
  planner.add(whole_piece(1, 5), [])
  _ = planner.review(0)
  planner.cancel(onward.id)
  expect reviewed(edit planner, 1) == [(1, :canceled(onward), [2])]
}

test "the last holder's plan is kept unless it's full or slower" {
  by_eigg = [ferry(3, canna, eigg, 1, 2), ferry(4, eigg, office, 2, 20)]
  var planner = planner_at_canna([early, late] + by_eigg)
  planner.add(whole_piece(1, 6), by_eigg)
  planner.add(whole_piece(2, 6), by_eigg)
  planner.add(whole_piece(3, 4), [late])
  expect reviewed(edit planner, 0) == [(2, :full(by_eigg[0]), [1]), (3, :better_route, [1])]
}

test "an on-time plan is left only for the earliest route that doesn't go back" {
  (has_other, is_spare) = (each(false, true), each(false, true))
  var planner = planner_at_canna(by_rum + if has_other { [early, late] } else { [late] })
  planner.add(whole_piece(1, 6, deadline: 40), [late], is_spare, itinerary: [rum_to_canna])
  expect reviewed(edit planner, 1) == if has_other { [(1, :better_route, [1])] } else { [] }
}

test "a scan may go back if its plan is late, full or missing" {
  var planner = planner_at_canna(by_rum + [Contact { ..early, capacity: 1 }, late])
  narrow = planner.timetable.contacts[2]
  planner.add(whole_piece(1, 2, deadline: 39), [late], itinerary: [rum_to_canna])
  planner.add(whole_piece(2, 2, deadline: 40), [narrow], itinerary: [rum_to_canna])
  planner.add(whole_piece(3, 2, deadline: 40), [], itinerary: [rum_to_canna])
  expect reviewed(edit planner, 1)
    == [(1, :better_route, [3, 4]), (2, :full(narrow), [3, 4]), (3, :new_scan, [3, 4])]
}

test "a plan that already goes back is kept, and isn't left for a sooner one that does" {
  slow = ferry(5, rum, office, 2, 16)
  var planner = planner_at_canna(by_rum + [slow])
  planner.add(whole_piece(1, 6), [by_rum[0], slow], itinerary: [rum_to_canna])
  expect reviewed(edit planner, 1) == []
}

test "a second copy may go where only the first has been" {
  var planner = planner_at_canna(by_rum + [late])
  planner.add(whole_piece(1, 6), [late], itinerary: [rum_to_canna])
  expect reviewed(edit planner, 1) == []
  planner.add(whole_piece(1, 6), [late], itinerary: [ferry(8, eigg, canna, 0, 1)])
  expect reviewed(edit planner, 1) == [(1, :better_route, [3, 4])]
}

test "a second copy doesn't take a spare off its on-time route to go back" {
  var planner = planner_at_canna(by_rum + [early, late])
  planner.cancel(early.id)
  planner.add(whole_piece(1, 6), [late], is_spare: true, itinerary: [rum_to_canna])
  _ = planner.review(1)
  planner.add(whole_piece(1, 6), each([early], by_rum[..]), each(false, true), itinerary: [
    rum_to_canna,
  ])
  _ = planner.review(1)
  expect booked_legs(planner, PieceId(1)) == [late]
}

test "after every review, each scan to be sent has the earliest route that's open to it" (
  seed: u32,
) {
  var rng = random.stream(seed, 1)
  contacts = busy_world(seed).contacts
  traffic = Traffic {
    contacts,
    reductions: each_reductions(contacts, seed),
    scans: List.filled_by(6, id => [whole_piece(id, 1)]),
    max_events_a_minute: 3,
    arrival_odds: 3,
    removes_earlier_copies: true,
  }

  traffic.run(edit rng, another_scan, review => {
    Review { now, after: planner, history, .. } = review
    for id, job in planner.jobs {
      if job.is_waiting() {
        expect job.wakes_at() is some(until) and now < until
      } else {
        planned = if job.booked_route() is some(route) { Int(route.arrives()) } else { none }
        open = open_contacts(planner, job, traffic.reductions, now)
        expect planned == soonest_arrival(open, job, history.itineraries[id], now)
      }
    }
  })
}

test "each piece has the earliest route whose later legs have room for it" (seed: u32) {
  var rng = random.stream(seed, 1)
  contacts = narrowing_contacts(seed)
  traffic = Traffic {
    contacts,
    reductions: each_reductions(contacts, seed),
    scans: [0, 1].map(id => cut_scan(id, rng.between(3, 7), rng.between(1, 2), rng.below(13))),
    max_events_a_minute: 7,
    arrival_odds: 5,
  }

  traffic.run(edit rng, copy_from_anywhere, review => {
    Review { now, after: planner, history, .. } = review
    for id, job in planner.jobs {
      if job.is_waiting() { continue }
      open = open_contacts(planner, job, traffic.reductions, now)
        .filter(leg => later_load(planner, history.sent, job, leg) <= leg.capacity)
      planned = if job.booked_route() is some(route) { Int(route.arrives()) } else { none }
      expect planned == soonest_arrival(open, job, history.itineraries[id], now)
      if job.booked_route() is some(route) { expect route.legs.all(leg => open.has(leg)) }
    }
  })
}
