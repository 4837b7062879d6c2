// A slow model of resharing. It keeps no bookings, and adds up the plans whenever it needs to.
import random
import ../random_traffic { Arrival, History, Review, Traffic }
import ../samples {
  busy_world, canna, cut_scan, each_reductions, ferry, office, rum, some_itinerary, whole_piece,
}

// Each ordinary piece's legs. One with no route has none.
type Plans = Map<Piece, List<Contact>>

type Sharer { timetable: Timetable, history: History }

fn Sharer.has_room(self, plans: Plans, piece: Piece, leg: Contact) -> Bool {
  var load = Set.of([piece])
  for other, legs in plans {
    if legs.has(leg) and (leg.from == canna or other.scan == piece.scan) { load.add(other) }
  }

  for (other, by) in @history.sent {
    if by == leg and other.scan == piece.scan { load.add(other) }
  }

  not @history.canceled.has(leg.id)
    and load.keys().sum(each => each.size) <= (@history.reduced.get(leg) else leg.capacity)
}

fn Sharer.choose(self, edit plans: Plans, piece: Piece, old_legs: [Contact], now: Time) {
  old_arrival = if old_legs.all(leg => @has_room(plans, piece, leg)) {
    old_legs.last()?.arrives
  } else {
    none
  }

  may_go_back = not (old_arrival is some(time) and time <= piece.scan.deadline)
  best = earliest_route(@timetable, canna, now, office, leg => {
    @has_room(plans, piece, leg)
      and (may_go_back or not @history.itineraries[piece.id].any(earlier => earlier.from == leg.to))
  })

  is_kept = old_arrival is some(time) and not (best is some(route) and route.arrives() < time)
  plans[piece] = if is_kept { copy old_legs } else { best?.legs else [] }
}

fn scans_on_time(plans: Plans) -> Set<Scan> {
  Set.of(
    plans.keys()
      .map(piece => piece.scan)
      .filter(
        scan => plans.all(
          (piece, legs) => piece.scan != scan
            or (legs.last() is some(leg) and leg.arrives <= scan.deadline)
        )
      )
  )
}

fn Sharer.reshare(self, before: Plans, now: Time) -> Plans {
  queue = before.keys().sorted_by(piece => (piece.scan.deadline, piece.scan.id, piece.id))
  var plans = Plans()
  for scan, pieces in queue.group_by(piece => piece.scan) {
    for piece in pieces { @choose(edit plans, piece, before[piece], now) }
    if not scans_on_time(plans).has(scan) { plans.retain((piece, _) => piece.scan != scan) }
  }

  for piece in queue {
    if not plans.has(piece) { @choose(edit plans, piece, before[piece], now) }
  }

  (had, has) = (scans_on_time(before), scans_on_time(plans))
  if has.has_all(had) and has.size > had.size { plans } else { before }
}

fn ordinary_plans(planner: Planner) -> Plans {
  var plans = Plans()
  for _, job in planner.jobs {
    if job.is_spare() or job.is_waiting() { continue }
    plans[job.piece] = job.booked_route()?.legs else []
  }

  plans
}

// Compares what resharing did with the model.
fn check_review(review: Review, contacts: [Contact]) {
  Review { now, before: planner, decisions, history, .. } = review
  model = Sharer { timetable: Timetable(office, contacts), history }
  will_try = planner.triggers.any(trigger => trigger.may_reshare)
    or (planner.next_wait_ends is some(time) and time <= now)
  after = ordinary_plans(review.after)

  // The plans as they stood just before it reshared.
  var before = Plans()
  for piece, _ in after {
    job = planner.jobs[piece.id]
    before[piece] = job.booked_route()?.legs else job.intended()
  }

  var announced = Plans()
  for decision in decisions.filter(decision => not decision.is_spare) {
    edit plans = if decision.cause is :reshared { announced } else { before }
    plans[decision.piece] = decision.route?.legs else []
  }

  expect after == if will_try { model.reshare(before, now) } else { before }
  expect scans_on_time(after).has_all(scans_on_time(before))
  for piece, legs in after {
    expect announced.get(piece) == if legs == before[piece] { none } else { legs }
  }
}

// Mostly all of the piece's scan comes, and otherwise just the piece, which may be a spare.
fn piece_or_its_scan(copies: [Arrival], piece: Piece, edit rng: random.Rng) -> List<Arrival> {
  alone = copies.filter(arrival => arrival.piece == piece)
  match rng.below(7) {
    0 => alone.map(arrival => Arrival { ..arrival, is_spare: true })
    1 => alone
    else => copies.filter(arrival => arrival.piece.scan == piece.scan)
  }
}

test "a node reshares just as the model does, and says what has changed" (seed: u32) {
  var rng = random.stream(seed, 1)

  // Two timetables are merged, so that many scans can be on time by more than one route.
  contacts = (
    busy_world(seed).contacts + busy_world(seed +% 1).contacts
      .map(contact => Contact { ..contact, id: ContactId(Int(contact.id) + 100) })
  )

  split = rng.between(1, 4)
  traffic = Traffic {
    contacts,
    reductions: each_reductions(contacts, seed),
    scans: List.filled_by(8, id => cut_scan(id, rng.between(1, 4), split, rng.between(3, 14))),
    max_events_a_minute: 3,
    arrival_odds: 7,
    reviews_each_event: true,
  }

  // Each piece always comes the same way.
  copies = traffic.scans
    .flat_map(pieces => pieces)
    .map(piece => Arrival { piece, itinerary: some_itinerary(edit rng) })

  traffic.run(
    edit rng,
    (piece, edit draws) => piece_or_its_scan(copies, piece, edit draws),
    review => check_review(review, contacts),
  )
}

test "a scan whose pieces were in each other's way can be saved when it chooses again" {
  first = ferry(1, canna, rum, 1, 2, capacity: 2)
  second = ferry(2, canna, rum, 3, 4, capacity: 2)
  narrow = ferry(3, rum, office, 2, 3, capacity: 1)
  wide = ferry(4, rum, office, 4, 5, capacity: 2)
  var planner = planner_at_canna([first, second, narrow, wide])
  for piece in cut_scan(1, 3, split: 2, deadline: 5) { planner.add(piece, []) }
  _ = planner.review(0)
  expect ordinary_plans(planner).values() == [[first, wide], []]

  // This one takes enough of the first ferry to send the larger piece by the second.
  planner.add(whole_piece(2, 1), [])
  _ = planner.review(0)
  expect ordinary_plans(planner).values() == [[second, wide], [first, narrow], [first, narrow]]
}

test "resharing doesn't move an on-time scan to a sooner route that goes back" {
  back = ferry(1, canna, rum, 1, 2)
  onward = ferry(2, rum, office, 2, 15, capacity: 2)
  quick = ferry(3, canna, office, 5, 18, capacity: 6)
  slow = ferry(4, canna, office, 10, 30, capacity: 8)
  var planner = planner_at_canna([back, onward, quick, slow])
  planner.add(whole_piece(1, 6, deadline: 90), [])
  planner.add(whole_piece(2, 2, deadline: 99), [slow], itinerary: [ferry(5, rum, canna, 0, 1)])
  _ = planner.review(1)
  planner.add(whole_piece(3, 6, deadline: 18), [])
  _ = planner.review(1)
  expect ordinary_plans(planner).values() == [[slow], [slow], [quick]]
}

test "a scan that chooses again after the rest still keeps its old route in a tie" {
  quick = ferry(1, canna, office, 5, 18, capacity: 6)
  slow = ferry(2, canna, office, 10, 30, capacity: 12)
  as_slow = ferry(3, canna, office, 12, 30, capacity: 6)
  var planner = planner_at_canna([quick, slow, as_slow])
  planner.add(whole_piece(1, 6, deadline: 90), [])
  _ = planner.review(0)
  planner.add(whole_piece(2, 6, deadline: 10), [as_slow])
  planner.add(whole_piece(3, 6, deadline: 18), [])
  _ = planner.review(1)
  expect ordinary_plans(planner).values() == [[slow], [as_slow], [quick]]
}

test "a reduction is a reason to reshare only if it costs an ordinary scan its booking" {
  (capacity, is_spare) = (each(10, 6), each(false, true))
  first = ferry(1, canna, office, 10, 20, capacity: 6)
  second = ferry(2, canna, office, 30, 40, capacity: 11)
  third = ferry(3, canna, office, 50, 60)
  var planner = planner_at_canna([first, second, third])
  planner.add(whole_piece(1, 6, deadline: 25), [])
  planner.add(whole_piece(2, 6, deadline: 90), [])
  planner.add(whole_piece(3, 4), [], is_spare)
  _ = planner.review(0)
  planner.add(whole_piece(4, 6, deadline: 20), [])
  planner.add(whole_piece(5, 6, deadline: 40), [])
  expect not planner.review(1).any(decision => decision.cause is :reshared)

  // Scan 4 can no longer take scan 1's room, so a try would now save scan 5.
  _ = planner.depart(first)
  planner.reduce(second, capacity, 11)
  expect planner.review(11).any(decision => decision.cause is :reshared)
    == (capacity == 6 and not is_spare)
}
