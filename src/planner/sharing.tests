import random
import ../random_traffic { Arrival, Review, Traffic }
import ../samples { busy_world, canna, cut_scan, ferry, office, whole_piece }

// Adds a piece in place of any other with its id, which frees that one's room.
fn swap_in(edit planner: Planner, piece: Piece) {
  planner.remove(piece.id)
  planner.add(piece, [])
}

// A slow model of who gets room. After any change, it starts again with the most urgent scan.
fn plan_most_urgent_first(edit planner: Planner, now: Time) {
  queue = planner.jobs.values().map(job => (job.piece.scan.deadline, job.piece.id)).sorted()
  var at = 0
  while at < queue.size {
    (_, id) = queue[at]
    before = booked_legs(planner, id)
    _ = planner.plan(id, now)
    at = if booked_legs(planner, id) == before { at + 1 } else { 0 }
  }

  _ = planner.reshare(queue.map(((_, id)) => id), now)  // This has a model of its own.
}

fn copy_made_here(piece: Piece, edit rng: random.Rng) -> List<Arrival> {
  [Arrival { piece, is_spare: rng.below(5) == 0 }]
}

test "the most urgent scan books first, and one that fits nowhere is stranded" {
  var planner = planner_at_canna([early, late])
  planner.add(whole_piece(1, 6, deadline: 90), [])
  planner.add(whole_piece(2, 6, deadline: 50), [])
  planner.add(whole_piece(3, 6, deadline: 99), [])
  expect reviewed(edit planner, 0)
    == [(2, :new_scan, [1]), (1, :new_scan, [2]), (3, :new_scan, none)]
  expect reviewed(edit planner, 1) == []
}

test "room that's set aside isn't taken by a more urgent scan that's on time without it" {
  var planner = planner_at_canna([early, late])
  planner.add(whole_piece(1, 6, deadline: 90), [])
  _ = planner.review(0)
  planner.add(whole_piece(2, 6, deadline: 40), [])
  expect reviewed(edit planner, 1) == [(2, :new_scan, [2])]
}

test "room that's set aside is reshared for a scan that would be late, and spares come after" {
  var planner = planner_at_canna([early, late])
  planner.add(whole_piece(1, 6, deadline: 90), [])
  planner.add(whole_piece(3, 4), [], is_spare: true)
  _ = planner.review(0)
  planner.add(whole_piece(2, 7, deadline: 25), [])
  expect reviewed(edit planner, 1)
    == [(2, :new_scan, [2]), (2, :reshared, [1]), (1, :reshared, [2]), (3, :full(early), [2])]
}

test "freed room moves the other scans up" {
  var planner = planner_at_canna([early, late])
  for id in 1..=3 { planner.add(whole_piece(id, 6), []) }
  _ = planner.review(0)
  planner.remove(PieceId(1))
  expect reviewed(edit planner, 1) == [(2, :better_route, [1]), (3, :better_route, [2])]
}

test "room that a scan leaves for a better route goes to the most urgent scan that fits" {
  narrow = Contact { ..early, capacity: 4 }
  var planner = planner_at_canna([narrow, late])
  planner.add(whole_piece(1, 4, deadline: 50), [])
  planner.add(whole_piece(2, 4, deadline: 60), [])
  _ = planner.review(0)
  planner.add(whole_piece(3, 10, deadline: 40), [])
  planner.add(whole_piece(4, 10, deadline: 90), [])
  expect reviewed(edit planner, 1) == [(3, :new_scan, none), (4, :new_scan, none)]

  planner.remove(PieceId(1))
  expect reviewed(edit planner, 2) == [(2, :better_route, [1]), (3, :better_route, [2])]
}

test "spare copies take turns" {
  contacts = List.filled_by(4, at => ferry(at, canna, office, at * 10, at * 10 + 5))
  var planner = planner_at_canna(contacts)
  planner.add(whole_piece(1, 6, deadline: 50), [])
  planner.add(whole_piece(2, 6, deadline: 90), [])
  expect sent_on(edit planner, contacts) == [1, 2, 1, 2]
}

test "of spare copies that have been sent as often, the most urgent goes first" {
  roomy = Contact { ..early, capacity: 12 }
  var planner = planner_at_canna([roomy, late])
  planner.add(whole_piece(1, 6, deadline: 90), [])
  planner.add(whole_piece(2, 6, deadline: 50), [])
  _ = planner.review(0)
  _ = planner.depart(roomy)
  expect reviewed(edit planner, 20)
    == [(2, :no_way_back(roomy), [2]), (1, :no_way_back(roomy), none)]
}

test "spare copies that can't wait take turns too" {
  contacts = List.filled_by(6, at => ferry(at, canna, office, at * 5, at * 5 + 2))
  var planner = planner_at_canna(contacts + [slow_way_back])
  planner.add(whole_piece(1, 6, deadline: 30), [])
  planner.add(whole_piece(2, 6, deadline: 40), [])
  expect sent_on(edit planner, contacts) == [1, 2, 1, 2, 1, 2]
}

test "a spare that was handed over stays one after an overdue confirmation, and takes turns" {
  windows = List.filled_by(4, at => Contact {
    ..ferry(at, canna, office, at * 5, at * 5 + 2),
    medium: :radio,
  })

  var planner = planner_at_canna(windows + [late])
  planner.add(whole_piece(1, 6, deadline: 50), [], is_spare: true)
  planner.add(whole_piece(2, 6, deadline: 90), [], is_spare: true)
  expect sent_on(edit planner, windows) == [1, 2, 1, 2]
  planner.add(whole_piece(3, 6, deadline: 99), [])
  expect sent_on(edit planner, [late]) == [3]
}

test "a spare that has just arrived goes before one that has been sent" {
  var planner = planner_at_canna([early, late])
  planner.add(whole_piece(1, 6, deadline: 50), [])
  expect sent_on(edit planner, [early]) == [1]
  planner.add(whole_piece(2, 6, deadline: 90), [late], is_spare: true)
  expect sent_on(edit planner, [late]) == [2]
}

test "only a scan's own pieces count against it on a later leg" {
  var planner = with_narrow_leg()
  for piece in cut_scan(2, 4, split: 2) { planner.add(piece, [first_window, narrow_leg]) }
  expect reviewed(edit planner, 0) == [(21, :full(narrow_leg), [2])]
}

test "a piece that's sent again counts once on a later leg, and still does when it's confirmed" {
  var planner = with_narrow_leg()
  _ = planner.depart(first_window)
  expect reviewed(edit planner, 3) == [(10, :unconfirmed(first_window), [4, 5])]
  planner.remove(PieceId(10))
  expect reviewed(edit planner, 3) == []
}

test "a plan that's given up, or a spare that has left, no longer counts on a later leg" {
  is_spare = each(false, true)
  var planner = with_narrow_leg(is_spare)
  if is_spare { _ = planner.depart(first_window) } else { planner.remove(PieceId(10)) }
  expect reviewed(edit planner, 2) == [(11, :better_route, [4, 5])]
}

test "a piece that moves to a better route leaves its later leg to an earlier piece" {
  quickest = ferry(6, canna, office, 1, 2, capacity: 1)
  var planner = planner_at_canna([quickest, first_window, narrow_leg, late])
  pieces = cut_scan(1, 4, split: 3)
  planner.add(whole_piece(0, 1), [])
  planner.add(pieces[1], [])
  _ = planner.review(0)
  planner.add(pieces[0], [])
  expect reviewed(edit planner, 0) == [(10, :new_scan, [2])]
  planner.remove(PieceId(0))
  expect reviewed(edit planner, 1) == [(11, :better_route, [6]), (10, :better_route, [3, 5])]
}

test "when room is scarce, it goes to the most urgent scan that can use it" (seed: u32) {
  var rng = random.new(seed)
  contacts = List.filled_by(5, at => ferry(at, canna, office, at, at + 1, rng.between(2, 9)))
  var planner = planner_at_canna(contacts), model = planner_at_canna(contacts)
  for _ in 0..30 {
    for _ in 0..rng.between(1, 3) {
      item = whole_piece(rng.below(12), rng.between(1, 7), rng.below(6))
      swap_in(edit planner, item)
      swap_in(edit model, item)
    }

    _ = planner.review(0)
    plan_most_urgent_first(edit model, 0)
    for id, _ in model.jobs { expect booked_legs(planner, id) == booked_legs(model, id) }
  }
}

test "room that a piece leaves on a later leg goes to the first of its scan that can use it" (
  seed: u32,
) {
  contacts = narrowing_contacts(seed)
  var planner = planner_at_canna(contacts), model = planner_at_canna(contacts)
  var rng = random.stream(seed, 1)
  pieces = [0, 1].flat_map(id => cut_scan(id, rng.between(3, 7), rng.between(1, 2), deadline: 0))
  for _ in 0..30 {
    piece = pieces[rng.below(pieces.size)]
    if planner.jobs.has(piece.id) {
      planner.remove(piece.id)
      model.remove(piece.id)
    } else {
      planner.add(piece, [])
      model.add(piece, [])
    }

    _ = planner.review(0)
    plan_most_urgent_first(edit model, 0)
    for id, _ in model.jobs { expect booked_legs(planner, id) == booked_legs(model, id) }
  }
}

test "a booked scan is put back only by resharing, by a cancellation or as a spare" (seed: u32) {
  var rng = random.stream(seed, 1), promised = Map<PieceId, Route>()
  traffic = Traffic {
    contacts: busy_world(seed).contacts,
    scans: List.filled_by(6, id => [whole_piece(id, rng.between(1, 2), rng.below(13))]),
    max_events_a_minute: 4,
    arrival_odds: 5,
  }

  traffic.run(edit rng, copy_made_here, review => {
    Review { now, after: planner, decisions, history, .. } = review
    for id, was in promised {
      is_released = history.removed_since_review.has(id)
        or was.legs.any(leg => history.canceled.has(leg.id))
        or decisions.any(decision => decision.piece.id == id and decision.cause is :reshared)
      if is_released { continue }
      expect planner.jobs[id].booked_route() is some(route)
        and (route.legs == was.legs or route.arrives() < was.arrives())
    }

    promised.clear()
    for id, job in planner.jobs {
      if not job.is_spare() and job.booked_route() is some(route) and route.legs[0].departs > now {
        promised[id] = route
      }
    }
  })
}
