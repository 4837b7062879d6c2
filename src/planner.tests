// The helpers that the tests in planner/ share, and the tests of what a reduction does to bookings.
import random
import ./samples { busy_world, canna, cut_scan, ferry, office, rum, whole_piece }

const early = ferry(1, canna, office, 10, 20)
const late = ferry(2, canna, office, 30, 40)

const slow_way_back = ferry(9, office, canna, 41, 45)
const too_late = ferry(8, canna, office, 50, 60)

const first_window = Contact { ..ferry(3, canna, rum, 1, 3), medium: :radio }
const second_window = Contact { ..ferry(4, canna, rum, 3, 4), medium: :radio }
const narrow_leg = ferry(5, rum, office, 5, 6, capacity: 3)

fn planner_at_canna(contacts: [Contact]) -> Planner {
  Planner(canna, Frozen.of(Timetable(office, contacts)))
}

// Each decision as its scan, its cause and the ids of its legs.
fn reviewed(edit planner: Planner, now: Time) -> List<(Int, Cause, List<Int>?)> {
  planner.review(now).map(
    decision => (
      Int(decision.piece.id),
      decision.cause,
      decision.route.map(route => route.legs.map(leg => Int(leg.id))),
    )
  )
}

// The scans that leave on these contacts, in order.
fn sent_on(edit planner: Planner, contacts: [Contact]) -> List<Int> {
  var sent = List<Int>()
  for contact in contacts {
    _ = planner.review(contact.departs)
    for departure in planner.depart(contact) { sent.push(Int(departure.piece.id)) }
  }

  sent
}

fn booked_legs(planner: Planner, id: PieceId) -> List<Contact>? {
  planner.jobs[id].booked_route()?.legs
}

// Piece 1 has left on the early ferry, and would miss its deadline by waiting for a confirmation.
fn in_a_hurry(contacts: [Contact]) -> Planner {
  var planner = planner_at_canna([early, late, slow_way_back] + contacts)
  planner.add(whole_piece(1, 6, deadline: 40), [])
  _ = planner.review(0)
  _ = planner.depart(early)
  planner
}

// Scan 1 has two pieces, and only one of them fits on the quick way's second leg.
fn with_narrow_leg(is_spare: Bool = false) -> Planner {
  var planner = planner_at_canna([first_window, second_window, narrow_leg, late])
  for piece in cut_scan(1, 6, split: 3) { planner.add(piece, [], is_spare) }
  expect reviewed(edit planner, 0) == [(10, :new_scan, [3, 5]), (11, :new_scan, [2])]
  planner
}

// Canna has wide contacts to the other islands, and theirs are narrow.
fn narrowing_contacts(seed: u32) -> List<Contact> {
  busy_world(seed).contacts.map(contact => if contact.from == canna and contact.to != office {
    Contact { ..contact, capacity: contact.capacity * 2 }
  } else {
    contact
  })
}

test "a reduction leaves the scans that fit alone, and later ones go by it" {
  var planner = planner_at_canna([early, late])
  planner.add(whole_piece(1, 4), [])
  planner.add(whole_piece(2, 2), [], is_spare: true)
  _ = planner.review(0)
  planner.reduce(early, 6, 1)
  expect planner.triggers.is_empty() and reviewed(edit planner, 1) == []
  planner.add(whole_piece(3, 3), [early])
  expect reviewed(edit planner, 2) == [(3, :full(early), [2])]
  expect sent_on(edit planner, [early]) == [1, 2]
}

test "when the bookings no longer fit, spares give way first, and then the least urgent scans" {
  var planner = planner_at_canna([early, late])
  planner.add(whole_piece(1, 3, deadline: 90), [])
  planner.add(whole_piece(2, 3, deadline: 10), [], is_spare: true)
  _ = planner.review(0)
  planner.add(whole_piece(3, 3, deadline: 50), [])
  _ = planner.review(1)
  planner.reduce(early, 3, 2)
  expect reviewed(edit planner, 2) == [(1, :full(early), [2]), (2, :full(early), [2])]
  expect sent_on(edit planner, [early]) == [3]
}

test "room that's left on a reduced contact goes to a scan that didn't fit before" {
  var planner = planner_at_canna([early, late])
  planner.add(whole_piece(1, 8), [])
  planner.add(whole_piece(2, 4), [])
  _ = planner.review(0)
  planner.reduce(early, 5, 1)
  expect reviewed(edit planner, 1)
    == [(1, :full(early), none), (2, :better_route, [1]), (1, :better_route, [2])]
}

test "a scan that has just lost a later leg doesn't push another off a reduced contact" {
  wide_leg = ferry(6, rum, office, 7, 8)
  var planner = planner_at_canna([first_window, narrow_leg, wide_leg, late])
  planner.add(whole_piece(1, 3, deadline: 50), [])
  planner.add(whole_piece(2, 4, deadline: 90), [])
  _ = planner.review(0)
  planner.cancel(narrow_leg.id)
  planner.reduce(first_window, 4, 1)
  expect reviewed(edit planner, 1) == [(1, :canceled(narrow_leg), [2])]
}

test "a piece that a reduction leaves out no longer counts on its later leg" {
  var planner = with_narrow_leg()
  planner.reduce(first_window, 0, 0)
  planner.reduce(second_window, 2, 0)
  _ = planner.review(0)
  expect planner.later_legs.room_on(narrow_leg, ScanId(1)) == 3
}

test "a reduction puts back no scan that fits after those that come before it" (seed: u32) {
  var rng = random.new(seed)
  contacts = List.filled_by(4, at => ferry(at, canna, office, at, at + 1, rng.between(4, 12)))
  var planner = planner_at_canna(contacts)
  for id in 0..rng.below(10) {
    // None can be on time, so there's no resharing.
    planner.add(whole_piece(id, rng.between(1, 5), 0), [], is_spare: rng.chance(0.3))
    _ = planner.review(0)
  }

  contact = contacts[rng.below(contacts.size)]
  capacity = rng.below(contact.capacity)
  before = copy planner
  on_board = planner.jobs.filter_map((id, job) => if booked_legs(planner, id) == [contact] {
    job
  } else {
    none
  })

  planner.reduce(contact, capacity, 0)
  decisions = planner.review(0)
  if on_board.sum(job => job.piece.size) <= capacity {
    expect decisions == [] and planner.jobs == before.jobs
  }

  var room = capacity
  for job in on_board.filter(job => not job.is_spare()).sorted_by(job => job.piece.id) {
    if job.piece.size > room { continue }
    room -= job.piece.size
    expect booked_legs(planner, job.piece.id) is some([leg]) and leg.arrives <= contact.arrives
  }

  expect planner.depart(contact).sum(departure => departure.piece.size) <= capacity
}

test "a reduction that leaves room for every booking changes no plan, whatever waits it ends" (
  seed: u32,
) {
  var rng = random.new(seed)

  // A confirmation of the first ferry is due at 15, so only the later contacts let a sender wait.
  first = ferry(20, canna, office, 0, 1, capacity: 100)
  contacts = List.filled_by(6, at => {
    ferry(at, canna, office, 6 + 3 * at, 7 + 3 * at, rng.between(2, 6))
  })

  var planner = planner_at_canna([first, ferry(21, office, canna, 14, 15)] + contacts)
  for id in 0..6 {
    planner.add(whole_piece(id, rng.between(1, 4), rng.between(10, 25)), [])
  }

  _ = sent_on(edit planner, [first])
  var unreduced = copy contacts
  for now in 1..15 {
    if rng.chance(0.3) {
      planner.add(whole_piece(10 + now, rng.between(1, 4), 30), [], rng.chance(0.7))
    }

    _ = planner.review(now)
    unreduced.retain(contact => contact.departs >= now)
    if not unreduced.is_empty() and rng.chance(0.5) {
      contact = unreduced.remove(rng.below(unreduced.size))
      booked = contact.capacity - planner.bookings.room_on(contact)
      before = copy planner
      if booked < contact.capacity {
        planner.reduce(contact, rng.between(booked, contact.capacity - 1), now)
      }

      for decision in planner.review(now) { expect before.jobs[decision.piece.id].is_waiting() }

      for id, job in before.jobs {
        if job.booked_route() is some(route) { expect booked_legs(planner, id) == route.legs }
      }
    }

    for contact in contacts.filter(contact => contact.departs == now) {
      _ = planner.depart(contact)
    }
  }
}
