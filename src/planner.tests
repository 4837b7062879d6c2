import random
import ./random_traffic { Arrival, Review, Traffic }
import ./samples {
  busy_world, canna, cut_scan, each_reductions, eigg, every_way, ferry, known_capacity, office, rum,
  some_itinerary, whole_piece,
}
import ./scenario { Reduction }

fn planner_at_canna(contacts: [Contact]) -> Planner {
  Planner(canna, Frozen.of(Timetable(office, contacts)))
}

// Each decision as its scan, its cause and the ids of its legs.
fn reviewed(edit planner: Planner, now: Time) -> List<(Int, Cause, List<Int>?)> {
  planner.review(now).map(
    decision => (
      Int(decision.piece.id),
      decision.cause,
      decision.route.map(route => route.legs.map(leg => Int(leg.id))),
    )
  )
}

const early = ferry(1, canna, office, 10, 20)
const late = ferry(2, canna, office, 30, 40)

test "the most urgent scan books first, and one that fits nowhere is stranded" {
  var planner = planner_at_canna([early, late])
  planner.add(whole_piece(1, 6, deadline: 90), [])
  planner.add(whole_piece(2, 6, deadline: 50), [])
  planner.add(whole_piece(3, 6, deadline: 99), [])
  expect reviewed(edit planner, 0)
    == [(2, :new_scan, [1]), (1, :new_scan, [2]), (3, :new_scan, none)]
  expect reviewed(edit planner, 1) == []
}

test "room that's set aside isn't taken by a more urgent scan that's on time without it" {
  var planner = planner_at_canna([early, late])
  planner.add(whole_piece(1, 6, deadline: 90), [])
  _ = planner.review(0)
  planner.add(whole_piece(2, 6, deadline: 40), [])
  expect reviewed(edit planner, 1) == [(2, :new_scan, [2])]
}

test "room that's set aside is reshared for a scan that would be late, and spares come after" {
  var planner = planner_at_canna([early, late])
  planner.add(whole_piece(1, 6, deadline: 90), [])
  planner.add(whole_piece(3, 4), [], is_spare: true)
  _ = planner.review(0)
  planner.add(whole_piece(2, 7, deadline: 25), [])
  expect reviewed(edit planner, 1)
    == [(2, :new_scan, [2]), (2, :reshared, [1]), (1, :reshared, [2]), (3, :full(early), [2])]
}

test "a scan that can't be on time still goes, however late" {
  var planner = planner_at_canna([ferry(1, canna, office, 10, Int.max_value())])
  planner.add(whole_piece(1, 6, deadline: 0), [])
  expect reviewed(edit planner, 5) == [(1, :new_scan, [1])]
}

test "a later leg that's too small for the scan isn't planned on" {
  var planner =
    planner_at_canna([ferry(3, canna, rum, 1, 2), ferry(4, rum, office, 2, 3, capacity: 5), late])

  planner.add(whole_piece(1, 5), [])
  planner.add(whole_piece(2, 6), [])
  expect reviewed(edit planner, 0) == [(1, :new_scan, [3, 4]), (2, :new_scan, [2])]
}

test "a cancellation further on changes the plan here" {
  onward = ferry(4, rum, office, 5, 9)
  var planner = planner_at_canna([ferry(3, canna, rum, 1, 2), onward, late])
  planner.add(whole_piece(1, 5), [])
  _ = planner.review(0)
  planner.cancel(onward.id)
  expect reviewed(edit planner, 1) == [(1, :canceled(onward), [2])]
}

test "freed room moves the other scans up" {
  var planner = planner_at_canna([early, late])
  for id in 1..=3 { planner.add(whole_piece(id, 6), []) }
  _ = planner.review(0)
  planner.remove(PieceId(1))
  expect reviewed(edit planner, 1) == [(2, :better_route, [1]), (3, :better_route, [2])]
}

test "room that a scan leaves for a better route goes to the most urgent scan that fits" {
  narrow = Contact { ..early, capacity: 4 }
  var planner = planner_at_canna([narrow, late])
  planner.add(whole_piece(1, 4, deadline: 50), [])
  planner.add(whole_piece(2, 4, deadline: 60), [])
  _ = planner.review(0)
  planner.add(whole_piece(3, 10, deadline: 40), [])
  planner.add(whole_piece(4, 10, deadline: 90), [])
  expect reviewed(edit planner, 1) == [(3, :new_scan, none), (4, :new_scan, none)]

  planner.remove(PieceId(1))
  expect reviewed(edit planner, 2) == [(2, :better_route, [1]), (3, :better_route, [2])]
}

test "the last holder's plan is kept unless it's full or slower" {
  by_eigg = [ferry(3, canna, eigg, 1, 2), ferry(4, eigg, office, 2, 20)]
  var planner = planner_at_canna([early, late] + by_eigg)
  planner.add(whole_piece(1, 6), by_eigg)
  planner.add(whole_piece(2, 6), by_eigg)
  planner.add(whole_piece(3, 4), [late])
  expect reviewed(edit planner, 0) == [(2, :full(by_eigg[0]), [1]), (3, :better_route, [1])]
}

const rum_to_canna = ferry(7, rum, canna, 0, 1)
const by_rum = [ferry(3, canna, rum, 1, 2), ferry(4, rum, office, 2, 15)]

test "an on-time plan is left only for the earliest route that doesn't go back" {
  (has_other, is_spare) = (each(false, true), each(false, true))
  var planner = planner_at_canna(by_rum + if has_other { [early, late] } else { [late] })
  planner.add(whole_piece(1, 6, deadline: 40), [late], is_spare, itinerary: [rum_to_canna])
  expect reviewed(edit planner, 1) == if has_other { [(1, :better_route, [1])] } else { [] }
}

test "a scan may go back if its plan is late, full or missing" {
  var planner = planner_at_canna(by_rum + [Contact { ..early, capacity: 1 }, late])
  narrow = planner.timetable.contacts[2]
  planner.add(whole_piece(1, 2, deadline: 39), [late], itinerary: [rum_to_canna])
  planner.add(whole_piece(2, 2, deadline: 40), [narrow], itinerary: [rum_to_canna])
  planner.add(whole_piece(3, 2, deadline: 40), [], itinerary: [rum_to_canna])
  expect reviewed(edit planner, 1)
    == [(1, :better_route, [3, 4]), (2, :full(narrow), [3, 4]), (3, :new_scan, [3, 4])]
}

test "a plan that already goes back is kept, and isn't left for a sooner one that does" {
  slow = ferry(5, rum, office, 2, 16)
  var planner = planner_at_canna(by_rum + [slow])
  planner.add(whole_piece(1, 6), [by_rum[0], slow], itinerary: [rum_to_canna])
  expect reviewed(edit planner, 1) == []
}

test "a second copy may go where only the first has been" {
  var planner = planner_at_canna(by_rum + [late])
  planner.add(whole_piece(1, 6), [late], itinerary: [rum_to_canna])
  expect reviewed(edit planner, 1) == []
  planner.add(whole_piece(1, 6), [late], itinerary: [ferry(8, eigg, canna, 0, 1)])
  expect reviewed(edit planner, 1) == [(1, :better_route, [3, 4])]
}

test "a second copy doesn't take a spare off its on-time route to go back" {
  var planner = planner_at_canna(by_rum + [early, late])
  planner.cancel(early.id)
  planner.add(whole_piece(1, 6), [late], is_spare: true, itinerary: [rum_to_canna])
  _ = planner.review(1)
  planner.add(whole_piece(1, 6), each([early], by_rum[..]), each(false, true), itinerary: [
    rum_to_canna,
  ])
  _ = planner.review(1)
  expect booked_legs(planner, PieceId(1)) == [late]
}

test "a ferry's scan is planned again once its confirmation could have come back" {
  back = ferry(3, office, canna, 21, 25)
  var planner = planner_at_canna([early, back, late])
  planner.add(whole_piece(1, 6), [])
  _ = planner.review(0)
  expect planner.depart(early)
    == [Departure { piece: whole_piece(1, 6), onward: [], is_spare: false }]
  expect reviewed(edit planner, 24) == []
  expect reviewed(edit planner, 25) == [(1, :unconfirmed(early), [2])]
}

test "a radio window's confirmation is due as it closes" {
  window = Contact { ..early, medium: :radio }
  var planner = planner_at_canna([window, late])
  planner.add(whole_piece(1, 6), [])
  _ = planner.review(0)
  _ = planner.depart(window)
  expect reviewed(edit planner, 20) == [(1, :unconfirmed(window), [2])]
}

test "with no way back, a spare copy is booked, and gives way to any other scan" {
  back = ferry(3, office, canna, 21, 25)
  var planner = planner_at_canna([early, back, late])
  planner.cancel(back.id)
  planner.add(whole_piece(1, 6, deadline: 50), [])
  _ = planner.review(0)
  _ = planner.depart(early)
  expect reviewed(edit planner, 20) == [(1, :no_way_back(early), [2])]

  planner.add(whole_piece(2, 6, deadline: 90), [])
  expect reviewed(edit planner, 21) == [(2, :new_scan, [2]), (1, :full(late), none)]
}

test "a confirmation is awaited by the quickest way back, even one with no capacity" {
  gone = ferry(3, office, canna, 19, 21)
  to_rum = Contact { ..ferry(4, office, rum, 20, 22, capacity: 0), medium: :radio }
  from_rum = ferry(5, rum, canna, 22, 25, capacity: 0)
  slower = ferry(6, office, canna, 20, 28)
  var planner = planner_at_canna([early, gone, to_rum, from_rum, slower, late])
  planner.add(whole_piece(1, 6), [])
  _ = planner.review(0)
  _ = planner.depart(early)
  expect reviewed(edit planner, 24) == []
  expect reviewed(edit planner, 25) == [(1, :unconfirmed(early), [2])]
}

test "a spare copy is an ordinary scan again after a handover that can be confirmed" {
  window = Contact { ..late, medium: :radio }
  last = ferry(3, canna, office, 50, 60)
  var planner = planner_at_canna([early, window, last])
  planner.add(whole_piece(1, 6, deadline: 50), [])
  _ = planner.review(0)
  _ = planner.depart(early)
  expect reviewed(edit planner, 20) == [(1, :no_way_back(early), [2])]
  _ = planner.depart(window)

  planner.add(whole_piece(2, 6, deadline: 90), [])
  expect reviewed(edit planner, 40) == [
    (1, :unconfirmed(window), [3]),
    (2, :new_scan, none),
    (1, :reshared, none),
    (2, :reshared, [3]),
  ]
}

test "a scan that comes back isn't a spare copy any more" {
  var planner = planner_at_canna([early, late])
  planner.add(whole_piece(1, 6, deadline: 50), [])
  _ = planner.review(0)
  _ = planner.depart(early)
  planner.remove(PieceId(1))  // Its confirmation comes with it.
  planner.add(whole_piece(1, 6, deadline: 50), [])
  planner.add(whole_piece(2, 6, deadline: 90), [])
  expect reviewed(edit planner, 20) == [(1, :new_scan, [2]), (2, :new_scan, none)]
}

test "a scan that comes back while its spare copy is booked isn't a spare either" {
  var planner = planner_at_canna([early, late])
  planner.add(whole_piece(1, 6, deadline: 50), [])
  _ = planner.review(0)
  _ = planner.depart(early)
  _ = planner.review(20)
  planner.add(whole_piece(1, 6, deadline: 50), [])
  planner.add(whole_piece(2, 6, deadline: 90), [])
  expect reviewed(edit planner, 21) == [(1, :new_scan, [2]), (2, :new_scan, none)]
}

test "of spare copies that have been sent as often, the most urgent goes first" {
  roomy = Contact { ..early, capacity: 12 }
  var planner = planner_at_canna([roomy, late])
  planner.add(whole_piece(1, 6, deadline: 90), [])
  planner.add(whole_piece(2, 6, deadline: 50), [])
  _ = planner.review(0)
  _ = planner.depart(roomy)
  expect reviewed(edit planner, 20)
    == [(2, :no_way_back(roomy), [2]), (1, :no_way_back(roomy), none)]
}

// The scans that leave on these contacts, in order.
fn sent_on(edit planner: Planner, contacts: [Contact]) -> List<Int> {
  var sent = List<Int>()
  for contact in contacts {
    _ = planner.review(contact.departs)
    for departure in planner.depart(contact) { sent.push(Int(departure.piece.id)) }
  }

  sent
}

test "spare copies take turns" {
  contacts = List.filled_by(4, at => ferry(at, canna, office, at * 10, at * 10 + 5))
  var planner = planner_at_canna(contacts)
  planner.add(whole_piece(1, 6, deadline: 50), [])
  planner.add(whole_piece(2, 6, deadline: 90), [])
  expect sent_on(edit planner, contacts) == [1, 2, 1, 2]
}

const slow_way_back = ferry(9, office, canna, 41, 45)
const too_late = ferry(8, canna, office, 50, 60)

// Piece 1 has left on the early ferry, and would miss its deadline by waiting for a confirmation.
fn in_a_hurry(contacts: [Contact]) -> Planner {
  var planner = planner_at_canna([early, late, slow_way_back] + contacts)
  planner.add(whole_piece(1, 6, deadline: 40), [])
  _ = planner.review(0)
  _ = planner.depart(early)
  planner
}

test "a sender that can't wait has no route for its spare if the last chance is booked" {
  var planner = in_a_hurry([])
  planner.add(whole_piece(2, 6), [])
  expect reviewed(edit planner, 19) == [(2, :new_scan, [2])]
  expect reviewed(edit planner, 20) == [(1, :cannot_wait(early), none)]
  expect reviewed(edit planner, 45) == [(1, :unconfirmed(early), none)]
}

test "a sender goes on waiting if its last chance is canceled before its ferry arrives" {
  var planner = in_a_hurry([too_late])
  planner.cancel(late.id)
  expect reviewed(edit planner, 15) == [] and reviewed(edit planner, 20) == []
  expect reviewed(edit planner, 45) == [(1, :unconfirmed(early), [8])]
}

test "a spare that couldn't wait stays a spare if its last way back is then canceled" {
  var planner = in_a_hurry([too_late])
  planner.add(whole_piece(2, 6), [])
  expect reviewed(edit planner, 20) == [(2, :new_scan, [2]), (1, :cannot_wait(early), [8])]
  planner.cancel(slow_way_back.id)
  _ = planner.depart(late)
  planner.remove(PieceId(2))
  expect reviewed(edit planner, 45) == []
  planner.add(whole_piece(3, 6), [])
  expect reviewed(edit planner, 46) == [(3, :new_scan, [8]), (1, :full(too_late), none)]
}

// A scan of two pieces has left on the early ferry. It can wait, since it could still be on time.
fn with_fallback(contacts: [Contact]) -> Planner {
  var planner = planner_at_canna([early, late, slow_way_back, too_late] + contacts)
  for piece in cut_scan(1, 6, split: 3, deadline: 70) { planner.add(piece, []) }
  expect sent_on(edit planner, [early]) == [10, 11] and reviewed(edit planner, 20) == []
  planner
}

test "a sender stops waiting when a reduction leaves its fallback too small for the whole scan" {
  var planner = with_fallback([])
  planner.reduce(too_late, 5, 21)
  expect reviewed(edit planner, 21)
    == [(10, :cannot_wait(early), [2]), (11, :cannot_wait(early), [2])]
}

test "a sender goes on waiting if the scan still fits its fallback, or until it has no other" {
  other = ferry(7, canna, office, 55, 65)
  var planner = with_fallback([other])
  planner.reduce(too_late, each(6, 5), 21)
  expect reviewed(edit planner, 21) == []
  has_lost_first = planner.bookings.capacity_of(too_late) < 6
  planner.reduce(other, 0, 22)
  expect planner.review(22).size == if has_lost_first { 2 } else { 0 }
}

test "a sender goes on waiting if a reduction takes its last chance to be on time" {
  var planner = in_a_hurry([too_late])
  planner.reduce(late, 5, 20)
  expect reviewed(edit planner, 20) == []
  expect reviewed(edit planner, 45) == [(1, :unconfirmed(early), [8])]
}

const last_chance = ferry(7, canna, office, 55, 65, capacity: 6)
const wide = Contact { ..late, capacity: 12 }

// Pieces 1 and 2 have left. The first can wait, by `too_late` or `last_chance`. The second is less
// urgent but too large for those, so its spare will want the wide ferry, which can't take both.
fn with_rival_spare() -> Planner {
  roomy = Contact { ..early, capacity: 20 }
  var planner = planner_at_canna([roomy, wide, slow_way_back, too_late, last_chance])
  planner.add(whole_piece(1, 6, deadline: 70), [])
  planner.add(whole_piece(2, 11, deadline: 80), [])
  expect sent_on(edit planner, [roomy]) == [1, 2]
  planner
}

test "a spare goes last if its wait would have gone on but for that minute's reduction" {
  var planner = with_rival_spare()
  now = each(20, 21)
  _ = planner.review(now - 1)
  if each(false, true) { planner.cancel(too_late.id) } else { planner.reduce(too_late, 0, now) }
  planner.reduce(last_chance, 5, now)
  _ = planner.review(now)
  if each(false, true) {
    planner.add(whole_piece(1, 6, deadline: 70), [], is_spare: true)
  }

  expect sent_on(edit planner, [wide]) == [2]
}

test "a spare has its usual turn if a reduction came earlier, or made no difference" {
  var planner = with_rival_spare()
  learned = each(19, 20)
  planner.reduce(last_chance, 5, learned)
  if learned == 20 { planner.cancel(last_chance.id) }
  planner.cancel(too_late.id)
  _ = planner.review(20)
  expect sent_on(edit planner, [wide]) == [1]
}

test "of the spares whose waits reductions have ended, the first to end goes first" {
  is_same_minute = each(false, true)
  narrow = Contact { ..late, capacity: 6 }
  small = Contact { ..last_chance, capacity: 4 }
  var planner = planner_at_canna([early, narrow, slow_way_back, too_late, small])
  planner.add(whole_piece(1, 4, deadline: 70), [])
  planner.add(whole_piece(2, 6, deadline: 80), [])
  expect sent_on(edit planner, [early]) == [1, 2] and reviewed(edit planner, 20) == []

  // Only piece 1 still fits the last chance, until that's reduced too.
  planner.reduce(too_late, 0, if is_same_minute { 22 } else { 21 })
  if not is_same_minute { _ = planner.review(21) }
  planner.reduce(small, 0, 22)
  _ = planner.review(22)
  expect sent_on(edit planner, [narrow]) == if is_same_minute { [1] } else { [2] }
}

test "a spare that a reduction has put last has its usual turn once it has left" {
  windows = List.filled_by(4, at => ferry(10 + at, canna, office, 22 + 2 * at, 23 + 2 * at))
  var planner = planner_at_canna([early, slow_way_back, too_late] + windows)
  planner.add(whole_piece(1, 6, deadline: 70), [])
  expect sent_on(edit planner, [early]) == [1] and reviewed(edit planner, 20) == []
  planner.reduce(too_late, 0, 21)
  expect sent_on(edit planner, windows[..1]) == [1]
  planner.add(whole_piece(2, 6, deadline: 70), [], is_spare: true)

  // Each has then been sent twice, so the tie goes to the first.
  expect sent_on(edit planner, windows[1..]) == [2, 2, 1]
}

test "spare copies that can't wait take turns too" {
  contacts = List.filled_by(6, at => ferry(at, canna, office, at * 5, at * 5 + 2))
  var planner = planner_at_canna(contacts + [slow_way_back])
  planner.add(whole_piece(1, 6, deadline: 30), [])
  planner.add(whole_piece(2, 6, deadline: 40), [])
  expect sent_on(edit planner, contacts) == [1, 2, 1, 2, 1, 2]
}

test "a spare that was handed over stays one after an overdue confirmation, and takes turns" {
  windows = List.filled_by(4, at => Contact {
    ..ferry(at, canna, office, at * 5, at * 5 + 2),
    medium: :radio,
  })

  var planner = planner_at_canna(windows + [late])
  planner.add(whole_piece(1, 6, deadline: 50), [], is_spare: true)
  planner.add(whole_piece(2, 6, deadline: 90), [], is_spare: true)
  expect sent_on(edit planner, windows) == [1, 2, 1, 2]
  planner.add(whole_piece(3, 6, deadline: 99), [])
  expect sent_on(edit planner, [late]) == [3]
}

test "a spare that has just arrived goes before one that has been sent" {
  var planner = planner_at_canna([early, late])
  planner.add(whole_piece(1, 6, deadline: 50), [])
  expect sent_on(edit planner, [early]) == [1]
  planner.add(whole_piece(2, 6, deadline: 90), [late], is_spare: true)
  expect sent_on(edit planner, [late]) == [2]
}

test "a spare's arrival leaves an ordinary copy ordinary, even one that's stranded or waiting" {
  var planner = planner_at_canna([early, slow_way_back])
  planner.add(whole_piece(1, 6), [])
  planner.add(whole_piece(2, 6), [])
  steps = each(0..3)
  if steps > 0 { _ = planner.review(0) }
  if steps > 1 { _ = planner.depart(early) }
  for id in 1..=2 { planner.add(whole_piece(id, 6), [], is_spare: true) }
  _ = planner.review(if steps > 1 { slow_way_back.arrives } else { 10 })
  expect planner.jobs.all((_, job) => not job.is_spare())
}

test "a spare's arrival neither brings forward nor calls off an overdue confirmation" {
  var planner = in_a_hurry([too_late])
  _ = planner.review(20)
  planner.add(whole_piece(1, 6, deadline: 40), [late], is_spare: true)
  planner.add(whole_piece(2, 6), [])
  expect reviewed(edit planner, 21) == [(2, :new_scan, [2]), (1, :full(late), [8])]
  _ = planner.depart(late)
  planner.remove(PieceId(2))
  planner.add(whole_piece(3, 6), [])
  expect reviewed(edit planner, 45) == [
    (1, :unconfirmed(early), [8]),
    (3, :new_scan, none),
    (1, :reshared, none),
    (3, :reshared, [8]),
  ]
}

const eigg_to_canna = ferry(6, eigg, canna, 20, 21)

// Piece 1 left on the early ferry, and a second copy has come during the wait, which lasts
// until 45.
fn with_second_copy(intended: [Contact], contacts: [Contact] = []) -> Planner {
  var planner = planner_at_canna([early, late, slow_way_back, too_late] + contacts)
  planner.add(whole_piece(1, 6), [])
  expect sent_on(edit planner, [early]) == [1]
  planner.add(whole_piece(1, 6), intended, is_spare: each(false, true), itinerary: [eigg_to_canna])
  expect reviewed(edit planner, 21) == []
  planner
}

test "a second copy waits until the confirmation is overdue, whatever other copy is confirmed" {
  var planner = with_second_copy([late])
  planner.confirm_earlier(PieceId(1), hops: 5)
  expect reviewed(edit planner, 44) == []
  expect reviewed(edit planner, 45) == [(1, :unconfirmed(early), [8])]
  expect not planner.jobs[PieceId(1)].is_spare()
}

test "after the confirmation, a second copy is a spare with its last holder's plan, if that's left" {
  now = each(30, 31)
  var planner = with_second_copy([late])
  planner.confirm_earlier(PieceId(1), hops: 0)
  expect reviewed(edit planner, now) == if now == 30 { [] } else { [(1, :new_scan, [8])] }
  expect reviewed(edit planner, 45) == [] and planner.jobs[PieceId(1)].is_spare()
}

test "a confirmation that comes late still makes the second copy give way" {
  var planner = with_second_copy([])
  _ = planner.review(45)
  planner.add(whole_piece(2, 6), [])
  expect reviewed(edit planner, 46) == [(2, :new_scan, none)]
  planner.confirm_earlier(PieceId(1), hops: 0)
  expect reviewed(edit planner, 47) == [(2, :better_route, [8]), (1, :full(too_late), none)]
}

test "the first copy's confirmation doesn't end the wait for the second's" {
  var planner = with_second_copy([])
  expect sent_on(edit planner, [too_late]) == [1]
  planner.confirm_earlier(PieceId(1), hops: 0)
  expect reviewed(edit planner, 59) == []
  expect reviewed(edit planner, 60) == [(1, :no_way_back(too_late), none)]
}

test "when a wait is over, a second copy doesn't leave its last holder's plan to go back" {
  by_eigg = [ferry(3, canna, eigg, 46, 47), ferry(4, eigg, office, 47, 48)]
  var planner = with_second_copy([too_late], by_eigg)
  if each(false, true) { planner.confirm_earlier(PieceId(1), hops: 0) }
  _ = planner.review(45)
  expect booked_legs(planner, PieceId(1)) == [too_late]
}

test "a spare that's made ordinary takes the other spares' room" {
  var planner = planner_at_canna([early])
  planner.add(whole_piece(1, 6, deadline: 50), [], is_spare: true)
  planner.add(whole_piece(2, 6, deadline: 90), [], is_spare: true)
  _ = planner.review(0)
  planner.promote(PieceId(2))
  expect reviewed(edit planner, 1) == [(2, :better_route, [1]), (1, :full(early), none)]
}

test "a repeat makes a spare ordinary only if it was handed over, even if it has been sent since" {
  is_spare = each(true, false)
  var planner = planner_at_canna([early, late])
  planner.add(whole_piece(1, 6, deadline: 50), [], is_spare)
  expect sent_on(edit planner, [early]) == [1]
  _ = planner.review(20)
  planner.promote(PieceId(1))
  planner.add(whole_piece(2, 6, deadline: 90), [])
  expect sent_on(edit planner, [late]) == if is_spare { [1] } else { [2] }
}

const first_window = Contact { ..ferry(3, canna, rum, 1, 3), medium: :radio }
const second_window = Contact { ..ferry(4, canna, rum, 3, 4), medium: :radio }
const narrow_leg = ferry(5, rum, office, 5, 6, capacity: 3)

// Scan 1 has two pieces, and only one of them fits on the quick way's second leg.
fn with_narrow_leg(is_spare: Bool = false) -> Planner {
  var planner = planner_at_canna([first_window, second_window, narrow_leg, late])
  for piece in cut_scan(1, 6, split: 3) { planner.add(piece, [], is_spare) }
  expect reviewed(edit planner, 0) == [(10, :new_scan, [3, 5]), (11, :new_scan, [2])]
  planner
}

test "only a scan's own pieces count against it on a later leg" {
  var planner = with_narrow_leg()
  for piece in cut_scan(2, 4, split: 2) { planner.add(piece, [first_window, narrow_leg]) }
  expect reviewed(edit planner, 0) == [(21, :full(narrow_leg), [2])]
}

test "a piece that's sent again counts once on a later leg, and still does when it's confirmed" {
  var planner = with_narrow_leg()
  _ = planner.depart(first_window)
  expect reviewed(edit planner, 3) == [(10, :unconfirmed(first_window), [4, 5])]
  planner.remove(PieceId(10))
  expect reviewed(edit planner, 3) == []
}

test "a plan that's given up, or a spare that has left, no longer counts on a later leg" {
  is_spare = each(false, true)
  var planner = with_narrow_leg(is_spare)
  if is_spare { _ = planner.depart(first_window) } else { planner.remove(PieceId(10)) }
  expect reviewed(edit planner, 2) == [(11, :better_route, [4, 5])]
}

test "a piece that moves to a better route leaves its later leg to an earlier piece" {
  quickest = ferry(6, canna, office, 1, 2, capacity: 1)
  var planner = planner_at_canna([quickest, first_window, narrow_leg, late])
  pieces = cut_scan(1, 4, split: 3)
  planner.add(whole_piece(0, 1), [])
  planner.add(pieces[1], [])
  _ = planner.review(0)
  planner.add(pieces[0], [])
  expect reviewed(edit planner, 0) == [(10, :new_scan, [2])]
  planner.remove(PieceId(0))
  expect reviewed(edit planner, 1) == [(11, :better_route, [6]), (10, :better_route, [3, 5])]
}

test "a reduction leaves the scans that fit alone, and later ones go by it" {
  var planner = planner_at_canna([early, late])
  planner.add(whole_piece(1, 4), [])
  planner.add(whole_piece(2, 2), [], is_spare: true)
  _ = planner.review(0)
  planner.reduce(early, 6, 1)
  expect not planner.is_upset and reviewed(edit planner, 1) == []
  planner.add(whole_piece(3, 3), [early])
  expect reviewed(edit planner, 2) == [(3, :full(early), [2])]
  expect sent_on(edit planner, [early]) == [1, 2]
}

test "when the bookings no longer fit, spares give way first, and then the least urgent scans" {
  var planner = planner_at_canna([early, late])
  planner.add(whole_piece(1, 3, deadline: 90), [])
  planner.add(whole_piece(2, 3, deadline: 10), [], is_spare: true)
  _ = planner.review(0)
  planner.add(whole_piece(3, 3, deadline: 50), [])
  _ = planner.review(1)
  planner.reduce(early, 3, 2)
  expect reviewed(edit planner, 2) == [(1, :full(early), [2]), (2, :full(early), [2])]
  expect sent_on(edit planner, [early]) == [3]
}

test "room that's left on a reduced contact goes to a scan that didn't fit before" {
  var planner = planner_at_canna([early, late])
  planner.add(whole_piece(1, 8), [])
  planner.add(whole_piece(2, 4), [])
  _ = planner.review(0)
  planner.reduce(early, 5, 1)
  expect reviewed(edit planner, 1)
    == [(1, :full(early), none), (2, :better_route, [1]), (1, :better_route, [2])]
}

test "a scan that has just lost a later leg doesn't push another off a reduced contact" {
  wide_leg = ferry(6, rum, office, 7, 8)
  var planner = planner_at_canna([first_window, narrow_leg, wide_leg, late])
  planner.add(whole_piece(1, 3, deadline: 50), [])
  planner.add(whole_piece(2, 4, deadline: 90), [])
  _ = planner.review(0)
  planner.cancel(narrow_leg.id)
  planner.reduce(first_window, 4, 1)
  expect reviewed(edit planner, 1) == [(1, :canceled(narrow_leg), [2])]
}

test "a piece that a reduction leaves out no longer counts on its later leg" {
  var planner = with_narrow_leg()
  planner.reduce(first_window, 0, 0)
  planner.reduce(second_window, 2, 0)
  _ = planner.review(0)
  expect planner.later_legs.room_on(narrow_leg, ScanId(1)) == 3
}

// Adds a piece in place of any other with its id, which frees that one's room.
fn swap_in(edit planner: Planner, piece: Piece) {
  planner.remove(piece.id)
  planner.add(piece, [])
}

// The contacts that could take this job's scan, beside those booked for other scans. A spare copy
// is only in the way of another spare.
fn open_contacts(planner: Planner, job: Job, reductions: [Reduction], now: Time) -> List<Contact> {
  planner.timetable.contacts.filter(contact => {
    taken = planner.jobs.values()
      .filter(
        other => other.piece != job.piece
          and (not other.is_spare() or job.is_spare())
          and other.stage is :booked(route)
          and route.legs[0] == contact
      )
      .sum(other => other.piece.size)

    not planner.canceled.has(contact.id)
      and taken + job.piece.size <= known_capacity(reductions, contact, canna, now)
  })
}

// When a job should arrive by these contacts. If it's on time, the only route back that it can use
// is the one that it has.
fn soonest_arrival(open: [Contact], job: Job, itinerary: [Contact], now: Time) -> Int? {
  var ways = every_way(open, canna, now, office)
  if job.stage is :booked(route) and route.arrives() <= job.piece.scan.deadline {
    ahead = open.filter(leg => not itinerary.any(earlier => earlier.from == leg.to))
    own = open.filter(leg => route.legs.has(leg))
    ways = every_way(ahead, canna, now, office) + every_way(own, canna, now, office)
  }

  ways.min().map(way => way.0)
}

// Another scan comes in this piece's place, with a size and a deadline of its own.
fn another_scan(piece: Piece, edit rng: random.Rng) -> List<Arrival> {
  other = whole_piece(Int(piece.id), rng.between(1, 2), rng.below(13))
  [Arrival { piece: other, is_spare: rng.below(3) == 0, itinerary: some_itinerary(edit rng) }]
}

test "after every review, each scan to be sent has the earliest route that's open to it" (
  seed: u32,
) {
  var rng = random.stream(seed, 1)
  contacts = busy_world(seed).contacts
  traffic = Traffic {
    contacts,
    reductions: each_reductions(contacts, seed),
    scans: List.filled_by(6, id => [whole_piece(id, 1)]),
    max_events_a_minute: 3,
    arrival_odds: 3,
    removes_earlier_copies: true,
  }

  traffic.run(edit rng, another_scan, review => {
    Review { now, after: planner, history, .. } = review
    for id, job in planner.jobs {
      if job.stage is :waiting(until, _) {
        expect now < until
      } else {
        planned = if job.stage is :booked(route) { Int(route.arrives()) } else { none }
        open = open_contacts(planner, job, traffic.reductions, now)
        expect planned == soonest_arrival(open, job, history.itineraries[id], now)
      }
    }
  })
}

// What this job's scan has on a later leg, counting the job itself. `sent` has the pieces that have
// left as ordinary copies, with each of their later legs.
fn later_load(planner: Planner, sent: [(Piece, Contact)], job: Job, leg: Contact) -> Int {
  var pieces = Set.of([job.piece])
  for (piece, by) in sent {
    if by == leg { pieces.add(piece) }
  }

  for _, other in planner.jobs {
    if (not other.is_spare() or job.is_spare())
        and other.stage is :booked(route)
        and route.legs[1..].has(leg) {
      pieces.add(other.piece)
    }
  }

  pieces.keys().filter(piece => piece.scan == job.piece.scan).sum(piece => piece.size)
}

// Canna has wide contacts to the other islands, and theirs are narrow.
fn narrowing_contacts(seed: u32) -> List<Contact> {
  busy_world(seed).contacts.map(contact => if contact.from == canna and contact.to != office {
    Contact { ..contact, capacity: contact.capacity * 2 }
  } else {
    contact
  })
}

fn copy_from_anywhere(piece: Piece, edit rng: random.Rng) -> List<Arrival> {
  [Arrival { piece, is_spare: rng.below(5) == 0, itinerary: some_itinerary(edit rng) }]
}

test "each piece has the earliest route whose later legs have room for it" (seed: u32) {
  var rng = random.stream(seed, 1)
  contacts = narrowing_contacts(seed)
  traffic = Traffic {
    contacts,
    reductions: each_reductions(contacts, seed),
    scans: [0, 1].map(id => cut_scan(id, rng.between(3, 7), rng.between(1, 2), rng.below(13))),
    max_events_a_minute: 7,
    arrival_odds: 5,
  }

  traffic.run(edit rng, copy_from_anywhere, review => {
    Review { now, after: planner, history, .. } = review
    for id, job in planner.jobs {
      if job.stage is :waiting(_, _) { continue }
      open = open_contacts(planner, job, traffic.reductions, now)
        .filter(leg => later_load(planner, history.sent, job, leg) <= leg.capacity)
      planned = if job.stage is :booked(route) { Int(route.arrives()) } else { none }
      expect planned == soonest_arrival(open, job, history.itineraries[id], now)
      if job.stage is :booked(route) { expect route.legs.all(leg => open.has(leg)) }
    }
  })
}

fn booked_legs(planner: Planner, id: PieceId) -> List<Contact>? {
  if planner.jobs[id].stage is :booked(route) { route.legs } else { none }
}

// A slow model of who gets room. After any change, it starts again with the most urgent scan.
fn plan_most_urgent_first(edit planner: Planner, now: Time) {
  queue = planner.jobs.values().map(job => (job.piece.scan.deadline, job.piece.id)).sorted()
  var at = 0
  while at < queue.size {
    (_, id) = queue[at]
    before = booked_legs(planner, id)
    _ = planner.plan(id, now)
    at = if booked_legs(planner, id) == before { at + 1 } else { 0 }
  }

  _ = planner.reshare(queue.map(((_, id)) => id), now)  // This has a model of its own.
}

test "when room is scarce, it goes to the most urgent scan that can use it" (seed: u32) {
  var rng = random.new(seed)
  contacts = List.filled_by(5, at => ferry(at, canna, office, at, at + 1, rng.between(2, 9)))
  var planner = planner_at_canna(contacts), model = planner_at_canna(contacts)
  for _ in 0..30 {
    for _ in 0..rng.between(1, 3) {
      item = whole_piece(rng.below(12), rng.between(1, 7), rng.below(6))
      swap_in(edit planner, item)
      swap_in(edit model, item)
    }

    _ = planner.review(0)
    plan_most_urgent_first(edit model, 0)
    for id, _ in model.jobs { expect booked_legs(planner, id) == booked_legs(model, id) }
  }
}

test "room that a piece leaves on a later leg goes to the first of its scan that can use it" (
  seed: u32,
) {
  contacts = narrowing_contacts(seed)
  var planner = planner_at_canna(contacts), model = planner_at_canna(contacts)
  var rng = random.stream(seed, 1)
  pieces = [0, 1].flat_map(id => cut_scan(id, rng.between(3, 7), rng.between(1, 2), deadline: 0))
  for _ in 0..30 {
    piece = pieces[rng.below(pieces.size)]
    if planner.jobs.has(piece.id) {
      planner.remove(piece.id)
      model.remove(piece.id)
    } else {
      planner.add(piece, [])
      model.add(piece, [])
    }

    _ = planner.review(0)
    plan_most_urgent_first(edit model, 0)
    for id, _ in model.jobs { expect booked_legs(planner, id) == booked_legs(model, id) }
  }
}

fn copy_made_here(piece: Piece, edit rng: random.Rng) -> List<Arrival> {
  [Arrival { piece, is_spare: rng.below(5) == 0 }]
}

test "a booked scan is put back only by resharing, by a cancellation or as a spare" (seed: u32) {
  var rng = random.stream(seed, 1), promised = Map<PieceId, Route>()
  traffic = Traffic {
    contacts: busy_world(seed).contacts,
    scans: List.filled_by(6, id => [whole_piece(id, rng.between(1, 2), rng.below(13))]),
    max_events_a_minute: 4,
    arrival_odds: 5,
  }

  traffic.run(edit rng, copy_made_here, review => {
    Review { now, after: planner, decisions, history, .. } = review
    for id, was in promised {
      is_released = history.removed_since_review.has(id)
        or was.legs.any(leg => history.canceled.has(leg.id))
        or decisions.any(decision => decision.piece.id == id and decision.cause is :reshared)
      if is_released { continue }
      expect planner.jobs[id].stage is :booked(route)
        and (route.legs == was.legs or route.arrives() < was.arrives())
    }

    promised.clear()
    for id, job in planner.jobs {
      if not job.is_spare() and job.stage is :booked(route) and route.legs[0].departs > now {
        promised[id] = route
      }
    }
  })
}

test "a reduction puts back no scan that fits after those that come before it" (seed: u32) {
  var rng = random.new(seed)
  contacts = List.filled_by(4, at => ferry(at, canna, office, at, at + 1, rng.between(4, 12)))
  var planner = planner_at_canna(contacts)
  for id in 0..rng.below(10) {
    // None can be on time, so there's no resharing.
    planner.add(whole_piece(id, rng.between(1, 5), 0), [], is_spare: rng.chance(0.3))
    _ = planner.review(0)
  }

  contact = contacts[rng.below(contacts.size)]
  capacity = rng.below(contact.capacity)
  before = copy planner
  on_board = planner.jobs.filter_map((id, job) => if booked_legs(planner, id) == [contact] {
    job
  } else {
    none
  })

  planner.reduce(contact, capacity, 0)
  decisions = planner.review(0)
  if on_board.sum(job => job.piece.size) <= capacity {
    expect decisions == [] and planner.jobs == before.jobs
  }

  var room = capacity
  for job in on_board.filter(job => not job.is_spare()).sorted_by(job => job.piece.id) {
    if job.piece.size > room { continue }
    room -= job.piece.size
    expect booked_legs(planner, job.piece.id) is some([leg]) and leg.arrives <= contact.arrives
  }

  expect planner.depart(contact).sum(departure => departure.piece.size) <= capacity
}

test "a reduction that leaves room for every booking changes no plan, whatever waits it ends" (
  seed: u32,
) {
  var rng = random.new(seed)

  // A confirmation of the first ferry is due at 15, so only the later contacts let a sender wait.
  first = ferry(20, canna, office, 0, 1, capacity: 100)
  contacts = List.filled_by(6, at => {
    ferry(at, canna, office, 6 + 3 * at, 7 + 3 * at, rng.between(2, 6))
  })

  var planner = planner_at_canna([first, ferry(21, office, canna, 14, 15)] + contacts)
  for id in 0..6 {
    planner.add(whole_piece(id, rng.between(1, 4), rng.between(10, 25)), [])
  }

  _ = sent_on(edit planner, [first])
  var unreduced = copy contacts
  for now in 1..15 {
    if rng.chance(0.3) {
      planner.add(whole_piece(10 + now, rng.between(1, 4), 30), [], rng.chance(0.7))
    }

    _ = planner.review(now)
    unreduced.retain(contact => contact.departs >= now)
    if not unreduced.is_empty() and rng.chance(0.5) {
      contact = unreduced.remove(rng.below(unreduced.size))
      booked = contact.capacity - planner.bookings.room_on(contact)
      before = copy planner
      if booked < contact.capacity {
        planner.reduce(contact, rng.between(booked, contact.capacity - 1), now)
      }

      for decision in planner.review(now) {
        expect before.jobs[decision.piece.id].stage is :waiting(_, _)
      }

      for id, job in before.jobs {
        if job.stage is :booked(route) { expect booked_legs(planner, id) == route.legs }
      }
    }

    for contact in contacts.filter(contact => contact.departs == now) {
      _ = planner.depart(contact)
    }
  }
}
