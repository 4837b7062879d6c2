import ../samples { canna, eigg, ferry, office, whole_piece }

const eigg_to_canna = ferry(6, eigg, canna, 20, 21)

// Piece 1 left on the early ferry, and a second copy has come during the wait, which lasts
// until 45.
fn with_second_copy(intended: [Contact], contacts: [Contact] = []) -> Planner {
  var planner = planner_at_canna([early, late, slow_way_back, too_late] + contacts)
  planner.add(whole_piece(1, 6), [])
  expect sent_on(edit planner, [early]) == [1]
  planner.add(whole_piece(1, 6), intended, is_spare: each(false, true), itinerary: [eigg_to_canna])
  expect reviewed(edit planner, 21) == []
  planner
}

test "a scan that comes back isn't a spare copy any more" {
  var planner = planner_at_canna([early, late])
  planner.add(whole_piece(1, 6, deadline: 50), [])
  _ = planner.review(0)
  _ = planner.depart(early)
  planner.remove(PieceId(1))  // Its confirmation comes with it.
  planner.add(whole_piece(1, 6, deadline: 50), [])
  planner.add(whole_piece(2, 6, deadline: 90), [])
  expect reviewed(edit planner, 20) == [(1, :new_scan, [2]), (2, :new_scan, none)]
}

test "a scan that comes back while its spare copy is booked isn't a spare either" {
  var planner = planner_at_canna([early, late])
  planner.add(whole_piece(1, 6, deadline: 50), [])
  _ = planner.review(0)
  _ = planner.depart(early)
  _ = planner.review(20)
  planner.add(whole_piece(1, 6, deadline: 50), [])
  planner.add(whole_piece(2, 6, deadline: 90), [])
  expect reviewed(edit planner, 21) == [(1, :new_scan, [2]), (2, :new_scan, none)]
}

test "a spare's arrival leaves an ordinary copy ordinary, even one that's stranded or waiting" {
  var planner = planner_at_canna([early, slow_way_back])
  planner.add(whole_piece(1, 6), [])
  planner.add(whole_piece(2, 6), [])
  steps = each(0..3)
  if steps > 0 { _ = planner.review(0) }
  if steps > 1 { _ = planner.depart(early) }
  for id in 1..=2 { planner.add(whole_piece(id, 6), [], is_spare: true) }
  _ = planner.review(if steps > 1 { slow_way_back.arrives } else { 10 })
  expect planner.jobs.all((_, job) => not job.is_spare())
}

test "a spare's arrival neither brings forward nor calls off an overdue confirmation" {
  var planner = in_a_hurry([too_late])
  _ = planner.review(20)
  planner.add(whole_piece(1, 6, deadline: 40), [late], is_spare: true)
  planner.add(whole_piece(2, 6), [])
  expect reviewed(edit planner, 21) == [(2, :new_scan, [2]), (1, :full(late), [8])]
  _ = planner.depart(late)
  planner.remove(PieceId(2))
  planner.add(whole_piece(3, 6), [])
  expect reviewed(edit planner, 45) == [
    (1, :unconfirmed(early), [8]),
    (3, :new_scan, none),
    (1, :reshared, none),
    (3, :reshared, [8]),
  ]
}

test "a second copy waits until the confirmation is overdue, whatever other copy is confirmed" {
  var planner = with_second_copy([late])
  planner.confirm_earlier(PieceId(1), hops: 5)
  expect reviewed(edit planner, 44) == []
  expect reviewed(edit planner, 45) == [(1, :unconfirmed(early), [8])]
  expect not planner.jobs[PieceId(1)].is_spare()
}

test "after the confirmation, a second copy is a spare with its last holder's plan, if that's left" {
  now = each(30, 31)
  var planner = with_second_copy([late])
  planner.confirm_earlier(PieceId(1), hops: 0)
  expect reviewed(edit planner, now) == if now == 30 { [] } else { [(1, :plan_departed, [8])] }
  expect reviewed(edit planner, 45) == [] and planner.jobs[PieceId(1)].is_spare()
}

test "a confirmation that comes late still makes the second copy give way" {
  var planner = with_second_copy([])
  _ = planner.review(45)
  planner.add(whole_piece(2, 6), [])
  expect reviewed(edit planner, 46) == [(2, :new_scan, none)]
  planner.confirm_earlier(PieceId(1), hops: 0)
  expect reviewed(edit planner, 47) == [(2, :better_route, [8]), (1, :full(too_late), none)]
}

test "the first copy's confirmation doesn't end the wait for the second's" {
  var planner = with_second_copy([])
  expect sent_on(edit planner, [too_late]) == [1]
  planner.confirm_earlier(PieceId(1), hops: 0)
  expect reviewed(edit planner, 59) == []
  expect reviewed(edit planner, 60) == [(1, :no_way_back(too_late), none)]
}

test "when a wait is over, a second copy doesn't leave its last holder's plan to go back" {
  by_eigg = [ferry(3, canna, eigg, 46, 47), ferry(4, eigg, office, 47, 48)]
  var planner = with_second_copy([too_late], by_eigg)
  if each(false, true) { planner.confirm_earlier(PieceId(1), hops: 0) }
  _ = planner.review(45)
  expect booked_legs(planner, PieceId(1)) == [too_late]
}

test "a spare that's made ordinary takes the other spares' room" {
  var planner = planner_at_canna([early])
  planner.add(whole_piece(1, 6, deadline: 50), [], is_spare: true)
  planner.add(whole_piece(2, 6, deadline: 90), [], is_spare: true)
  _ = planner.review(0)
  planner.promote(PieceId(2))
  expect reviewed(edit planner, 1) == [(2, :better_route, [1]), (1, :full(early), none)]
}

test "a repeat makes a spare ordinary only if it was handed over, even if it has been sent since" {
  is_spare = each(true, false)
  var planner = planner_at_canna([early, late])
  planner.add(whole_piece(1, 6, deadline: 50), [], is_spare)
  expect sent_on(edit planner, [early]) == [1]
  _ = planner.review(20)
  planner.promote(PieceId(1))
  planner.add(whole_piece(2, 6, deadline: 90), [])
  expect sent_on(edit planner, [late]) == if is_spare { [1] } else { [2] }
}
