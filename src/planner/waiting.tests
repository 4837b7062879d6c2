import ../samples { canna, cut_scan, ferry, office, rum, whole_piece }

const last_chance = ferry(7, canna, office, 55, 65, capacity: 6)
const wide = Contact { ..late, capacity: 12 }

// A scan of two pieces has left on the early ferry. It can wait, since it could still be on time.
fn with_fallback(contacts: [Contact]) -> Planner {
  var planner = planner_at_canna([early, late, slow_way_back, too_late] + contacts)
  for piece in cut_scan(1, 6, split: 3, deadline: 70) { planner.add(piece, []) }
  expect sent_on(edit planner, [early]) == [10, 11] and reviewed(edit planner, 20) == []
  planner
}

// Pieces 1 and 2 have left. The first can wait, by `too_late` or `last_chance`. The second is less
// urgent but too large for those, so its spare will want the wide ferry, which can't take both.
fn with_rival_spare() -> Planner {
  roomy = Contact { ..early, capacity: 20 }
  var planner = planner_at_canna([roomy, wide, slow_way_back, too_late, last_chance])
  planner.add(whole_piece(1, 6, deadline: 70), [])
  planner.add(whole_piece(2, 11, deadline: 80), [])
  expect sent_on(edit planner, [roomy]) == [1, 2]
  planner
}

test "a ferry's scan is planned again once its confirmation could have come back" {
  back = ferry(3, office, canna, 21, 25)
  var planner = planner_at_canna([early, back, late])
  planner.add(whole_piece(1, 6), [])
  _ = planner.review(0)
  expect planner.depart(early)
    == [Departure { piece: whole_piece(1, 6), onward: [], is_spare: false }]
  expect reviewed(edit planner, 24) == []
  expect reviewed(edit planner, 25) == [(1, :unconfirmed(early), [2])]
}

test "a radio window's confirmation is due as it closes" {
  window = Contact { ..early, medium: :radio }
  var planner = planner_at_canna([window, late])
  planner.add(whole_piece(1, 6), [])
  _ = planner.review(0)
  _ = planner.depart(window)
  expect reviewed(edit planner, 20) == [(1, :unconfirmed(window), [2])]
}

test "a confirmation is awaited by the quickest way back, even one with no capacity" {
  gone = ferry(3, office, canna, 19, 21)
  to_rum = Contact { ..ferry(4, office, rum, 20, 22, capacity: 0), medium: :radio }
  from_rum = ferry(5, rum, canna, 22, 25, capacity: 0)
  slower = ferry(6, office, canna, 20, 28)
  var planner = planner_at_canna([early, gone, to_rum, from_rum, slower, late])
  planner.add(whole_piece(1, 6), [])
  _ = planner.review(0)
  _ = planner.depart(early)
  expect reviewed(edit planner, 24) == []
  expect reviewed(edit planner, 25) == [(1, :unconfirmed(early), [2])]
}

test "with no way back, a spare copy is booked, and gives way to any other scan" {
  back = ferry(3, office, canna, 21, 25)
  var planner = planner_at_canna([early, back, late])
  planner.cancel(back.id)
  planner.add(whole_piece(1, 6, deadline: 50), [])
  _ = planner.review(0)
  _ = planner.depart(early)
  expect reviewed(edit planner, 20) == [(1, :no_way_back(early), [2])]

  planner.add(whole_piece(2, 6, deadline: 90), [])
  expect reviewed(edit planner, 21) == [(2, :new_scan, [2]), (1, :full(late), none)]
}

test "a spare copy is an ordinary scan again after a handover that can be confirmed" {
  window = Contact { ..late, medium: :radio }
  last = ferry(3, canna, office, 50, 60)
  var planner = planner_at_canna([early, window, last])
  planner.add(whole_piece(1, 6, deadline: 50), [])
  _ = planner.review(0)
  _ = planner.depart(early)
  expect reviewed(edit planner, 20) == [(1, :no_way_back(early), [2])]
  _ = planner.depart(window)

  planner.add(whole_piece(2, 6, deadline: 90), [])
  expect reviewed(edit planner, 40) == [
    (1, :unconfirmed(window), [3]),
    (2, :new_scan, none),
    (1, :reshared, none),
    (2, :reshared, [3]),
  ]
}

test "a sender that can't wait has no route for its spare if the last chance is booked" {
  var planner = in_a_hurry([])
  planner.add(whole_piece(2, 6), [])
  expect reviewed(edit planner, 19) == [(2, :new_scan, [2])]
  expect reviewed(edit planner, 20) == [(1, :cannot_wait(early), none)]
  expect reviewed(edit planner, 45) == [(1, :unconfirmed(early), none)]
}

test "a sender goes on waiting if its last chance is canceled before its ferry arrives" {
  var planner = in_a_hurry([too_late])
  planner.cancel(late.id)
  expect reviewed(edit planner, 15) == [] and reviewed(edit planner, 20) == []
  expect reviewed(edit planner, 45) == [(1, :unconfirmed(early), [8])]
}

test "a spare that couldn't wait stays a spare if its last way back is then canceled" {
  var planner = in_a_hurry([too_late])
  planner.add(whole_piece(2, 6), [])
  expect reviewed(edit planner, 20) == [(2, :new_scan, [2]), (1, :cannot_wait(early), [8])]
  planner.cancel(slow_way_back.id)
  _ = planner.depart(late)
  planner.remove(PieceId(2))
  expect reviewed(edit planner, 45) == []
  planner.add(whole_piece(3, 6), [])
  expect reviewed(edit planner, 46) == [(3, :new_scan, [8]), (1, :full(too_late), none)]
}

test "a sender stops waiting when a reduction leaves its fallback too small for the whole scan" {
  var planner = with_fallback([])
  planner.reduce(too_late, 5, 21)
  expect reviewed(edit planner, 21)
    == [(10, :cannot_wait(early), [2]), (11, :cannot_wait(early), [2])]
}

test "a sender goes on waiting if the scan still fits its fallback, or until it has no other" {
  other = ferry(7, canna, office, 55, 65)
  var planner = with_fallback([other])
  planner.reduce(too_late, each(6, 5), 21)
  expect reviewed(edit planner, 21) == []
  has_lost_first = planner.bookings.capacity_of(too_late) < 6
  planner.reduce(other, 0, 22)
  expect planner.review(22).size == if has_lost_first { 2 } else { 0 }
}

test "a sender goes on waiting if a reduction takes its last chance to be on time" {
  var planner = in_a_hurry([too_late])
  planner.reduce(late, 5, 20)
  expect reviewed(edit planner, 20) == []
  expect reviewed(edit planner, 45) == [(1, :unconfirmed(early), [8])]
}

test "a spare goes last if its wait would have gone on but for that minute's reduction" {
  var planner = with_rival_spare()
  now = each(20, 21)
  _ = planner.review(now - 1)
  if each(false, true) { planner.cancel(too_late.id) } else { planner.reduce(too_late, 0, now) }
  planner.reduce(last_chance, 5, now)
  _ = planner.review(now)
  if each(false, true) {
    planner.add(whole_piece(1, 6, deadline: 70), [], is_spare: true)
  }

  expect sent_on(edit planner, [wide]) == [2]
}

test "a spare has its usual turn if a reduction came earlier, or made no difference" {
  var planner = with_rival_spare()
  learned = each(19, 20)
  planner.reduce(last_chance, 5, learned)
  if learned == 20 { planner.cancel(last_chance.id) }
  planner.cancel(too_late.id)
  _ = planner.review(20)
  expect sent_on(edit planner, [wide]) == [1]
}

test "of the spares whose waits reductions have ended, the first to end goes first" {
  is_same_minute = each(false, true)
  narrow = Contact { ..late, capacity: 6 }
  small = Contact { ..last_chance, capacity: 4 }
  var planner = planner_at_canna([early, narrow, slow_way_back, too_late, small])
  planner.add(whole_piece(1, 4, deadline: 70), [])
  planner.add(whole_piece(2, 6, deadline: 80), [])
  expect sent_on(edit planner, [early]) == [1, 2] and reviewed(edit planner, 20) == []

  // Only piece 1 still fits the last chance, until that's reduced too.
  planner.reduce(too_late, 0, if is_same_minute { 22 } else { 21 })
  if not is_same_minute { _ = planner.review(21) }
  planner.reduce(small, 0, 22)
  _ = planner.review(22)
  expect sent_on(edit planner, [narrow]) == if is_same_minute { [1] } else { [2] }
}

test "a spare that a reduction has put last has its usual turn once it has left" {
  windows = List.filled_by(4, at => ferry(10 + at, canna, office, 22 + 2 * at, 23 + 2 * at))
  var planner = planner_at_canna([early, slow_way_back, too_late] + windows)
  planner.add(whole_piece(1, 6, deadline: 70), [])
  expect sent_on(edit planner, [early]) == [1] and reviewed(edit planner, 20) == []
  planner.reduce(too_late, 0, 21)
  expect sent_on(edit planner, windows[..1]) == [1]
  planner.add(whole_piece(2, 6, deadline: 70), [], is_spare: true)

  // Each has then been sent twice, so the tie goes to the first.
  expect sent_on(edit planner, windows[1..]) == [2, 2, 1]
}
