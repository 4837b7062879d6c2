// These tests judge whole runs by what was recorded, and use none of the nodes' own logic.
import ./copy_model { promotions }
import ./planner { Cause, Decision }
import ./samples {
  busy_world, confirmed_by, cut_world, each_world, every_way, is_lost, known_capacity, office,
  pieces_of, some_reductions, working_contacts,
}
import ./scenario { Submission }
import ./timetable { ContactId, Scan }

fn logs(world: Scenario) -> List<(Time, NodeId, Event)> {
  run(world).records.filter_map(record => if record.happening is :logged(at, event) {
    (record.time, at, event)
  } else {
    none
  })
}

fn can_be_travelled(legs: [Contact], from: NodeId, ready: Time) -> Bool {
  var here = from, now = ready
  for leg in legs {
    if leg.from != here or leg.departs < now { return false }
    here = leg.to
    now = leg.arrives
  }

  here == office
}

test "every plan can be caught, and every delivery came by contacts that worked" (seed: u32) {
  world = each_world(seed)
  for (time, at, event) in logs(world) {
    if event is :planned(decision) and decision.route is some(route) {
      expect can_be_travelled(route.legs, at, time)
    }

    if event is :delivered(held) {
      made = world.submissions[Int(held.piece.scan.id)]
      expect can_be_travelled(held.itinerary, made.origin, made.ready)
      expect time == (held.itinerary.last()?.arrives else made.ready)
      for leg in held.itinerary {
        expect not world.faults.has_any(Set.of([
          :canceled(leg.id),
          :cargo_lost(leg.id),
          :scan_lost(leg.id, held.piece.scan.id),
          :piece_lost(leg.id, held.piece.id),
        ]))
      }
    }
  }
}

test "no contact carries more than its capacity" (seed: u32) {
  world = each_world(seed)
  var loads = List.filled(world.contacts.size, 0)
  for (time, at, event) in logs(world) {
    :sent(id, contact) = event else continue
    expect (time, at) == (contact.departs, contact.from)
    loads[Int(contact.id)] += pieces_of(world)[Int(id)].size
    expect loads[Int(contact.id)] <= known_capacity(world.reductions, contact, at, time)
  }
}

test "a copy goes only when its next holder has stored it, and one always remains" (seed: u32) {
  world = each_world(seed)
  var network = Network(world), made = List<PieceId>()
  for (time, step) in agenda(world) {
    before = network.nodes.map(each => copy each.custody.copies)
    network.perform(step, time)
    if step is :submit(_, piece) { made.push(piece.id) }
    expect made.all(id => network.nodes.any(each => each.custody.copies.has(id)))
    for at, copies in before {
      for id, _ in copies {
        if network.nodes[at].custody.copies.has(id) { continue }
        expect network.records.any(record => match record.happening {
          :logged(_, :stored(piece_id, by)) | :logged(_, :stored_before(piece_id, by)) =>
            piece_id == id and by.from == NodeId(at)
          :logged(_, :delivered(held)) =>
            held.piece.id == id and held.itinerary.last()?.from == NodeId(at)
          else => false
        })
      }
    }
  }
}

test "a node hears of a cancellation just when the contacts could bring the news" (seed: u32) {
  world = each_world(seed)
  heard = logs(world)
  working = working_contacts(world)
  for contact in world.contacts {
    var sources = world.notices.filter(notice => notice.contact == contact.id)
    if world.faults.has(:canceled(contact.id)) {
      sources.push(Notice { contact: contact.id, node: contact.from, time: contact.departs })
    }

    for id in 0..4 {
      soonest = sources.flat_map(source => every_way(working, source.node, source.time, NodeId(id)))
      times = heard.filter_map(
        ((time, at, event)) => if at == NodeId(id) and event == :heard_canceled(contact.id) {
          Int(time)
        } else {
          none
        }
      )

      expect times == if soonest.min() is some((time, _)) { [time] } else { [] }
    }
  }
}

test "a contact isn't loaded with news that has already gone the same way" (seed: u32) {
  world = each_world(seed)
  var network = Network(world)
  var loaded = Map<ContactId, List<News>>(), brought = Set<(NodeId, NodeId, News)>()
  for (time, step) in agenda(world) {
    network.perform(step, time)
    if step is :depart(contact) {
      loaded[contact.id] = network.under_way[contact].news
      expect not loaded[contact.id].any(news => brought.has((contact.from, contact.to, news)))
    }

    if step is :arrive(contact) and working_contacts(world).has(contact) {
      for news in loaded[contact.id] { brought.add((contact.from, contact.to, news)) }
    }
  }
}

// What became of one piece on one contact, as it arrived.
type Fate = received | lost | reply_lost

fn fates(records: [Record], id: PieceId, contact: Contact) -> List<Fate> {
  records
    .filter(record => record.time == contact.arrives)
    .filter_map(record => match record.happening {
      :logged(at, :stored(piece_id, by) | :stored_before(piece_id, by))
        if (at, piece_id, by) == (contact.to, id, contact) => Fate.received
      :logged(at, :delivered(held))
        if (at, held.piece.id) == (contact.to, id) and held.itinerary.last() == contact =>
          Fate.received
      :piece_lost(piece_id, by) if (piece_id, by) == (id, contact) => Fate.lost
      :reply_lost(piece_id, by) if (piece_id, by) == (id, contact) => Fate.reply_lost
      else => none
    })
}

test "a handover or a reply fails just when the scenario says so" (seed: u32) {
  world = each_world(seed)
  records = run(world).records
  for record in records {
    :logged(_, :sent(id, contact)) = record.happening else continue
    expect not world.faults.has(:canceled(contact.id))
    expected: List<Fate> = if is_lost(world, id, contact) {
      [:lost]
    } else if contact.medium is :radio and world.faults.has(:reply_lost(contact.id)) {
      [:received, :reply_lost]
    } else {
      [:received]
    }

    expect fates(records, id, contact) == expected
  }
}

test "a copy is dropped just when the contacts could bring its confirmation" (seed: u32) {
  world = each_world(seed)

  // When each confirmation will come, for the copy that a node now holds of a piece.
  var awaited = Map<(NodeId, PieceId), List<Int>>()
  for (time, at, event) in logs(world) {
    match event {
      :sent(id, contact) => if confirmed_by(world, id, contact) is some(last) {
        awaited.get_or_insert((at, id), []).push(last.arrives)
      }
      :released(confirmation) => expect awaited.swap_remove((at, confirmation.piece))?.min() == time
      // A copy that has gone further takes the old one's place.
      :stored(id, _) => expect (awaited.swap_remove((at, id)) else []).all(due => due >= time)
      else => {}
    }
  }

  expect awaited.is_empty()
}

// The contacts that a node hasn't heard are canceled, by the end of these events.
fn believed_to_run(
  world: Scenario,
  events: [(Time, NodeId, Event)],
  node: NodeId,
) -> List<Contact> {
  world.contacts.filter(
    contact => not events.any(
      ((_, at, event)) => (at, event) == (node, :heard_canceled(contact.id))
    )
  )
}

test "a plan is made of scheduled contacts, and none that's known to be canceled" (seed: u32) {
  world = each_world(seed)
  events = logs(world)
  for index, (_, at, event) in events {
    if event is :planned(decision) and decision.route is some(route) {
      running = believed_to_run(world, events[..index], at)
      expect route.legs.all(leg => running.has(leg))
    }
  }
}

// The contacts that a node believes will run at this time, with the capacities that it knows.
fn known_contacts(
  world: Scenario,
  events: [(Time, NodeId, Event)],
  node: NodeId,
  now: Time,
) -> List<Contact> {
  believed_to_run(world, events.filter(((time, _, _)) => time <= now), node)
    .map(contact => Contact {
      ..contact,
      capacity: known_capacity(world.reductions, contact, node, now),
    })
}

// The node has taken on a copy of the piece, planned for it, sent it or dropped it.
fn acts_on(event: Event, id: PieceId) -> Bool {
  match event {
    :planned(decision) => decision.piece.id == id
    :sent(piece_id, _) | :stored(piece_id, _) => piece_id == id
    :released(confirmation) => confirmation.piece == id
    :stored_before(_, _) | :delivered(_) | :heard_canceled(_) | :heard_reduced(_, _) => false
  }
}

// Whether these contacts, however they're booked, could get the piece to the office in time.
fn can_be_on_time(contacts: [Contact], piece: Piece, from: NodeId, start: Time) -> Bool {
  every_way(contacts.filter(contact => contact.capacity >= piece.size), from, start, office)
    .any(((arrives, _)) => arrives <= piece.scan.deadline)
}

fn as_whole_scan(piece: Piece) -> Piece { Piece { ..piece, size: piece.scan.size } }

// When and why the sender plans again after the handover that's logged at `index`, if it hears no
// confirmation and sends nothing more.
fn plans_after(
  world: Scenario,
  events: [(Time, NodeId, Event)],
  index: Int,
  piece: Piece,
  contact: Contact,
) -> List<(Int, Cause)> {
  if contact.medium is :radio { return [(contact.arrives, :unconfirmed(contact))] }

  sender = contact.from
  running_at_first = believed_to_run(world, events[..index], sender)
  (due, _) = every_way(running_at_first, contact.to, contact.arrives, sender).min()
    else return [(contact.arrives, :no_way_back(contact))]

  var plans = List<(Int, Cause)>()
  for now in contact.arrives..=due {
    running = known_contacts(world, events, sender, now)
    if every_way(running, contact.to, contact.arrives, sender).is_empty() {
      return if plans.is_empty() { [(now, :no_way_back(contact))] } else { plans }
    }

    if plans.is_empty()
        and now < due
        and can_be_on_time(running, piece, sender, now)
        and not can_be_on_time(running, as_whole_scan(piece), sender, due) {
      plans.push((now, :cannot_wait(contact)))
    }
  }

  plans + [(due, :unconfirmed(contact))]
}

// When the sender hears that the copy which leaves at `index` is stored, by that handover or an
// earlier one.
fn confirmed_at(world: Scenario, events: [(Time, NodeId, Event)], index: Int) -> Time? {
  (_, sender, :sent(id, _)) = events[index] else panic("only a handover is confirmed")
  var times = List<Time>()
  for (_, at, event) in reverse events[..=index] {
    if at != sender or not acts_on(event, id) { continue }
    if event is :stored(_, _) { break }
    if event is :sent(_, contact) and confirmed_by(world, id, contact) is some(last) {
      times.push(last.arrives)
    }
  }

  times.min()
}

// What came of a handover. `plans` has when and why its sender stopped waiting, and when it then
// found the confirmation overdue. From the time `until`, that handover no longer counts.
type Sequel { plans: List<(Int, Cause)>, until: Int }

// `acts` is what the sender did with the piece after the handover, and `confirmed` is when it heard
// that the copy was stored.
fn sequel_of(acts: [(Time, NodeId, Event)], confirmed: Time) -> Sequel {
  var plans = List<(Int, Cause)>()
  for (time, _, event) in acts {
    if time >= confirmed { break }
    is_waiting = plans.is_empty()
    match event {
      :planned(Decision { cause, .. }) => {
        is_about_handover = cause is :unconfirmed(_) | :no_way_back(_) | :cannot_wait(_)
        if is_waiting or is_about_handover { plans.push((time, cause)) }
      }
      // Another copy changes nothing about a wait, but afterwards it takes over.
      :stored(_, _) | :stored_before(_, _) => if not is_waiting {
        return Sequel { plans, until: time }
      }
      // A copy is sent or dropped only after its wait. It leaves after that minute's plans.
      else => {
        expect not is_waiting
        return Sequel { plans, until: if event is :sent(_, _) { time + 1 } else { time } }
      }
    }
  }

  Sequel { plans, until: confirmed }
}

// After each handover, the sender plans just when and why `plans_after` says.
fn check_waits(world: Scenario) {
  events = logs(world)
  promoted = promotions(world)
  for index, (_, sender, sent) in events {
    :sent(id, contact) = sent else continue
    acts = events[index + 1..].filter(
      ((_, at, event)) => at == sender and match event {
        :stored_before(piece_id, by) => piece_id == id and promoted.has((id, by))
        else => acts_on(event, id)
      }
    )

    sequel = sequel_of(acts, confirmed_at(world, events, index) else Int.max_value())
    expected = plans_after(world, events, index, pieces_of(world)[Int(id)], contact)
    expect sequel.plans == expected.filter(((time, _)) => time < sequel.until)
  }
}

test "a sender plans again once a confirmation is overdue, can't come or can't be waited for" (
  seed: u32,
) {
  check_waits(each_world(seed))
}

test "a spare that couldn't wait, and is then made ordinary, has nothing left to wait for" {
  // A's spare comes to B by R1, and its ordinary copy by R2. B still holds the piece at 14:00, when
  // the confirmation of F2 would have been overdue.
  world = scenario.parse("""
    office O
    relay A B
    ferry F1 A O 08:00 09:00 1MB
    radio R1 A B 09:10 09:20 1MB
    ferry F2 B O 09:30 10:00 1MB
    radio R2 A B 10:20 10:30 1MB
    ferry F3 B O 11:00 12:00 1MB
    ferry F4 O B 13:00 14:00 1MB
    scan S A 07:00 18:00 1MB
    lose F1
    lose-reply R1
    lose F2
    cancel F3
    """)

  [_, _, f2, r2, f3, _] = world.contacts[..] else panic("there are six contacts")
  causes_at_b = logs(world).filter_map(((_, at, event)) => match event {
    :planned(decision) if at == f2.from => decision.cause
    else => none
  })

  expect promotions(world) == [(PieceId(0), r2)]
  expect causes_at_b == [:cannot_wait(f2), :canceled(f3)]
  check_waits(world)
}

test "a sender never waits away its last chance to be on time" (seed: u32) {
  world = each_world(seed)
  events = logs(world)
  for index, (_, sender, sent) in events {
    :sent(id, contact) = sent else continue
    piece = pieces_of(world)[Int(id)]
    running_at_first = believed_to_run(world, events[..index], sender)
    (due, _) = every_way(running_at_first, contact.to, contact.arrives, sender).min() else continue
    acted = events[index + 1..].first_where(
      ((_, at, event)) => at == sender and acts_on(event, id) and event is not :stored(_, _)
    )

    stopped = [acted.map(((time, _, _)) => time), confirmed_at(world, events, index)]
        .filter_map(time => time)
        .min()
      else panic("a sender never waits for ever")

    for now in contact.arrives..stopped {
      running = known_contacts(world, events, sender, now)
      expect can_be_on_time(running, as_whole_scan(piece), sender, due)
        or not can_be_on_time(running, piece, sender, now)
    }
  }
}

test "with no faults and plenty of room, each scan arrives as early as it could" (seed: u32) {
  var world = each_world(seed)
  world.faults = Set()
  world.notices = []
  world.reductions = []
  world.contacts = world.contacts.map(contact => Contact { ..contact, capacity: 100 })
  events = logs(world)
  for made in world.submissions {
    times = events.filter_map(
      ((time, _, event)) => if event is :delivered(held) and held.piece.scan == made.scan {
        Int(time)
      } else {
        none
      }
    )

    soonest = every_way(world.contacts, made.origin, made.ready, office).min()
    expect times == if soonest is some((time, _)) { made.pieces.map(_ => time) } else { [] }
  }
}

test "whatever went wrong, every scan is delivered once the ferries run again" (seed: u32) {
  var world = each_world(seed)
  for round in 0..max(12, pieces_of(world).size + 5) {
    for island in 1..=3 {
      (id, time) = (world.contacts.size, 20 + 2 * round)
      world.contacts.push(samples.ferry(id, NodeId(island), office, time, time + 1, capacity: 2))
    }
  }

  events = logs(world)
  for piece in pieces_of(world) {
    expect events.count(((_, _, event)) => event is :delivered(held) and held.piece == piece) == 1
  }
}

test "each reduction is learned once, by its contact's sender, at its time" (seed: u32) {
  world = each_world(seed)
  expect logs(world).filter(((_, _, event)) => event is :heard_reduced(_, _))
    == world.reductions
      .sorted_by(reduction => reduction.time)
      .map(
        reduction => (
          reduction.time,
          reduction.contact.from,
          Event.heard_reduced(reduction.contact.id, reduction.capacity),
        )
      )
}

// What happened, apart from the reductions themselves.
fn effects(world: Scenario) -> List<Record> {
  run(world).records.filter(record => record.happening is not :logged(_, :heard_reduced(_, _)))
}

test "a reduction changes nothing before its time, or until its sender acts on it" (seed: u32) {
  var world = each_world(seed)
  reduced = effects(world)
  reduction = world.reductions.pop() else return
  unreduced = effects(world)
  if reduced == unreduced { return }

  var at = 0
  while reduced.get(at) == unreduced.get(at) { at += 1 }
  expect [reduced, unreduced].any(
    records => records.get(at) is some(record)
      and record.time >= reduction.time
      and record.happening is :logged(node, _)
      and node == reduction.contact.from
  )
}

// Doubles every time and size, and gives each contact one more byte, which nothing can use.
fn doubled(take world: Scenario) -> Scenario {
  for edit contact in world.contacts {
    contact = Contact {
      ..contact,
      departs: contact.departs * 2,
      arrives: contact.arrives * 2,
      capacity: contact.capacity * 2 + 1,
    }
  }

  for edit made in world.submissions {
    scan = Scan { ..made.scan, size: made.scan.size * 2, deadline: made.scan.deadline * 2 }
    pieces = made.pieces.map(piece => Piece { ..piece, size: piece.size * 2, scan })
    made = Submission { ..made, scan, pieces, ready: made.ready * 2 }
  }

  for edit notice in world.notices { notice.time *= 2 }
  for edit reduction in world.reductions {
    reduction = Reduction {
      contact: world.contacts[Int(reduction.contact.id)],
      time: reduction.time * 2,
      capacity: reduction.capacity * 2,
    }
  }

  world
}

test "reductions that take no room that could be used change nothing, even in a quiet minute" (
  seed: u32,
) {
  var world = doubled(cut_world(seed))
  unreduced = effects(world)
  world.reductions = some_reductions(world.contacts, seed)
    .map(reduction => Reduction { ..reduction, capacity: reduction.contact.capacity - 1 })
  expect effects(world) == unreduced
}

test "nothing that a node does depends on events that never reach it" (seed: u32) {
  var world = doubled(each_world(seed))
  quiet = run(world).records

  // Something now happens in every minute, but only at the office.
  first = pieces_of(world).size
  for time in 0..60 {
    whole = samples.whole_piece(first + time, 1)
    world.submissions.push(Submission {
      scan: whole.scan,
      pieces: [whole],
      origin: office,
      ready: time,
    })
  }

  expect quiet == run(world).records.filter(
    record => not (record.happening is :logged(_, :delivered(held)) and Int(held.piece.id) >= first)
  )
}
