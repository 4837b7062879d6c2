// Small timetables and scenarios for the other modules' tests.
import random
import ./scenario { Fault, Names, Notice, Reduction, Scenario, Submission }
import ./timetable { Contact, ContactId, Medium, NodeId, Piece, PieceId, Scan, ScanId }
import ./units { ByteCount, Time }

pub const office = NodeId(0)
pub const canna = NodeId(1)
pub const rum = NodeId(2)
pub const eigg = NodeId(3)

pub fn ferry(
  id: Int,
  from: NodeId,
  to: NodeId,
  departs: Time,
  arrives: Time,
  capacity: ByteCount = 10,
) -> Contact {
  Contact { id: ContactId(id), medium: :ferry, from, to, departs, arrives, capacity }
}

// The one piece of a scan that travels whole. The piece and the scan have the same id.
pub fn whole_piece(id: Int, size: ByteCount, deadline: Time = 1000) -> Piece {
  Piece { id: PieceId(id), size, scan: Scan { id: ScanId(id), size, deadline } }
}

// The pieces of a scan. Their ids begin at ten times its own.
pub fn cut_scan(id: Int, size: ByteCount, split: ByteCount, deadline: Time = 1000) -> List<Piece> {
  Scan { id: ScanId(id), size, deadline }.cut(split, PieceId(id * 10))
}

// A way that a copy may have come to Canna, if it wasn't made there.
pub fn some_itinerary(edit rng: random.Rng) -> List<Contact> {
  match rng.below(4) {
    0 => []
    1 => [ferry(90, rum, canna, 0, 1)]
    2 => [ferry(91, eigg, canna, 0, 1)]
    else => [ferry(92, rum, eigg, 0, 1), ferry(93, eigg, canna, 1, 2)]
  }
}

// Each piece is at the position that its id gives.
pub fn pieces_of(world: Scenario) -> List<Piece> { world.submissions.flat_map(made => made.pieces) }

// With so few places, times and sizes, generated contacts often connect, tie and fill up.
pub type Place = Int where 0 <= it <= 3
pub type Hour = Int where 0 <= it <= 12
pub type Few = Int where 1 <= it <= 3
pub type Room = Int where 0 <= it <= 3

pub data Sailing { medium: Medium, from: Place, offset: Few, departs: Hour, takes: Few, room: Room }

pub fn contacts_of(sailings: [Sailing]) -> List<Contact> {
  List.filled_by(sailings.size, at => {
    sailing = sailings[at]
    Contact {
      id: ContactId(at),
      medium: sailing.medium,
      from: NodeId(sailing.from),
      to: NodeId((sailing.from + sailing.offset) % 4),
      departs: sailing.departs,
      arrives: sailing.departs + sailing.takes,
      capacity: sailing.room,
    }
  })
}

// A slow model of routing. It tries every way to the goal, and gives each one's arrival and legs.
pub fn every_way(contacts: [Contact], at: NodeId, time: Time, goal: NodeId) -> List<(Int, Int)> {
  if at == goal { return [(time, 0)] }
  contacts
    .filter(contact => contact.from == at and contact.departs >= time)
    .flat_map(
      contact => every_way(contacts, contact.to, contact.arrives, goal)
        .map(((end, legs)) => (end, legs + 1))
    )
}

// The contacts that run, and whose news is received.
pub fn working_contacts(world: Scenario) -> List<Contact> {
  world.contacts.filter(
    contact => not world.faults.has(:canceled(contact.id))
      and not world.faults.has(:cargo_lost(contact.id))
  )
}

pub fn is_lost(world: Scenario, id: PieceId, contact: Contact) -> Bool {
  world.faults.has(:cargo_lost(contact.id))
    or world.faults.has(:scan_lost(contact.id, pieces_of(world)[Int(id)].scan.id))
    or world.faults.has(:piece_lost(contact.id, id))
}

// The contact whose arrival first tells the sender that this handover worked, if any does.
pub fn confirmed_by(world: Scenario, id: PieceId, handover: Contact) -> Contact? {
  if is_lost(world, id, handover) { return none }
  if handover.medium is :radio and not world.faults.has(:reply_lost(handover.id)) {
    return handover
  }

  working = working_contacts(world)
  working
    .filter(last => last.to == handover.from and handover.arrives <= last.departs)
    .sorted_by(last => (last.arrives, last.id))
    .first_where(
      last => every_way(working, handover.to, handover.arrives, last.from)
        .any(((time, _)) => time <= last.departs)
    )
}

// Generated lists are mostly too short for scans to be relayed, so a world is drawn from a seed.
pub fn busy_world(seed: u32) -> Scenario {
  var rng = random.new(seed)
  contacts = contacts_of(List.filled_by(rng.between(10, 45), _ => Sailing {
    medium: if rng.chance(0.3) { :radio } else { :ferry },
    from: rng.below(4),
    offset: rng.between(1, 3),
    departs: rng.below(13),
    takes: rng.between(1, 3),
    room: if rng.chance(0.1) { 0 } else { rng.between(1, 3) },
  }))

  submissions = List.filled_by(rng.between(1, 7), at => {
    whole = whole_piece(at, rng.between(1, 2), rng.below(13))
    Submission {
      scan: whole.scan,
      pieces: [whole],
      origin: NodeId(rng.below(4)),
      ready: rng.below(6),
    }
  })

  var faults = Set<Fault>(), notices = List<Notice>()
  for contact in contacts {
    match rng.below(12) {
      0 => _ = faults.add(:canceled(contact.id))
      1 => {
        _ = faults.add(:canceled(contact.id))
        notices.push(Notice { contact: contact.id, node: NodeId(rng.below(4)), time: rng.below(8) })
      }
      2 => _ = faults.add(:cargo_lost(contact.id))
      3 => _ = faults.add(:scan_lost(contact.id, ScanId(rng.below(submissions.size))))
      4 => _ = faults.add(:reply_lost(contact.id))
      else => {}
    }
  }

  names = Names {
    nodes: ["O", "A", "B", "C"],
    contacts: contacts.map(contact => "C{Int(contact.id)}"),
    scans: submissions.map(made => "S{Int(made.scan.id)}"),
  }

  Scenario { names, office, contacts, submissions, notices, faults }
}

// A busy world whose scans are larger, and are cut. Some contacts lose a single piece.
pub fn cut_world(seed: u32) -> Scenario {
  var world = busy_world(seed), rng = random.stream(seed, 2), count = 0
  split = rng.between(1, 2)
  for edit made in world.submissions {
    whole = Scan { ..made.scan, size: rng.between(1, 3 + split) }
    made = Submission { ..made, scan: whole, pieces: whole.cut(split, PieceId(count)) }
    count += made.pieces.size
  }

  for contact in world.contacts {
    if rng.chance(0.3) {
      world.faults.add(:piece_lost(contact.id, PieceId(rng.below(count))))
    }
  }

  world
}

fn with_later_deadline(made: Submission) -> Submission {
  later = Scan { ..made.scan, deadline: made.scan.deadline + 16 }
  Submission {
    ..made,
    scan: later,
    pieces: made.pieces.map(piece => Piece { ..piece, scan: later }),
  }
}

// Makes the contacts between islands roomy, and the office's few, late and slow, with deadlines to
// match. So a relay often sees a sooner route back the way that a copy came.
pub fn far_from_office(take world: Scenario, seed: u32) -> Scenario {
  var rng = random.stream(seed, 4)
  for edit contact in world.contacts {
    if contact.from == office or contact.to == office {
      departs = contact.departs + rng.below(8)
      contact = Contact { ..contact, departs, arrives: departs + rng.between(1, 8) }
      if contact.to == office and departs < 8 { contact.capacity = 0 }
    } else {
      contact = Contact { ..contact, capacity: contact.capacity + 4 }
    }
  }

  for edit made in world.submissions {
    made = Submission { ..with_later_deadline(made), origin: NodeId(rng.between(1, 3)) }
  }

  world
}

// Lays the contacts out again so that only Canna reaches the office. Rum's scans go there directly
// and then, as replies are lost, again by way of Eigg. So a second copy often comes during a wait.
pub fn by_way_of_canna(take world: Scenario, seed: u32) -> Scenario {
  var rng = random.stream(seed, 5)
  for edit contact in world.contacts {
    (from, to, departs, takes) = match rng.below(10) {
      0 | 1 => (rum, canna, rng.below(3), 1)
      2 | 3 => (rum, eigg, rng.between(1, 7), 1)
      4 | 5 => (eigg, canna, rng.between(2, 10), 1)
      6 => (office, canna, rng.between(5, 16), rng.between(1, 3))
      else => (canna, office, rng.between(1, 16), rng.between(1, 4))
    }

    capacity = contact.capacity + if to == office { 1 } else { 4 }
    contact = Contact { ..contact, from, to, departs, arrives: departs + takes, capacity }
    if from == rum and rng.chance(0.7) { world.faults.add(:reply_lost(contact.id)) }
  }

  for edit made in world.submissions {
    made = Submission { ..with_later_deadline(made), origin: rum, ready: rng.below(2) }
  }

  world
}

// Reduces about a third of the contacts, often when they've already been booked.
pub fn some_reductions(contacts: [Contact], seed: u32) -> List<Reduction> {
  var rng = random.stream(seed, 3), reductions = List<Reduction>()
  for contact in contacts {
    if contact.capacity == 0 or not rng.chance(0.35) { continue }
    time = max(rng.between(0, contact.departs), rng.between(0, contact.departs))
    reductions.push(Reduction { contact, time, capacity: rng.below(contact.capacity) })
  }

  reductions
}

// The test that calls this runs without reductions, and again with some.
pub fn each_reductions(contacts: [Contact], seed: u32) -> List<Reduction> {
  if each(false, true) { some_reductions(contacts, seed) } else { [] }
}

// What a contact can carry, as far as this node may know by this time.
pub fn known_capacity(
  reductions: [Reduction],
  contact: Contact,
  node: NodeId,
  time: Time,
) -> ByteCount {
  reduction =
    reductions.first_where(reduction => reduction.contact == contact) else return contact.capacity
  if node == contact.from and reduction.time <= time {
    reduction.capacity
  } else {
    contact.capacity
  }
}

// The test that calls this runs with whole scans and with cut ones, in each of three layouts, and
// with and without reductions.
pub fn each_world(seed: u32) -> Scenario {
  var world = if each(false, true) { cut_world(seed) } else { busy_world(seed) }
  match each(0..3) {
    1 => world = far_from_office(world, seed)
    2 => world = by_way_of_canna(world, seed)
    else => {}
  }

  world.reductions = each_reductions(world.contacts, seed)
  world
}
