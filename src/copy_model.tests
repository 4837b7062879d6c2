// A model of each node's copies: which are spares, where they've been and what's planned for them.
// It follows a run's log, and uses none of the nodes' logic. The tests here use it to check the
// rules for spares, for later legs and against going back.
import ./network
import ./planner { Decision }
import ./samples {
  confirmed_by, cut_world, each_world, every_way, known_capacity, office, pieces_of,
}
import ./scenario { Scenario }
import ./timetable { Contact, ContactId, NodeId, Piece, PieceId }
import ./units { Time }

// A node's copy of a piece.
type Held {
  is_spare: Bool = false,
  was_handed_spare: Bool = false,
  legs: List<Contact> = [],
  left_on: Contact? = none,  // Its latest handover, unless that's overdue.
  is_waiting: Bool = false,
  been_at: List<NodeId> = [],
  sent_hops: Int = 0,          // Those of the copy that last left.
  replaced_hops: Int? = none,  // Those of an unconfirmed copy whose place this one has taken.
}

fn Held.goes_back_by(self, legs: [Contact]) -> Bool { legs.any(leg => @been_at.has(leg.to)) }

// A confirmation that will reach its sender when the contact `by` arrives.
type Answer { by: Contact, sender: NodeId, id: PieceId, hops: Int }

type Model {
  world: Scenario,
  copies: Map<(NodeId, PieceId), Held> = Map(),
  parcels: Map<(Contact, PieceId), Held> = Map(),           // Each copy as it was when it left.
  sent_by_way_of: Set<(NodeId, Contact, PieceId)> = Set(),  // The later legs of ordinary copies.
  heard: Set<(NodeId, ContactId)> = Set(),
  answers: List<Answer> = [],
}

fn Model.believed_to_run(self, at: NodeId) -> List<Contact> {
  @world.contacts.filter(contact => not @heard.has((at, contact.id)))
}

fn Model.has_way_back(self, sent: Contact) -> Bool {
  sent.medium is :radio
    or not every_way(@believed_to_run(sent.from), sent.to, sent.arrives, sent.from).is_empty()
}

// Whether it has come by the time of this record. A minute's contacts arrive in the file's order,
// each with its news before its pieces, and all before any plan is made.
fn Answer.comes_before(self, record: network.Record) -> Bool {
  match record.happening {
    :logged(_, :stored(_, by) | :stored_before(_, by)) =>
      (@by.arrives, @by.id) <= (by.arrives, by.id)
    :logged(_, :planned(_) | :sent(_, _)) => @by.arrives <= record.time
    else => @by.arrives < record.time
  }
}

// The log doesn't show the confirmation of a copy that has been replaced.
fn Model.hear_answers(edit self, record: network.Record) {
  for answer in @answers.filter(answer => answer.comes_before(record)) {
    edit held = @copies.get((answer.sender, answer.id)) else continue
    if held.replaced_hops != answer.hops { continue }
    held.replaced_hops = none
    held.is_spare = true
    held.was_handed_spare = true
    if held.sent_hops == answer.hops {
      held.left_on = none
      held.is_waiting = false
    }
  }

  @answers.retain(answer => not answer.comes_before(record))
}

fn Model.follow(edit self, record: network.Record) {
  @hear_answers(record)
  :logged(at, event) = record.happening else return
  match event {
    :heard_canceled(contact) => _ = @heard.add((at, contact))
    :planned(decision) => @plan(at, decision)
    :sent(id, contact) => {
      @parcels[(contact, id)] = @copies[(at, id)]
      edit held = @copies[(at, id)]
      if not held.is_spare {
        @sent_by_way_of.extend(held.legs[1..].map(leg => (at, leg, id)))
      }

      held.left_on = contact
      held.is_waiting = true
      held.sent_hops = held.been_at.size
      if confirmed_by(@world, id, contact) is some(by) {
        @answers.push(Answer { by, sender: at, id, hops: held.sent_hops })
      }
    }
    :stored(id, contact) => {
      parcel = @parcels[(contact, id)]
      @store(at, id, parcel)
      @copies[(at, id)].been_at = parcel.been_at + [contact.from]
    }
    :stored_before(id, contact) => if not @parcels[(contact, id)].is_spare {
      edit held = @copies.get((at, id)) else return
      if not held.was_handed_spare { return }
      held.was_handed_spare = false
      held.is_spare = false
      if not held.is_waiting { held.left_on = none }
    }
    :released(confirmation) => _ = @copies.swap_remove((at, confirmation.piece))
    :delivered(_) | :heard_reduced(_, _) => {}
  }
}

fn Model.plan(edit self, at: NodeId, decision: Decision) {
  edit held = @copies.get_or_insert((at, decision.piece.id), Held {})
  held.legs = decision.route?.legs else []
  held.is_waiting = false
  if decision.cause is :no_way_back(_) | :cannot_wait(_) { held.is_spare = true }
  if decision.cause is :unconfirmed(_) {
    held.is_spare = held.was_handed_spare
    held.left_on = none
  }
}

fn Model.store(edit self, at: NodeId, id: PieceId, parcel: Held) {
  var fresh = Held {
    is_spare: parcel.is_spare,
    was_handed_spare: parcel.is_spare,
    legs: parcel.legs[1..],
  }

  if @copies.get((at, id)) is some(held) and held.is_waiting {
    was_handed_spare = held.was_handed_spare and parcel.is_spare
    fresh = Held { ..held, was_handed_spare, legs: fresh.legs, replaced_hops: held.sent_hops }
  } else if @copies.get((at, id)) is some(held) and not held.was_handed_spare {
    match held.left_on {
      none => fresh = Held { legs: if held.legs.is_empty() { fresh.legs } else { held.legs } }
      some(sent) if not @has_way_back(sent) => {}
      some(_) if not parcel.is_spare => fresh = Held { legs: fresh.legs }
      some(_) => fresh = Held { ..held, legs: fresh.legs, replaced_hops: held.sent_hops }
    }
  }

  @copies[(at, id)] = fresh
}

// The discarded repeats that made a node's spare ordinary.
pub fn promotions(world: Scenario) -> List<(PieceId, Contact)> {
  var model = Model { world }, found = List<(PieceId, Contact)>()
  for record in network.run(world).records {
    model.hear_answers(record)
    if record.happening is :logged(at, :stored_before(id, contact))
        and model.copies.get((at, id))?.was_handed_spare == true
        and not model.parcels[(contact, id)].is_spare {
      found.push((id, contact))
    }

    model.follow(record)
  }

  found
}

test "a plan is for a spare just while the node's copy is one, wherever it has got to" (seed: u32) {
  world = each_world(seed)
  var model = Model { world }
  for record in network.run(world).records {
    model.follow(record)
    if record.happening is :logged(at, :planned(decision)) {
      expect decision.is_spare == model.copies[(at, decision.piece.id)].is_spare
    }
  }
}

// What a node counts on a later leg for this ordinary piece's scan, with the piece itself.
fn Model.later_load(self, at: NodeId, piece: Piece, leg: Contact) -> Int {
  @world.submissions[Int(piece.scan.id)].pieces
    .filter(
      other => other == piece
        or @sent_by_way_of.has((at, leg, other.id))
        or (@copies.get((at, other.id)) is some(held)
          and not held.is_spare
          and not held.is_waiting
          and held.legs.has(leg))
    )
    .sum(other => other.size)
}

// No ordinary scan that this contact has left behind could have arrived sooner in the spares' room.
fn Model.has_put_spares_last(self, contact: Contact) -> Bool {
  var room: Int = known_capacity(@world.reductions, contact, contact.from, contact.departs)
  for (by, id), parcel in @parcels {
    if by == contact and not parcel.is_spare { room -= pieces_of(@world)[Int(id)].size }
  }

  for (at, id), held in @copies {
    piece = pieces_of(@world)[Int(id)]
    if at != contact.from or held.is_spare or held.is_waiting or piece.size > room { continue }

    // A scan that's on time can't use a route that goes back.
    is_on_time = held.legs.last() is some(last) and last.arrives <= piece.scan.deadline
    barred: List<NodeId> = if is_on_time { held.been_at } else { [] }

    // A route that comes back here would need more of this node's room.
    onward = @believed_to_run(at)
      .filter(leg => leg.from != at and not barred.has(leg.from))
      .filter(leg => @later_load(at, piece, leg) <= leg.capacity)
    (soonest, _) = every_way(onward, contact.to, contact.arrives, office).min() else continue
    if not (held.legs.last() is some(leg) and leg.arrives <= soonest) { return false }
  }

  true
}

test "no spare leaves in room that an ordinary scan could have used to arrive sooner" (seed: u32) {
  world = each_world(seed)
  var model = Model { world }
  for minute in network.run(world).records.chunks_by(record => record.time) {
    for record in minute { model.follow(record) }
    for record in minute {
      if record.happening is :logged(_, :sent(_, contact)) {
        expect model.has_put_spares_last(contact)
      }
    }
  }
}

test "no node sends a later leg more of a scan in ordinary copies than it can carry" (seed: u32) {
  world = cut_world(seed)
  var model = Model { world }
  for record in network.run(world).records { model.follow(record) }
  for (at, leg, id) in model.sent_by_way_of {
    made = world.submissions[Int(pieces_of(world)[Int(id)].scan.id)]
    sent = made.pieces.filter(piece => model.sent_by_way_of.has((at, leg, piece.id)))
    expect sent.sum(piece => piece.size) <= leg.capacity
  }
}

// Whether a node could send the piece by these legs, beside all else that it plans or has sent.
fn Model.is_open(self, at: NodeId, piece: Piece, legs: [Contact], now: Time) -> Bool {
  is_spare = @copies[(at, piece.id)].is_spare
  legs.all(leg => {
    load = pieces_of(@world).filter(other => {
      is_planned = @copies.get((at, other.id)) is some(held)
        and held.legs.has(leg)
        and not held.is_waiting
        and (is_spare or not held.is_spare)

      other == piece
        or ((leg.from == at or other.scan == piece.scan)
          and (is_planned or @sent_by_way_of.has((at, leg, other.id))))
    })

    now <= leg.departs
      and not @heard.has((at, leg.id))
      and load.sum(other => other.size) <= known_capacity(@world.reductions, leg, at, now)
  })
}

fn check_going_back(world: Scenario) {
  var model = Model { world }
  for minute in network.run(world).records.chunks_by(record => record.time) {
    now = minute[0].time
    var given_up = List<(NodeId, Piece, List<Contact>)>()
    var replaced_spares = Set<(NodeId, PieceId, List<Contact>)>()
    departures_at =
      minute.find_where(record => record.happening is :logged(_, :sent(_, _))) else minute.size
    for record in minute[..departures_at] {
      model.hear_answers(record)
      if record.happening is :logged(at, :stored(id, _))
          and model.copies.get((at, id)) is some(held)
          and held.is_spare
          and not held.is_waiting {
        replaced_spares.add((at, id, held.legs))
      }

      if record.happening is :logged(at, :planned(Decision { piece, route: some(route), .. }))
          and model.copies.get((at, piece.id)) is some(held)
          and route.legs != held.legs
          and held.goes_back_by(route.legs)
          // A copy whose last holder's plan goes back keeps the route of the spare that it
          // replaces.
          and not (held.goes_back_by(held.legs) and replaced_spares.has((at, piece.id, route.legs)))
          and held.legs.last() is some(last)
          and last.arrives <= piece.scan.deadline
          and model.is_open(at, piece, held.legs, now) {
        given_up.push((at, piece, held.legs))
      }

      model.follow(record)
    }

    // In resharing, the room may have gone to a scan whose line comes later. That scan may leave
    // in this minute, and would then no longer seem to be in the way.
    expect not given_up.any(((at, piece, legs)) => model.is_open(at, piece, legs, now))
    for record in minute[departures_at..] { model.follow(record) }
  }
}

test "no node gives up an open, on-time route to take a copy back where it has been" (seed: u32) {
  check_going_back(each_world(seed))
}

test "a scan may go back when resharing gives its room to one that leaves in that minute" {
  world = scenario.parse("""
    office O
    relay A B
    radio AB A B 09:00 09:10 1MB
    ferry F1 B O 11:00 12:00 1MB
    radio BA B A 11:30 11:40 1MB
    ferry F2 A O 13:00 14:00 1MB
    scan S A 08:00 18:00 1MB
    scan T B 11:00 12:00 1MB
    """)

  expect network.run(world).records.any(
    record => record.happening is :logged(_, :planned(decision))
      and decision.cause is :reshared
      and decision.route?.legs == world.contacts[2..]
  )

  check_going_back(world)
}
