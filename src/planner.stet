// One node's plans: which route each of its pieces will take, and when to think again. Each event
// notes a trigger, and `review` then does the planning that planner/triggers.stet gives for it.
part planner/job, planner/copies, planner/waiting, planner/sharing, planner/resharing
part planner/choosing, proofs/planner

import ./bookings { Bookings }
import ./later_legs { LaterLegs }
import ./planner/triggers { Trigger }
import ./routing { Route, earliest_route, joins }
import ./timetable { Contact, ContactId, NodeId, Piece, PieceId, Scan, ScanId, Timetable }
import ./units { ByteCount, Time }

// Why a node made a plan.
pub type Cause =
  | new_scan
  | plan_departed  // The last holder's plan left while a second copy was waiting.
  | canceled(Contact)
  | full(Contact)
  | better_route
  | reshared
  | unconfirmed(Contact)  // The confirmation of this handover is overdue.
  | no_way_back(Contact)  // No confirmation of it can come, so the plan is for a spare copy.
  | cannot_wait(Contact)  // Waiting for it would cost the deadline, so this is for a spare too.

// A new or changed plan. With no route, the piece is stranded where it is.
pub data Decision { piece: Piece, cause: Cause, route: Route?, is_spare: Bool }

// A Route is always connected, so a plan that starts here and now can be caught all the way.
pub spec fn starts_from(decision: Decision, here: NodeId, now: Time) -> Bool {
  if decision.route is some(route) { route.origin == here and route.ready == now } else { true }
}

// A piece that's leaving, with the legs that are planned after this one.
pub data Departure { piece: Piece, onward: List<Contact>, is_spare: Bool }

pub type Planner {
  timetable: Frozen<Timetable>,
  canceled: Set<ContactId> = Set(),
  reduced_at: Map<ContactId, Time> = Map(),
  bookings: Bookings,
  later_legs: LaterLegs = LaterLegs(),
  jobs: Map<PieceId, Job> = Map(),
  triggers: Set<Trigger> = Set(),  // What has happened since the last review.
  next_wait_ends: Time? = none,
  // Pieces that were found to have no on-time route, even on empty contacts. None can open later.
  hopeless: Set<Piece> = Set(),
}

pub spec fn Planner.owner(self) -> NodeId { @bookings.owner }

pub spec fn Planner.knows_canceled(self, contact: ContactId) -> Bool { @canceled.has(contact) }

pub spec fn Planner.reduced(self) -> Map<Contact, ByteCount> { @bookings.reduced }

pub spec fn Planner.capacity_of(self, contact: Contact) -> Int { @bookings.capacity_of(contact) }

pub fn Planner.new(owner: NodeId, timetable: Frozen<Timetable>) -> Planner {
  Planner { timetable, bookings: Bookings(owner) }
}

fn Planner.may_reshare(self) -> Bool { @triggers.any(trigger => trigger.may_reshare) }

pub fn Planner.cancel(edit self, contact: ContactId) {
  if not @canceled.add(contact) { return }
  @triggers.add(:cancellation_heard)
  @reconsider_waits(contact)
}

// One of this node's contacts can carry only this much. Plans that still fit are left alone.
pub fn Planner.reduce(edit self, contact: Contact, capacity: ByteCount, now: Time) {
  claim @capacity_of(contact) == capacity

  // If all that's booked still fits, every route is kept, and there's no new reason to reshare.
  claim if (old @bookings).booked_bytes(contact) <= capacity {
    @may_reshare() == (old self).may_reshare()
      and every id: PieceId { @route_of(id) == (old self).route_of(id) }
  }

  // Spares give way first, with the pieces that are about to give up their room anyway.
  left_out = @bookings.reduce(contact, capacity, piece => {
    job = @jobs[piece.id]
    (job.is_spare() or job.has_canceled_leg(@canceled), piece.usual_order())
  })

  @reduced_at[contact.id] = now
  for piece in left_out {
    @drop_route(piece.id)
    @triggers.add(
      if @jobs[piece.id].is_spare() { :spare_squeezed_out } else { :ordinary_squeezed_out }
    )
  }

  // A wait is looked at again if the whole scan no longer fits its fallback.
  for _, edit job in @jobs {
    if job.piece.scan.size > capacity and job.fallback().has(contact) {
      job.reconsider_wait()
      @triggers.add(:fallback_too_small)
    }
  }
}

// Returns the pieces that are booked on a contact that's leaving now, and starts to wait for their
// confirmations.
pub fn Planner.depart(edit self, contact: Contact) -> List<Departure> {
  claim result.sum(departure => departure.piece.size) <= (old self).capacity_of(contact)

  // No departure is a reason to try resharing.
  claim @may_reshare() == (old self).may_reshare()

  pieces = @bookings.close(contact)
  if pieces.is_empty() { return [] }

  due = @confirmation_due(contact)
  @next_wait_ends = min(@next_wait_ends else contact.arrives, contact.arrives)

  var departures = List<Departure>()
  for piece in pieces {
    edit job = @jobs[piece.id]
    route = job.booked_route() else panic("a piece on a manifest has a booked route")
    onward = route.legs[1..]
    departures.push(Departure { piece, onward, is_spare: job.is_spare() })
    if not job.is_spare() {
      @later_legs.mark_sent(onward, piece)
    } else if not piece.is_whole() and not onward.is_empty() {
      @later_legs.drop_plan(onward, piece)
      @triggers.add(:spare_piece_left)
    }

    job.start_wait(contact, due)
  }

  departures
}

// Brings every plan up to date, and returns those that are new or have changed.
pub fn Planner.review(edit self, now: Time) -> List<Decision> {
  claim every decision in result { starts_from(decision, @bookings.owner, now) }
  claim @owner() == (old self).owner() and identical(@canceled, old @canceled)
  claim identical(@reduced(), (old self).reduced())

  if @next_wait_ends is some(time) and time <= now { @triggers.add(:handover_due) }
  if @triggers.is_empty() { return [] }

  woken = @jobs.filter_map((id, job) => if job.wakes_at() is some(time) and time <= now {
    id
  } else {
    none
  })

  for id in woken { @review_wait(id, now) }
  (queue, spares) = @ready_pieces()
  for id in spares { @unbook(id) }
  var decisions = @settle(queue, now)
  if @may_reshare() { decisions.append(@reshare(queue, now)) }
  for id in spares {
    if @plan(id, now) is some(decision) { decisions.push(decision) }
  }

  @triggers.clear()
  @next_wait_ends = @jobs.filter_map((_, job) => job.wakes_at()).min()
  decisions
}
