// One node's plans: which route each of its pieces will take, and when to think again.
part resharing, proofs/planner

import ./bookings { Bookings }
import ./later_legs { LaterLegs }
import ./routing { Route, earliest_route, joins }
import ./timetable { Contact, ContactId, NodeId, Piece, PieceId, Scan, ScanId, Timetable }
import ./units { ByteCount, Time }

// Why a node made a plan.
pub type Cause =
  | new_scan
  | canceled(Contact)
  | full(Contact)
  | better_route
  | reshared
  | unconfirmed(Contact)  // The confirmation of this handover is overdue.
  | no_way_back(Contact)  // No confirmation of it can come, so the plan is for a spare copy.
  | cannot_wait(Contact)  // Waiting for it would cost the deadline, so this is for a spare too.

// A new or changed plan. With no route, the piece is stranded where it is.
pub data Decision { piece: Piece, cause: Cause, route: Route?, is_spare: Bool }

// A Route is always connected, so a plan that starts here and now can be caught all the way.
pub spec fn starts_from(decision: Decision, here: NodeId, now: Time) -> Bool {
  if decision.route is some(route) { route.origin == here and route.ready == now } else { true }
}

type Stage =
  | unbooked(intended: List<Contact>)  // The legs that it was last meant to take, if any.
  | booked(Route)
  | stranded
  // At `until`, the sender asks whether to go on waiting. `fallback` would still be on time then.
  | waiting(until: Time, fallback: List<Contact>)
  | done_waiting(Cause, intended: List<Contact>)

// `hops` are those of the copy that left. `due` is when its confirmation could be back, or none if
// it never can.
type Handover { contact: Contact, hops: Int, due: Time? }

type Job {
  piece: Piece,
  stage: Stage,
  came_as_spare: Bool,
  handover: Handover? = none,  // The latest one, until its confirmation is overdue.
  sends: Int = 0,              // How often it has left since it was last planned as ordinary.
  cut_short_at: Time? = none,  // When a reduction ended its wait, if it hasn't left since.
  visited: List<NodeId>,       // Where this copy has already been.
  hops: Int,
  replaced_hops: Int? = none,  // Those of an unconfirmed copy whose place this one has taken.
  // A plan that the copy may still have to keep to, though its stage doesn't show it: its last
  // holder's, if it came during a wait, or this node's own, for a spare that it has replaced.
  other_plan: List<Contact> = [],
}

// A spare copy has probably got through already, so it only gets room that other pieces leave.
// Besides one that came as a spare, it's any copy that's planned before its handover is overdue.
fn Job.is_spare(self) -> Bool { @came_as_spare or @handover is not none }

// It's ordinary, or will be if its confirmation is overdue.
fn Job.may_be_ordinary(self) -> Bool {
  not @came_as_spare and not (@handover is some(handover) and handover.due is none)
}

// Spares take turns for room. Those whose waits a reduction has ended come after the rest, so that
// it costs no other spare its route.
fn Job.turn(self) -> (Bool, Time, Int, Time, PieceId) {
  (@cut_short_at is not none, @cut_short_at else 0, @sends, @piece.scan.deadline, @piece.id)
}

fn Job.intended(self) -> List<Contact> {
  if @stage is :unbooked(legs) | :done_waiting(_, legs) { legs } else { [] }
}

fn Job.goes_back_by(self, legs: [Contact]) -> Bool { legs.any(leg => @visited.has(leg.to)) }

fn Job.has_canceled_leg(self, canceled: Set<ContactId>) -> Bool {
  @stage is :booked(route) and route.legs.any(leg => canceled.has(leg.id))
}

// When the clock alone may next change this piece's plan.
fn Job.wakes_at(self) -> Time? {
  if @stage is :waiting(until, _) { until } else { @handover?.due }
}

// Whether more room on a contact could give this piece an earlier route than it has.
fn Job.may_gain(self, contact: Contact, room_before: Int, room_now: Int) -> Bool {
  if @stage is :booked(route) and route.arrives() <= contact.arrives { return false }
  room_before < @piece.size <= room_now
}

// A piece that's leaving, with the legs that are planned after this one.
pub data Departure { piece: Piece, onward: List<Contact>, is_spare: Bool }

pub type Planner {
  timetable: Frozen<Timetable>,
  canceled: Set<ContactId> = Set(),
  reduced_at: Map<ContactId, Time> = Map(),
  bookings: Bookings,
  later_legs: LaterLegs = LaterLegs(),
  jobs: Map<PieceId, Job> = Map(),
  needs_review: Bool = false,
  // Some plan may have to change. That needs a review too, but isn't a reason to try resharing.
  is_upset: Bool = false,
  next_wait_ends: Time? = none,
  // Only freed room can make a better route possible, so until then a sound plan isn't searched
  // again.
  has_freed_room: Bool = false,
  // Pieces that were found to have no on-time route, even on empty contacts. None can open later.
  hopeless: Set<Piece> = Set(),
}

pub spec fn Planner.owner(self) -> NodeId { @bookings.owner }

pub spec fn Planner.knows_canceled(self, contact: ContactId) -> Bool { @canceled.has(contact) }

pub spec fn Planner.reduced(self) -> Map<Contact, ByteCount> { @bookings.reduced }

pub spec fn Planner.capacity_of(self, contact: Contact) -> Int { @bookings.capacity_of(contact) }

pub fn Planner.new(owner: NodeId, timetable: Frozen<Timetable>) -> Planner {
  Planner { timetable, bookings: Bookings(owner) }
}

pub spec fn Planner.has_spare(self, id: PieceId) -> Bool {
  @jobs.get(id) is some(job) and job.is_spare()
}

spec fn Planner.is_waiting(self, id: PieceId) -> Bool {
  @jobs.get(id) is some(job) and job.stage is :waiting(_, _)
}

// The piece waits for the same handover as it did, until the same time.
spec fn Planner.waits_as(self, earlier: Planner, id: PieceId) -> Bool {
  @jobs.get(id) is some(job)
    and earlier.jobs.get(id) is some(was)
    and job.stage == was.stage
    and job.handover == was.handover
    and @next_wait_ends == earlier.next_wait_ends
}

// Takes on a piece, in place of any earlier copy. `intended` is the rest of its last holder's plan,
// and `itinerary` is how it came. This one inherits the earlier copy's wait, or its booking if that
// isn't a spare's.
pub fn Planner.add(
  edit self,
  piece: Piece,
  intended: [Contact],
  is_spare: Bool = false,
  itinerary: [Contact] = [],
) {
  claim if not (old @jobs).has(piece.id) { @has_spare(piece.id) == is_spare }

  // A second copy neither ends nor restarts a wait.
  claim if (old self).is_waiting(piece.id) { @waits_as(old self, piece.id) }

  // If either the new copy or the one that it replaces is ordinary, so is the one that's kept.
  // During a wait, that shows only when the confirmation is overdue.
  claim if (old self).is_waiting(piece.id) {
    @jobs[piece.id].came_as_spare == (is_spare and (old @jobs)[piece.id].came_as_spare)
  } else if not is_spare or ((old @jobs).has(piece.id) and not (old self).has_spare(piece.id)) {
    @jobs.has(piece.id) and not @has_spare(piece.id)
  } else {
    true
  }

  visited = Set.of(itinerary.map(leg => leg.from)).keys()
  hops = itinerary.size
  var job = Job { piece, stage: :unbooked(intended), came_as_spare: is_spare, visited, hops }
  if @jobs.get(piece.id) is some(earlier) {
    if earlier.stage is :booked(_) and not earlier.is_spare() {
      // This copy may take a sooner route through a node where only the earlier one has been.
      if earlier.visited.any(node => not visited.has(node)) {
        @has_freed_room = true
        @is_upset = true
      }

      edit kept = @jobs[piece.id]
      kept.visited = visited
      kept.hops = hops
      kept.replaced_hops = none
      return
    }

    if earlier.stage is :waiting(_, _) {
      job.stage = earlier.stage
      job.came_as_spare = is_spare and earlier.came_as_spare
      job.handover = earlier.handover
      job.sends = earlier.sends
      job.other_plan = intended
    } else {
      job.other_plan = earlier.booked_route()?.legs else earlier.other_plan
      if is_spare and earlier.may_be_ordinary() {
        // A spare that couldn't wait is still ordinary again when its confirmation is overdue.
        job.came_as_spare = false
        job.handover = earlier.handover
      }
    }

    job.replaced_hops = job.handover?.hops
    job.cut_short_at = earlier.cut_short_at
  }

  @remove(piece.id)
  @jobs[piece.id] = job
  @needs_review = true
}

// An ordinary copy has been discarded as a repeat, so a spare that was handed over takes its part.
pub fn Planner.promote(edit self, id: PieceId) {
  claim if (old self).is_waiting(id) { @waits_as(old self, id) }

  if not (@jobs.get(id) is some(job) and job.came_as_spare) { return }
  @jobs[id].came_as_spare = false
  if @jobs[id].stage is :waiting(_, _) { return }
  @jobs[id].handover = none

  // It needs room like a new piece, and the other spares' room is now open to it.
  @unbook(id)
  @has_freed_room = true
  @needs_review = true
}

// The next holder has stored an earlier copy than this node now has. If this one took its place
// while it was unconfirmed, it goes on only as a spare.
pub fn Planner.confirm_earlier(edit self, id: PieceId, hops: Int) {
  claim @jobs.has(id) == (old @jobs).has(id)
  claim if (old @jobs).get(id) is some(job) and job.replaced_hops == hops {
    @jobs[id].came_as_spare
  } else {
    identical(self, old self)
  }

  if @jobs.get(id)?.replaced_hops != hops { return }
  if not @jobs[id].is_spare() { @give_up_room(id) }
  edit job = @jobs[id]
  job.replaced_hops = none
  job.came_as_spare = true

  // If this copy has been sent too, the node goes by that latest handover.
  if job.handover is some(handover) and handover.hops != hops { return }
  if job.stage is :waiting(_, _) { job.stage = :unbooked(job.other_plan) }
  job.handover = none
  job.sends = 0
  @needs_review = true
}

pub fn Planner.remove(edit self, id: PieceId) {
  @give_up_room(id)
  _ = @jobs.swap_remove(id)
}

fn Planner.give_up_room(edit self, id: PieceId) {
  if @jobs.get(id)?.stage is not some(:booked(_)) { return }
  @unbook(id)
  @has_freed_room = true
  @needs_review = true
}

pub fn Planner.cancel(edit self, contact: ContactId) {
  if not @canceled.add(contact) { return }
  @needs_review = true
  @reconsider_waits(contact)
}

// A handover that has lost its last way back is treated as one that never had any. Its wait is
// looked at again, and so is one that has lost its fallback.
fn Planner.reconsider_waits(edit self, canceled: ContactId) {
  var awaited = Set<Contact>()
  for _, job in @jobs {
    if job.handover is some(handover) and handover.due is not none { awaited.add(handover.contact) }
  }

  hopeless = awaited.filter(contact => @confirmation_due(contact) is none)
  for _, edit job in @jobs {
    handover = job.handover else continue
    contact = handover.contact
    if hopeless.has(contact) { job.handover = Handover { ..handover, due: none } }
    :waiting(_, fallback) = job.stage else continue
    if hopeless.has(contact) or fallback.any(leg => leg.id == canceled) {
      job.stage = :waiting(contact.arrives, [])
    }
  }
}

// One of this node's contacts can carry only this much. Plans that still fit are left alone.
pub fn Planner.reduce(edit self, contact: Contact, capacity: ByteCount, now: Time) {
  claim @capacity_of(contact) == capacity

  // If all that's booked still fits, every route is kept, and there's no new reason to reshare.
  claim if (old @bookings).booked_bytes(contact) <= capacity {
    @needs_review == old @needs_review
      and every id: PieceId { @route_of(id) == (old self).route_of(id) }
  }

  // Spares give way first, with the pieces that are about to give up their room anyway.
  left_out = @bookings.reduce(contact, capacity, piece => {
    job = @jobs[piece.id]
    (job.is_spare() or job.has_canceled_leg(@canceled), piece.scan.deadline, piece.id)
  })

  @reduced_at[contact.id] = now
  for piece in left_out {
    @drop_route(piece.id)
    @is_upset = true
    if not @jobs[piece.id].is_spare() {
      @has_freed_room = true
      @needs_review = true
    }
  }

  // A wait is looked at again if the whole scan no longer fits its fallback.
  for _, edit job in @jobs {
    :waiting(_, fallback) = job.stage else continue
    if job.piece.scan.size > capacity and fallback.has(contact) {
      handover = job.handover else panic("only a handover is waited for")
      job.stage = :waiting(handover.contact.arrives, [])
      @is_upset = true
    }
  }
}

// Returns the pieces that are booked on a contact that's leaving now, and starts to wait for their
// confirmations.
pub fn Planner.depart(edit self, contact: Contact) -> List<Departure> {
  claim result.sum(departure => departure.piece.size) <= (old self).capacity_of(contact)

  // No departure is a reason to try resharing.
  claim @needs_review == old @needs_review

  pieces = @bookings.close(contact)
  if pieces.is_empty() { return [] }

  due = @confirmation_due(contact)
  @next_wait_ends = min(@next_wait_ends else contact.arrives, contact.arrives)

  var departures = List<Departure>()
  for piece in pieces {
    edit job = @jobs[piece.id]
    :booked(route) = job.stage else panic("a piece on a manifest has a booked route")
    onward = route.legs[1..]
    departures.push(Departure { piece, onward, is_spare: job.is_spare() })
    if not job.is_spare() {
      @later_legs.mark_sent(onward, piece)
    } else if not piece.is_whole() and not onward.is_empty() {
      // Another spare of this scan may now have room on those legs.
      @later_legs.drop_plan(onward, piece)
      @is_upset = true
    }

    job.sends = if job.is_spare() { job.sends + 1 } else { 1 }
    job.cut_short_at = none
    job.stage = :waiting(contact.arrives, [])
    job.handover = Handover { contact, hops: job.hops, due }
  }

  departures
}

// The soonest that a handover's confirmation could get back, or none if it never can.
fn Planner.confirmation_due(self, contact: Contact) -> Time? {
  match contact.medium {
    :radio => contact.arrives
    :ferry => {
      way_back = try earliest_route(
        @timetable.value,
        contact.to,
        contact.arrives,
        contact.from,
        leg => not @canceled.has(leg.id),
      )

      way_back.arrives()
    }
  }
}

// Brings every plan up to date, and returns those that are new or have changed.
pub fn Planner.review(edit self, now: Time) -> List<Decision> {
  claim every decision in result { starts_from(decision, @bookings.owner, now) }
  claim @owner() == (old self).owner() and identical(@canceled, old @canceled)
  claim identical(@reduced(), (old self).reduced())

  may_reshare = @needs_review or (@next_wait_ends is some(time) and time <= now)
  if not (may_reshare or @is_upset) { return [] }

  woken = @jobs.filter_map((id, job) => if job.wakes_at() is some(time) and time <= now {
    id
  } else {
    none
  })

  for id in woken { @review_wait(id, now) }
  (queue, spares) = @ready_pieces()
  for id in spares { @unbook(id) }
  var decisions = @settle(queue, now)
  if may_reshare { decisions.append(@reshare(queue, now)) }
  for id in spares {
    if @plan(id, now) is some(decision) { decisions.push(decision) }
  }

  @needs_review = false
  @is_upset = false
  @next_wait_ends = @jobs.filter_map((_, job) => job.wakes_at()).min()
  decisions
}

// Ends a piece's wait if its confirmation is overdue, can't come or would come too late to act on.
fn Planner.review_wait(edit self, id: PieceId, now: Time) {
  handover = @jobs[id].handover else panic("only a handover is waited for")
  if handover.due is some(due) and due <= now {
    @unbook(id)
    edit job = @jobs[id]
    job.stage = :done_waiting(:unconfirmed(handover.contact), job.intended())
    job.handover = none
  } else {
    piece = @jobs[id].piece
    @jobs[id].stage = @wait_or_not(piece, handover, now)
    if @jobs[id].stage is :done_waiting(_, _) and @is_cut_short(piece.scan, handover, now) {
      @jobs[id].cut_short_at = now
    }
  }
}

// Whether a wait that has just ended would have gone on, but for this minute's reductions.
fn Planner.is_cut_short(self, scan: Scan, handover: Handover, now: Time) -> Bool {
  if @reduced_at.is_empty() { return false }
  due = handover.due else return false
  fallback = earliest_route(@timetable.value, @bookings.owner, due, @timetable.office, leg => {
    is_just_reduced = @reduced_at.get(leg.id) == now
    capacity = if is_just_reduced { leg.capacity } else { @bookings.capacity_of(leg) }
    not @canceled.has(leg.id) and scan.size <= capacity
  })

  fallback is some(route) and route.arrives() <= scan.deadline
}

// Every piece of the scan may have been lost, so a route after the wait has to fit them all.
// Time by itself opens no route, so a choice to wait stands until a cancellation or reduction.
fn Planner.wait_or_not(self, piece: Piece, handover: Handover, now: Time) -> Stage {
  // It waits just if a confirmation can come, and that doesn't cost its last chance to be on time.
  claim (result is :waiting(_, _))
    == (handover.due is some(due)
      and (@can_be_on_time(piece.scan, piece.scan.size, due)
        or not @can_be_on_time(piece.scan, piece.size, now)))
  claim if result is :waiting(until, _) { handover.due == until }

  due = handover.due else return :done_waiting(:no_way_back(handover.contact), [])
  if @on_time_route(piece.scan, piece.scan.size, due) is some(fallback) {
    return :waiting(due, fallback.legs)
  }

  if @on_time_route(piece.scan, piece.size, now) is none { return :waiting(due, []) }
  :done_waiting(:cannot_wait(handover.contact), [])
}

// As far as this node knows, the route would bring `size` bytes of the scan in time, if nothing
// else were booked on it.
spec fn Planner.is_in_time(self, route: Route, scan: Scan, size: ByteCount, start: Time) -> Bool {
  joins(route, @owner(), start, @timetable.office)
    and route.arrives() <= scan.deadline
    and every leg in route.legs {
      @timetable.contacts.has(leg) and not @knows_canceled(leg.id) and size <= @capacity_of(leg)
    }
}

spec fn Planner.can_be_on_time(self, scan: Scan, size: ByteCount, start: Time) -> Bool {
  any route: Route { @is_in_time(route, scan, size, start) }
}

fn Planner.on_time_route(self, scan: Scan, size: ByteCount, start: Time) -> Route? {
  claim (result is not none) == @can_be_on_time(scan, size, start)
  claim if result is some(route) { @is_in_time(route, scan, size, start) }

  route = try earliest_route(
    @timetable.value,
    @bookings.owner,
    start,
    @timetable.office,
    leg => not @canceled.has(leg.id) and size <= @bookings.capacity_of(leg),
  )

  if route.arrives() <= scan.deadline { route } else { none }
}

// The pieces that aren't waiting for a confirmation, in the order that they get room: first the
// ordinary ones, by deadline, and then the spares, which take turns.
fn Planner.ready_pieces(self) -> (List<PieceId>, List<PieceId>) {
  var queue = List<PieceId>(), spares = List<PieceId>()
  for id, job in @jobs {
    if job.stage is :waiting(_, _) { continue }
    if job.is_spare() { spares.push(id) } else { queue.push(id) }
  }

  queue.sort_by(id => (@jobs[id].piece.scan.deadline, id))
  spares.sort_by(id => @jobs[id].turn())
  (queue, spares)
}

// Plans these pieces until each has the earliest route that the others' bookings leave it.
fn Planner.settle(edit self, queue: [PieceId], now: Time) -> List<Decision> {
  claim every decision in result { starts_from(decision, @bookings.owner, now) }
  claim identical(@reduced(), (old self).reduced())

  for id in queue {
    if @jobs[id].has_canceled_leg(@canceled) {
      @unbook(id)
      @has_freed_room = true
    }
  }

  may_improve = replace(edit @has_freed_room, false)
  var needs_plan =
    queue.map(id => may_improve or @jobs[id].stage is :unbooked(_) | :done_waiting(_, _))
  var decisions = List<Decision>(), at = 0
  while at < queue.size {
    if not replace(edit needs_plan[at], false) {
      at += 1
      continue
    }

    before = @jobs[queue[at]]
    decisions.push(@plan(queue[at], now) else continue)

    // The room that this piece has left is offered to the more urgent ones before going on.
    :booked(given_up) = before.stage else continue
    contact = given_up.legs[0]
    room = @bookings.room_on(contact)
    for other, id in queue {
      job = @jobs[id]
      if job.may_gain(contact, room - before.piece.size, room)
          or @may_gain_later(job, before.piece, given_up.legs[1..]) {
        needs_plan[other] = true
        at = min(at, other)
      }
    }
  }

  decisions
}

// Whether a job could get an earlier route, now that `moved` has given up these later legs.
fn Planner.may_gain_later(self, job: Job, moved: Piece, legs: [Contact]) -> Bool {
  job.piece.scan.id == moved.scan.id and job.piece != moved and legs.any(leg => {
    room = @later_legs.room_on(leg, moved.scan.id)
    job.may_gain(leg, room - moved.size, room)
  })
}

fn Planner.unbook(edit self, id: PieceId) {
  :booked(route) = @jobs[id].stage else return
  @bookings.release(route.legs[0], id)
  @drop_route(id)
}

// Gives up the rest of the route of a piece that no longer has room on its first leg.
fn Planner.drop_route(edit self, id: PieceId) {
  edit job = @jobs[id]
  :booked(route) = job.stage else panic("a piece on a manifest has a booked route")
  @later_legs.drop_plan(route.legs[1..], job.piece)
  job.stage = :unbooked(route.legs)
}

spec fn Planner.route_of(self, id: PieceId) -> Route? {
  if @jobs.get(id) is some(job) and job.stage is :booked(route) { route } else { none }
}

// Chooses a piece's route and books its first leg. Returns none if the plan is as it was.
fn Planner.plan(edit self, id: PieceId, now: Time) -> Decision? {
  claim if result is some(decision) { starts_from(decision, @bookings.owner, now) }

  claim @is_replanned(old self, now)

  // The route that's announced is the one that's booked.
  claim if result is some(decision) {
    decision.piece == @jobs[id].piece and decision.route == @route_of(id)
  }

  claim if @route_of(id) is some(route) {
    joins(route, @owner(), now, @timetable.office)
      and every leg in route.legs { not @knows_canceled(leg.id) }
      and (@jobs[id].piece.is_whole()
        or every leg in route.legs[1..] { @later_legs.counts(leg, @jobs[id].piece) })
  }

  // No open route is sooner, unless it goes back and the piece keeps to a plan that's on time.
  claim every rival: Route {
    if (old self).is_open(rival, @jobs[id].piece, now)
        and rival.legs.all(leg => @timetable.contacts.has(leg)) {
      @route_of(id) is some(route)
        and (route.arrives() <= rival.arrives()
          or (@jobs[id].goes_back_by(rival.legs)
            and @jobs[id].is_on_time_by(route)
            and ((old self).route_of(id) is not none
              or (old self).has_good_plan((old @jobs)[id], now))))
    }
  }

  @unbook(id)
  job = @jobs[id]
  route = @choose_route(job, @plan_to_keep(job, now), now)
  cause = @cause_of_change(job, route, now)
  @jobs[id].other_plan = []
  if route is some(chosen) {
    @bookings.book(chosen.legs[0], job.piece)
    @later_legs.add_plan(chosen.legs[1..], job.piece)
    @jobs[id].stage = :booked(chosen)
  } else {
    @jobs[id].stage = :stranded
  }

  Decision { piece: job.piece, cause: try cause, route, is_spare: job.is_spare() }
}

fn Planner.can_carry(self, contact: Contact, piece: Piece) -> Bool {
  not @canceled.has(contact.id)
    and piece.size <= @bookings.room_on(contact)
    and @later_legs.has_room(contact, piece)
}

// As far as this node knows, the route could take the piece from here to the office.
spec fn Planner.is_open(self, route: Route, piece: Piece, now: Time) -> Bool {
  joins(route, @bookings.owner, now, @timetable.office) and every leg in route.legs {
    not @canceled.has(leg.id)
      and @bookings.booked_bytes(leg) + piece.size <= @capacity_of(leg)
      and @later_legs.has_room(leg, piece)
  }
}

// The route that takes the piece to the office by these legs, or none if that's closed.
fn Planner.open_route(self, piece: Piece, legs: [Contact], now: Time) -> Route? {
  claim if result is some(route) { route.legs == legs and @is_open(route, piece, now) }
  claim every route: Route {
    if route.legs == legs and @is_open(route, piece, now) { result is not none }
  }

  route = try Route.along(@bookings.owner, now, legs)
  if route.destination() != @timetable.office { return none }
  if legs.all(leg => @can_carry(leg, piece)) { route } else { none }
}

fn Job.is_on_time_by(self, route: Route?) -> Bool {
  route is some(known) and known.arrives() <= @piece.scan.deadline
}

// A route that this node or the last holder planned for the job is open and on time.
spec fn Planner.has_good_plan(self, job: Job, now: Time) -> Bool {
  any route: Route {
    (route.legs == job.intended() or route.legs == job.other_plan)
      and @is_open(route, job.piece, now)
      and route.arrives() <= job.piece.scan.deadline
  }
}

// What was last planned for a job, if that's still open. Its other plan comes first if that's open
// and on time, and the last one is closed, is late or goes back.
fn Planner.plan_to_keep(self, job: Job, now: Time) -> Route? {
  claim if result is some(route) {
    @is_open(route, job.piece, now)
      and (route.legs == job.intended() or route.legs == job.other_plan)
  }

  claim job.is_on_time_by(result) == @has_good_plan(job, now)

  last = @open_route(job.piece, job.intended(), now)
  other = @open_route(job.piece, job.other_plan, now)
  if job.is_on_time_by(other)
      and (not job.is_on_time_by(last) or job.goes_back_by(job.intended())) {
    other
  } else {
    last
  }
}

// The earliest route to the office, but none that goes back if the planned one is on time. A tie
// goes to the planned one, so that plans don't change for nothing.
fn Planner.choose_route(self, job: Job, planned: Route?, now: Time) -> Route? {
  proved require if planned is some(route) { @is_open(route, job.piece, now) } else { true }
  claim if result is some(route) { @is_open(route, job.piece, now) }
  claim every rival: Route {
    if @is_open(rival, job.piece, now)
        and rival.legs.all(leg => @timetable.contacts.has(leg))
        and not (job.is_on_time_by(planned) and job.goes_back_by(rival.legs)) {
      result is some(route) and route.arrives() <= rival.arrives()
    }
  }

  // An open, on-time route is given up only for a sooner one that doesn't go back.
  claim if planned is some(kept) and kept.arrives() <= job.piece.scan.deadline {
    result is some(route)
      and (route == kept
        or (route.arrives() < kept.arrives()
          and every leg in route.legs { not job.visited.has(leg.to) }))
  }

  here = @bookings.owner
  office = @timetable.office
  var best = earliest_route(@timetable.value, here, now, office, leg => @can_carry(leg, job.piece))
  kept = planned else return best
  if job.is_on_time_by(kept)
      and best is some(route)
      and route.arrives() < kept.arrives()
      and job.goes_back_by(route.legs) {
    best = earliest_route(
      @timetable.value,
      here,
      now,
      office,
      leg => @can_carry(leg, job.piece) and not job.visited.has(leg.to),
    )
  }

  if best is some(route) and route.arrives() < kept.arrives() { route } else { kept }
}

fn Planner.cause_of_change(self, job: Job, route: Route?, now: Time) -> Cause? {
  match job.stage {
    :unbooked(intended) => {
      // The last holder's plan may have left while a second copy was waiting.
      if intended.is_empty() or intended[0].departs < now { return :new_scan }
      if route is some(chosen) and chosen.legs == intended { return none }
      if intended.first_where(leg => @canceled.has(leg.id)) is some(leg) { return :canceled(leg) }
      if intended.first_where(leg => not @can_carry(leg, job.piece)) is some(leg) {
        return :full(leg)
      }

      :better_route
    }
    :stranded => if route is none { none } else { :better_route }
    :done_waiting(cause, _) => cause
    :booked(_) | :waiting(_, _) => panic("a piece isn't planned while it's booked or waiting")
  }
}
