// Taking copies on and letting them go, also where the node already holds one of the same piece.
part of planner

pub spec fn Planner.has_spare(self, id: PieceId) -> Bool {
  @jobs.get(id) is some(job) and job.is_spare()
}

spec fn Planner.is_waiting(self, id: PieceId) -> Bool {
  @jobs.get(id) is some(job) and job.stage is :waiting(_)
}

// The piece waits for the same handover as it did, until the same time.
spec fn Planner.waits_as(self, earlier: Planner, id: PieceId) -> Bool {
  @jobs.get(id) is some(job)
    and earlier.jobs.get(id) is some(was)
    and job.stage is :waiting(wait)
    and was.stage is :waiting(earlier_wait)
    and wait.handover == earlier_wait.handover
    and wait.choice == earlier_wait.choice
    and @next_wait_ends == earlier.next_wait_ends
}

// Takes on a piece, in place of any earlier copy. `intended` is the rest of its last holder's plan,
// and `itinerary` is how it came. This one inherits the earlier copy's wait, or its booking if that
// isn't a spare's.
pub fn Planner.add(
  edit self,
  piece: Piece,
  intended: [Contact],
  is_spare: Bool = false,
  itinerary: [Contact] = [],
) {
  claim if not (old @jobs).has(piece.id) { @has_spare(piece.id) == is_spare }

  // A second copy neither ends nor restarts a wait.
  claim if (old self).is_waiting(piece.id) { @waits_as(old self, piece.id) }

  // If either the new copy or the one that it replaces is ordinary, so is the one that's kept.
  // During a wait, that shows only when the confirmation is overdue.
  claim if (old self).is_waiting(piece.id) {
    (@jobs[piece.id].role is :spare) == (is_spare and (old @jobs)[piece.id].role is :spare)
  } else if not is_spare or ((old @jobs).has(piece.id) and not (old self).has_spare(piece.id)) {
    @jobs.has(piece.id) and not @has_spare(piece.id)
  } else {
    true
  }

  var job = Job(piece, intended, if is_spare { :spare } else { :ordinary }, itinerary)
  if @jobs.get(piece.id) is some(earlier) { job.take_place_of(earlier) }
  if job.booked_route() is none {
    @remove(piece.id)
    @triggers.add(:copy_added)
  } else if @jobs[piece.id].visited.any(node => not job.visited.has(node)) {
    @triggers.add(:way_back_allowed)
  }

  @jobs[piece.id] = job
}

// This copy has just come, to a node that already holds an earlier one.
fn Job.take_place_of(edit self, earlier: Job) {
  @cut_short_at = earlier.cut_short_at
  match earlier.stage {
    :waiting(wait) => @inherit_wait(earlier, wait)
    :to_send(:booked(_), _) if not earlier.is_spare() => @inherit_booking(earlier)
    :to_send(_, _) => @inherit_standby(earlier)
  }
}

// Takes the place of a copy that's waiting, and goes on with its wait.
fn Job.inherit_wait(edit self, earlier: Job, wait: Wait) {
  if earlier.role is :ordinary { @role = :ordinary }
  @stage = :waiting(Wait { ..wait, last_holders_plan: @intended() })
  @first_copy_hops = wait.handover.hops
  @sends = earlier.sends
}

// Takes the place of an ordinary copy that's booked, and keeps its room.
fn Job.inherit_booking(edit self, earlier: Job) {
  @role = :ordinary
  @stage = earlier.stage
}

// Takes the place of a spare, or of an ordinary copy that has no booking. A spare's route becomes
// this copy's standby.
fn Job.inherit_standby(edit self, earlier: Job) {
  standby = if earlier.booked_route() is some(route) { route.legs[..] } else { earlier.standby() }
  need = Need { intended: @intended(), standby }

  // A spare's arrival leaves an ordinary copy ordinary. One that couldn't wait still is, once its
  // confirmation is overdue.
  var unconfirmed: Handover? = none
  if @role is :spare and earlier.may_be_ordinary() {
    @role = :ordinary
    unconfirmed = earlier.handover()
  }

  @stage = :to_send(:needed(need), unconfirmed)
  @first_copy_hops = unconfirmed?.hops
}

// An ordinary copy has been discarded as a repeat, so the held copy takes on its role.
pub fn Planner.promote(edit self, id: PieceId) {
  claim if (old self).is_waiting(id) { @waits_as(old self, id) }

  if not (@jobs.get(id) is some(job) and job.role is :spare) { return }
  if @jobs[id].is_waiting() {
    @jobs[id].role = :ordinary
    return
  }

  // It needs room like a new piece.
  @unbook(id)
  @jobs[id].start_over_as(:ordinary)
  @triggers.add(:spare_promoted)
}

// The next holder has stored an earlier copy than this node now has. If this one took its place
// while it was unconfirmed, it goes on only as a spare.
pub fn Planner.confirm_earlier(edit self, id: PieceId, hops: Int) {
  claim @jobs.has(id) == (old @jobs).has(id)
  claim if (old @jobs).get(id) is some(job) and job.first_copy_hops == hops {
    @jobs[id].role is :spare
  } else {
    identical(self, old self)
  }

  if @jobs.get(id)?.first_copy_hops != hops { return }
  if not @jobs[id].is_spare() { @give_up_room(id) }
  edit job = @jobs[id]
  job.first_copy_hops = none

  // If this copy has been sent too, the node goes by that latest handover.
  if job.handover() is some(handover) and handover.hops != hops {
    job.role = :spare
    return
  }

  job.start_over_as(:spare)
  @triggers.add(:first_copy_confirmed)
}

// The copy goes on in this role, as if it had never been sent. It keeps any plan that it has.
fn Job.start_over_as(edit self, role: Role) {
  plan: Plan = match @stage {
    :to_send(kept, _) => kept
    // As the standby, this plan also passes to any copy that comes before the next review.
    :waiting(wait) =>
      :needed(Need { intended: wait.last_holders_plan, standby: wait.last_holders_plan })
  }

  @role = role
  @stage = :to_send(plan, none)
  @sends = 0
}

pub fn Planner.remove(edit self, id: PieceId) {
  @give_up_room(id)
  _ = @jobs.swap_remove(id)
}

fn Planner.give_up_room(edit self, id: PieceId) {
  if @jobs.get(id)?.booked_route() is none { return }
  @unbook(id)
  @triggers.add(:booking_given_up)
}
