// Taking copies on and letting them go, also where the node already holds one of the same piece.
part of planner

pub spec fn Planner.has_spare(self, id: PieceId) -> Bool {
  @jobs.get(id) is some(job) and job.is_spare()
}

spec fn Planner.is_waiting(self, id: PieceId) -> Bool {
  @jobs.get(id) is some(job) and job.stage is :waiting(_, _)
}

// The piece waits for the same handover as it did, until the same time.
spec fn Planner.waits_as(self, earlier: Planner, id: PieceId) -> Bool {
  @jobs.get(id) is some(job)
    and earlier.jobs.get(id) is some(was)
    and job.stage == was.stage
    and job.handover == was.handover
    and @next_wait_ends == earlier.next_wait_ends
}

// Takes on a piece, in place of any earlier copy. `intended` is the rest of its last holder's plan,
// and `itinerary` is how it came. This one inherits the earlier copy's wait, or its booking if that
// isn't a spare's.
pub fn Planner.add(
  edit self,
  piece: Piece,
  intended: [Contact],
  is_spare: Bool = false,
  itinerary: [Contact] = [],
) {
  claim if not (old @jobs).has(piece.id) { @has_spare(piece.id) == is_spare }

  // A second copy neither ends nor restarts a wait.
  claim if (old self).is_waiting(piece.id) { @waits_as(old self, piece.id) }

  // If either the new copy or the one that it replaces is ordinary, so is the one that's kept.
  // During a wait, that shows only when the confirmation is overdue.
  claim if (old self).is_waiting(piece.id) {
    @jobs[piece.id].came_as_spare == (is_spare and (old @jobs)[piece.id].came_as_spare)
  } else if not is_spare or ((old @jobs).has(piece.id) and not (old self).has_spare(piece.id)) {
    @jobs.has(piece.id) and not @has_spare(piece.id)
  } else {
    true
  }

  visited = Set.of(itinerary.map(leg => leg.from)).keys()
  hops = itinerary.size
  var job = Job { piece, stage: :unbooked(intended), came_as_spare: is_spare, visited, hops }
  if @jobs.get(piece.id) is some(earlier) {
    if earlier.booked_route() is not none and not earlier.is_spare() {
      if earlier.visited.any(node => not visited.has(node)) { @triggers.add(:way_back_allowed) }

      edit kept = @jobs[piece.id]
      kept.visited = visited
      kept.hops = hops
      kept.replaced_hops = none
      return
    }

    if earlier.stage is :waiting(_, _) {
      job.stage = earlier.stage
      job.came_as_spare = is_spare and earlier.came_as_spare
      job.handover = earlier.handover
      job.sends = earlier.sends
      job.other_plan = intended
    } else {
      job.other_plan = earlier.booked_route()?.legs else earlier.other_plan
      if is_spare and earlier.may_be_ordinary() {
        // A spare that couldn't wait is still ordinary again when its confirmation is overdue.
        job.came_as_spare = false
        job.handover = earlier.handover
      }
    }

    job.replaced_hops = job.handover?.hops
    job.cut_short_at = earlier.cut_short_at
  }

  @remove(piece.id)
  @jobs[piece.id] = job
  @triggers.add(:copy_added)
}

// An ordinary copy has been discarded as a repeat, so a spare that was handed over takes its part.
pub fn Planner.promote(edit self, id: PieceId) {
  claim if (old self).is_waiting(id) { @waits_as(old self, id) }

  if not (@jobs.get(id) is some(job) and job.came_as_spare) { return }
  @jobs[id].came_as_spare = false
  if @jobs[id].stage is :waiting(_, _) { return }
  @jobs[id].handover = none

  // It needs room like a new piece.
  @unbook(id)
  @triggers.add(:spare_promoted)
}

// The next holder has stored an earlier copy than this node now has. If this one took its place
// while it was unconfirmed, it goes on only as a spare.
pub fn Planner.confirm_earlier(edit self, id: PieceId, hops: Int) {
  claim @jobs.has(id) == (old @jobs).has(id)
  claim if (old @jobs).get(id) is some(job) and job.replaced_hops == hops {
    @jobs[id].came_as_spare
  } else {
    identical(self, old self)
  }

  if @jobs.get(id)?.replaced_hops != hops { return }
  if not @jobs[id].is_spare() { @give_up_room(id) }
  edit job = @jobs[id]
  job.replaced_hops = none
  job.came_as_spare = true

  // If this copy has been sent too, the node goes by that latest handover.
  if job.handover is some(handover) and handover.hops != hops { return }
  if job.stage is :waiting(_, _) { job.stage = :unbooked(job.other_plan) }
  job.handover = none
  job.sends = 0
  @triggers.add(:first_copy_confirmed)
}

pub fn Planner.remove(edit self, id: PieceId) {
  @give_up_room(id)
  _ = @jobs.swap_remove(id)
}

fn Planner.give_up_room(edit self, id: PieceId) {
  if @jobs.get(id)?.booked_route() is none { return }
  @unbook(id)
  @triggers.add(:booking_given_up)
}
