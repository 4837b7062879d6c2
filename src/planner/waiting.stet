// Waiting for a handover's confirmation: when it's due, and whether the sender can afford to wait.
part of planner

// The copy is leaving on this contact.
fn Job.start_wait(edit self, contact: Contact, due: Time?) {
  @sends = if @is_spare() { @sends + 1 } else { 1 }
  @cut_short_at = none
  @stage = :waiting(Wait { handover: Handover { contact, hops: @hops, due } })
}

// The route that the sender is counting on, if it has chosen to wait.
fn Job.fallback(self) -> [Contact] {
  if @stage is :waiting(wait) and wait.choice is :until(_, fallback) { fallback } else { [] }
}

// If the sender is waiting, it has to decide again whether to go on.
fn Job.reconsider_wait(edit self) {
  if edit @stage is :waiting(wait) { wait.choice = :undecided }
}

fn Wait.continued(self, until: Time, fallback: [Contact]) -> Stage {
  :waiting(Wait { ..self, choice: :until(until, fallback) })
}

// The sender stops waiting before the confirmation is overdue, and so sends a spare.
fn Wait.stopped(self, cause: Cause) -> Stage {
  :to_send(:needed(Need { standby: @last_holders_plan, end_of_wait: cause }), @handover)
}

// The confirmation of the handover on this contact is overdue. The copy has no booking.
fn Job.give_up_on(edit self, contact: Contact) {
  standby = if @stage is :waiting(wait) { wait.last_holders_plan[..] } else { @standby() }
  need = Need { intended: @intended(), standby, end_of_wait: :unconfirmed(contact) }
  @stage = :to_send(:needed(need), none)
}

// The soonest that a handover's confirmation could get back, or none if it never can.
fn Planner.confirmation_due(self, contact: Contact) -> Time? {
  match contact.medium {
    :radio => contact.arrives
    :ferry => {
      way_back = try earliest_route(
        @timetable.value,
        contact.to,
        contact.arrives,
        contact.from,
        leg => not @canceled.has(leg.id),
      )

      way_back.arrives()
    }
  }
}

// Ends a piece's wait if its confirmation is overdue, can't come or would come too late to act on.
fn Planner.review_wait(edit self, id: PieceId, now: Time) {
  if @jobs[id].handover() is some(Handover { contact, due: some(due), .. }) and due <= now {
    @unbook(id)
    @jobs[id].give_up_on(contact)
    return
  }

  :waiting(wait) = @jobs[id].stage else panic("only a wait or an overdue handover wakes a job")
  (piece, handover) = (@jobs[id].piece, wait.handover)
  @jobs[id].stage = @wait_or_not(piece, wait, now)
  if not @jobs[id].is_waiting() and @is_cut_short(piece.scan, handover, now) {
    @jobs[id].cut_short_at = now
  }
}

// Every piece of the scan may have been lost, so a route after the wait has to fit them all.
// Time by itself opens no route, so a choice to wait stands until a cancellation or reduction.
fn Planner.wait_or_not(self, piece: Piece, wait: Wait, now: Time) -> Stage {
  // It waits just if a confirmation can come, and that doesn't cost its last chance to be on time.
  claim (result is :waiting(_))
    == (wait.handover.due is some(due)
      and (@can_be_on_time(piece.scan, piece.scan.size, due)
        or not @can_be_on_time(piece.scan, piece.size, now)))
  claim if result is :waiting(kept) {
    kept.choice is :until(until, _) and wait.handover.due == until
  }

  due = wait.handover.due else return wait.stopped(:no_way_back(wait.handover.contact))
  if @on_time_route(piece.scan, piece.scan.size, due) is some(fallback) {
    return wait.continued(due, fallback.legs)
  }

  if @on_time_route(piece.scan, piece.size, now) is none { return wait.continued(due, []) }
  wait.stopped(:cannot_wait(wait.handover.contact))
}

// Whether a wait that has just ended would have gone on, but for this minute's reductions.
fn Planner.is_cut_short(self, scan: Scan, handover: Handover, now: Time) -> Bool {
  if @reduced_at.is_empty() { return false }
  due = handover.due else return false
  fallback = @on_time_route_where(scan, due, leg => {
    is_just_reduced = @reduced_at.get(leg.id) == now
    scan.size <= if is_just_reduced { leg.capacity } else { @bookings.capacity_of(leg) }
  })

  fallback is not none
}

// A handover that has lost its last way back is treated as one that never had any. Its wait is
// looked at again, and so is one that has lost its fallback.
fn Planner.reconsider_waits(edit self, canceled: ContactId) {
  var awaited = Set<Contact>()
  for _, job in @jobs {
    if job.handover() is some(handover) and handover.due is not none {
      awaited.add(handover.contact)
    }
  }

  with_no_way_back = awaited.filter(contact => @confirmation_due(contact) is none)
  for _, edit job in @jobs {
    if edit job.handover() is some(handover) and with_no_way_back.has(handover.contact) {
      handover.due = none
      job.reconsider_wait()
    } else if job.fallback().any(leg => leg.id == canceled) {
      job.reconsider_wait()
    }
  }
}

// As far as this node knows, the route would bring `size` bytes of the scan in time, if nothing
// else were booked on it.
spec fn Planner.is_in_time(self, route: Route, scan: Scan, size: ByteCount, start: Time) -> Bool {
  joins(route, @owner(), start, @timetable.office)
    and route.arrives() <= scan.deadline
    and every leg in route.legs {
      @timetable.contacts.has(leg) and not @knows_canceled(leg.id) and size <= @capacity_of(leg)
    }
}

spec fn Planner.can_be_on_time(self, scan: Scan, size: ByteCount, start: Time) -> Bool {
  any route: Route { @is_in_time(route, scan, size, start) }
}

fn Planner.on_time_route(self, scan: Scan, size: ByteCount, start: Time) -> Route? {
  claim (result is not none) == @can_be_on_time(scan, size, start)
  claim if result is some(route) { @is_in_time(route, scan, size, start) }

  @on_time_route_where(scan, start, leg => size <= @bookings.capacity_of(leg))
}

// The earliest route whose legs are all large enough, however they're booked, if that's on time.
fn Planner.on_time_route_where(
  self,
  scan: Scan,
  start: Time,
  is_large_enough: fn(Contact) -> Bool,
) -> Route? {
  route = try earliest_route(
    @timetable.value,
    @bookings.owner,
    start,
    @timetable.office,
    leg => not @canceled.has(leg.id) and is_large_enough(leg),
  )

  if route.arrives() <= scan.deadline { route } else { none }
}
