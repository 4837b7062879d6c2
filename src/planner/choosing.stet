// Choosing one piece's route, in the room that the others have left.
part of planner

spec fn Planner.route_of(self, id: PieceId) -> Route? {
  if @jobs.get(id) is some(job) and job.stage is :to_send(:booked(route), _) { route } else { none }
}

// Chooses a piece's route and books its first leg. Returns none if the plan is as it was.
fn Planner.plan(edit self, id: PieceId, now: Time) -> Decision? {
  claim if result is some(decision) { starts_from(decision, @bookings.owner, now) }

  claim @is_replanned(old self, now)

  // The route that's announced is the one that's booked.
  claim if result is some(decision) {
    decision.piece == @jobs[id].piece and decision.route == @route_of(id)
  }

  claim if @route_of(id) is some(route) {
    joins(route, @owner(), now, @timetable.office)
      and every leg in route.legs { not @knows_canceled(leg.id) }
      and (@jobs[id].piece.is_whole()
        or every leg in route.legs[1..] { @later_legs.counts(leg, @jobs[id].piece) })
  }

  // No open route is sooner, unless it goes back and the piece keeps to a plan that's on time.
  claim every rival: Route {
    if (old self).is_open(rival, @jobs[id].piece, now)
        and rival.legs.all(leg => @timetable.contacts.has(leg)) {
      @route_of(id) is some(route)
        and (route.arrives() <= rival.arrives()
          or (@jobs[id].goes_back_by(rival.legs)
            and @jobs[id].is_on_time_by(route)
            and ((old self).route_of(id) is not none
              or (old self).has_good_plan((old @jobs)[id], now))))
    }
  }

  @unbook(id)
  job = @jobs[id]
  route = @choose_route(job, @plan_to_keep(job, now), now)
  cause = @cause_of_change(job, route, now)
  (piece, is_spare) = (job.piece, job.is_spare())  // So the job isn't copied as it's changed.
  if route is some(chosen) {
    @bookings.book(chosen.legs[0], piece)
    @later_legs.add_plan(chosen.legs[1..], piece)
    @jobs[id].set_plan(:booked(chosen))
  } else {
    @jobs[id].set_plan(:stranded)
  }

  Decision { piece, cause: try cause, route, is_spare }
}

fn Planner.can_carry(self, contact: Contact, piece: Piece) -> Bool {
  not @canceled.has(contact.id)
    and piece.size <= @bookings.room_on(contact)
    and @later_legs.has_room(contact, piece)
}

// As far as this node knows, the route could take the piece from here to the office.
spec fn Planner.is_open(self, route: Route, piece: Piece, now: Time) -> Bool {
  joins(route, @bookings.owner, now, @timetable.office) and every leg in route.legs {
    not @canceled.has(leg.id)
      and @bookings.booked_bytes(leg) + piece.size <= @capacity_of(leg)
      and @later_legs.has_room(leg, piece)
  }
}

// The route that takes the piece to the office by these legs, or none if that's closed.
fn Planner.open_route(self, piece: Piece, legs: [Contact], now: Time) -> Route? {
  claim if result is some(route) { route.legs == legs and @is_open(route, piece, now) }
  claim every route: Route {
    if route.legs == legs and @is_open(route, piece, now) { result is not none }
  }

  route = try Route.along(@bookings.owner, now, legs)
  if route.destination() != @timetable.office { return none }
  if legs.all(leg => @can_carry(leg, piece)) { route } else { none }
}

// A route that this node or the last holder planned for the job is open and on time.
spec fn Planner.has_good_plan(self, job: Job, now: Time) -> Bool {
  any route: Route {
    (route.legs == job.intended() or route.legs == job.standby())
      and @is_open(route, job.piece, now)
      and route.arrives() <= job.piece.scan.deadline
  }
}

// What was last planned for a job, if that's still open. Its standby comes first if that's open
// and on time, and the last one is closed, is late or goes back.
fn Planner.plan_to_keep(self, job: Job, now: Time) -> Route? {
  claim if result is some(route) {
    @is_open(route, job.piece, now)
      and (route.legs == job.intended() or route.legs == job.standby())
  }

  claim job.is_on_time_by(result) == @has_good_plan(job, now)

  last = @open_route(job.piece, job.intended(), now)
  standby = @open_route(job.piece, job.standby(), now)
  if job.is_on_time_by(standby)
      and (not job.is_on_time_by(last) or job.goes_back_by(job.intended())) {
    standby
  } else {
    last
  }
}

// The earliest route to the office, but none that goes back if the planned one is on time. A tie
// goes to the planned one, so that plans don't change for nothing.
fn Planner.choose_route(self, job: Job, planned: Route?, now: Time) -> Route? {
  proved require if planned is some(route) { @is_open(route, job.piece, now) } else { true }
  claim if result is some(route) { @is_open(route, job.piece, now) }
  claim every rival: Route {
    if @is_open(rival, job.piece, now)
        and rival.legs.all(leg => @timetable.contacts.has(leg))
        and not (job.is_on_time_by(planned) and job.goes_back_by(rival.legs)) {
      result is some(route) and route.arrives() <= rival.arrives()
    }
  }

  // An open, on-time route is given up only for a sooner one that doesn't go back.
  claim if planned is some(kept) and kept.arrives() <= job.piece.scan.deadline {
    result is some(route)
      and (route == kept
        or (route.arrives() < kept.arrives()
          and every leg in route.legs { not job.visited.has(leg.to) }))
  }

  here = @bookings.owner
  office = @timetable.office
  var best = earliest_route(@timetable.value, here, now, office, leg => @can_carry(leg, job.piece))
  kept = planned else return best
  if job.is_on_time_by(kept)
      and best is some(route)
      and route.arrives() < kept.arrives()
      and job.goes_back_by(route.legs) {
    best = earliest_route(
      @timetable.value,
      here,
      now,
      office,
      leg => @can_carry(leg, job.piece) and not job.visited.has(leg.to),
    )
  }

  if best is some(route) and route.arrives() < kept.arrives() { route } else { kept }
}

fn Planner.cause_of_change(self, job: Job, route: Route?, now: Time) -> Cause? {
  :to_send(plan, _) = job.stage else panic("a piece isn't planned while it's waiting")
  match plan {
    :needed(Need { end_of_wait: some(cause), .. }) => cause
    :needed(Need { intended, .. }) => {
      if intended.is_empty() { return :new_scan }
      if intended[0].departs < now { return :plan_departed }
      if route is some(chosen) and chosen.legs == intended { return none }
      if intended.first_where(leg => @canceled.has(leg.id)) is some(leg) { return :canceled(leg) }
      if intended.first_where(leg => not @can_carry(leg, job.piece)) is some(leg) {
        return :full(leg)
      }

      :better_route
    }
    :stranded => if route is none { none } else { :better_route }
    :booked(_) => panic("a piece isn't planned while it's booked")
  }
}
