// Sharing out room: the order in which pieces choose, and who may use the room that one gives up.
part of planner

// The pieces that aren't waiting for a confirmation, in the order that they get room: first the
// ordinary ones, in the usual order, and then the spares, which take turns.
fn Planner.ready_pieces(self) -> (List<PieceId>, List<PieceId>) {
  var queue = List<PieceId>(), spares = List<PieceId>()
  for id, job in @jobs {
    if job.is_waiting() { continue }
    if job.is_spare() { spares.push(id) } else { queue.push(id) }
  }

  queue.sort_by(id => @jobs[id].piece.usual_order())
  spares.sort_by(id => @jobs[id].turn())
  (queue, spares)
}

// Plans these pieces until each has the earliest route that the others' bookings leave it.
fn Planner.settle(edit self, queue: [PieceId], now: Time) -> List<Decision> {
  claim every decision in result { starts_from(decision, @bookings.owner, now) }
  claim identical(@reduced(), (old self).reduced())

  for id in queue {
    if @jobs[id].has_canceled_leg(@canceled) {
      @unbook(id)
      @triggers.add(:booking_given_up)
    }
  }

  may_improve = @triggers.any(trigger => trigger.may_open_routes)
  var needs_plan = queue.map(id => may_improve or @jobs[id].needs_plan())
  var decisions = List<Decision>(), at = 0
  while at < queue.size {
    if not replace(edit needs_plan[at], false) {
      at += 1
      continue
    }

    piece = @jobs[queue[at]].piece
    old_route: Route? = @jobs[queue[at]].booked_route()
    decisions.push(@plan(queue[at], now) else continue)

    // The room that this piece has left is offered to the more urgent ones before going on.
    given_up = old_route else continue
    contact = given_up.legs[0]
    room = @bookings.room_on(contact)
    for other, id in queue {
      job = @jobs[id]
      if job.may_gain(contact, room - piece.size, room)
          or @may_gain_later(job, piece, given_up.legs[1..]) {
        needs_plan[other] = true
        at = min(at, other)
      }
    }
  }

  decisions
}

// Whether more room on a contact could give this piece an earlier route than it has.
fn Job.may_gain(self, contact: Contact, room_before: Int, room_now: Int) -> Bool {
  if @booked_route() is some(route) and route.arrives() <= contact.arrives { return false }
  room_before < @piece.size <= room_now
}

// Whether a job could get an earlier route, now that `moved` has given up these later legs.
fn Planner.may_gain_later(self, job: Job, moved: Piece, legs: [Contact]) -> Bool {
  job.piece.scan.id == moved.scan.id and job.piece != moved and legs.any(leg => {
    room = @later_legs.room_on(leg, moved.scan.id)
    job.may_gain(leg, room - moved.size, room)
  })
}

fn Planner.unbook(edit self, id: PieceId) {
  route = @jobs[id].booked_route() else return
  @bookings.release(route.legs[0], id)
  @drop_route(id)
}

// Gives up the rest of the route of a piece that no longer has room on its first leg.
fn Planner.drop_route(edit self, id: PieceId) {
  edit job = @jobs[id]
  route = job.booked_route() else panic("a piece on a manifest has a booked route")
  @later_legs.drop_plan(route.legs[1..], job.piece)
  job.set_plan(:needed(Need { intended: route.legs }))
}
