// The state of one copy that a node has to get to the office.
part of planner

type Stage =
  | unbooked(intended: List<Contact>)  // The legs that it was last meant to take, if any.
  | booked(Route)
  | stranded
  // At `until`, the sender asks whether to go on waiting. `fallback` would still be on time then.
  | waiting(until: Time, fallback: List<Contact>)
  | done_waiting(Cause, intended: List<Contact>)

// `hops` are those of the copy that left. `due` is when its confirmation could be back, or none if
// it never can.
type Handover { contact: Contact, hops: Int, due: Time? }

type Job {
  piece: Piece,
  stage: Stage,
  came_as_spare: Bool,
  handover: Handover? = none,  // The latest one, until its confirmation is overdue.
  sends: Int = 0,              // How often it has left since it was last planned as ordinary.
  cut_short_at: Time? = none,  // When a reduction ended its wait, if it hasn't left since.
  visited: List<NodeId>,       // Where this copy has already been.
  hops: Int,
  replaced_hops: Int? = none,  // Those of an unconfirmed copy whose place this one has taken.
  // A plan that the copy may still have to keep to, though its stage doesn't show it: its last
  // holder's, if it came during a wait, or this node's own, for a spare that it has replaced.
  other_plan: List<Contact> = [],
}

// A spare copy has probably got through already, so it only gets room that other pieces leave.
// Besides one that came as a spare, it's any copy that's planned before its handover is overdue.
fn Job.is_spare(self) -> Bool { @came_as_spare or @handover is not none }

// It's ordinary, or will be if its confirmation is overdue.
fn Job.may_be_ordinary(self) -> Bool {
  not @came_as_spare and not (@handover is some(handover) and handover.due is none)
}

// Spares take turns for room. Those whose waits a reduction has ended come after the rest, so that
// it costs no other spare its route.
fn Job.turn(self) -> (Bool, Time, Int, (Time, PieceId)) {
  (@cut_short_at is not none, @cut_short_at else 0, @sends, @piece.usual_order())
}

fn Job.intended(self) -> List<Contact> {
  if @stage is :unbooked(legs) | :done_waiting(_, legs) { legs } else { [] }
}

fn Job.goes_back_by(self, legs: [Contact]) -> Bool { legs.any(leg => @visited.has(leg.to)) }

fn Job.is_on_time_by(self, route: Route?) -> Bool {
  route is some(known) and known.arrives() <= @piece.scan.deadline
}

fn Job.has_canceled_leg(self, canceled: Set<ContactId>) -> Bool {
  @booked_route() is some(route) and route.legs.any(leg => canceled.has(leg.id))
}

// When the clock alone may next change this piece's plan.
fn Job.wakes_at(self) -> Time? {
  if @stage is :waiting(until, _) { until } else { @handover?.due }
}

// It's an ordinary copy, and isn't waiting for a confirmation.
fn Job.is_to_send(self) -> Bool { not @is_spare() and @stage is not :waiting(_, _) }

fn Job.is_late(self) -> Bool {
  @is_to_send() and not (@booked_route() is some(route) and route.arrives() <= @piece.scan.deadline)
}

fn Job.booked_route(self) -> read Route? {
  if @stage is :booked(route) { route } else { none }
}
