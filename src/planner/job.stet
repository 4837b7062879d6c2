// The state of one copy that a node has to get to the office. copies.stet has what another
// copy does to that state, and waiting.stet has what a handover does.
part of planner

// A copy's state has three parts, and any mix of them can occur: its role, its stage, and whether
// a first copy is still to be confirmed.
type Job {
  piece: Piece,
  role: Role,
  stage: Stage,
  // If this copy took over another's handover that's still unconfirmed, these are that copy's hops,
  // by which its confirmation is known.
  first_copy_hops: Int? = none,
  hops: Int,
  visited: List<NodeId>,  // Where this copy has already been.
  sends: Int = 0,  // How often it has left. The count restarts when it leaves as ordinary.
  cut_short_at: Time? = none,  // When a reduction ended its wait, if it hasn't left since.
}

// What a copy is while the node has no handover of it to go by. It has the role of a spare if it
// was handed over as one, or if it's a second copy and the first has been confirmed.
type Role = ordinary | spare

type Stage =
  // If its sender has stopped waiting early, it keeps the handover until that's overdue.
  | to_send(Plan, unconfirmed: Handover?)
  | waiting(Wait)

type Plan = needed(Need) | booked(Route) | stranded

// What the next review goes by, when it plans a copy.
type Need {
  // The legs that this node or the last holder meant it to take. It keeps to them if they're open.
  intended: List<Contact> = [],
  // A second choice, which it keeps to only if that's on time as well as open.
  standby: List<Contact> = [],
  end_of_wait: Cause? = none,
}

// `hops` are those of the copy that left. `due` is when its confirmation could be back, or none if
// it never can.
type Handover { contact: Contact, hops: Int, due: Time? }

type Wait {
  handover: Handover,
  choice: WaitChoice = :undecided,
  last_holders_plan: List<Contact> = [],  // That of a second copy which came during the wait.
}

type WaitChoice =
  // The sender decides whether to go on waiting as soon as its contact is due to have arrived.
  | undecided
  // It waits until the confirmation is due. Any `fallback` would still be on time then.
  | until(Time, fallback: List<Contact>)

fn Job.new(piece: Piece, intended: [Contact], role: Role, itinerary: [Contact]) -> Job {
  Job {
    piece,
    role,
    stage: :to_send(:needed(Need { intended }), none),
    hops: itinerary.size,
    visited: Set.of(itinerary.map(leg => leg.from)).keys(),
  }
}

// The latest handover, until its confirmation is overdue.
fn Job.handover(self) -> edit Handover? {
  match edit @stage {
    :to_send(_, some(handover)) => handover
    :to_send(_, none) => none
    :waiting(wait) => wait.handover
  }
}

fn Job.is_waiting(self) -> Bool { @stage is :waiting(_) }

// A spare copy has probably got through already, so it only gets room that other pieces leave.
// Whatever its role, a copy is one while its handover may yet be confirmed, or never can be.
fn Job.is_spare(self) -> Bool { @role is :spare or @stage is not :to_send(_, none) }

// It's ordinary, or will be if its confirmation is overdue.
fn Job.may_be_ordinary(self) -> Bool {
  @role is :ordinary and not (@handover() is some(handover) and handover.due is none)
}

fn Job.needs_plan(self) -> Bool { @stage is :to_send(:needed(_), _) }

fn Job.intended(self) -> [Contact] {
  if @stage is :to_send(:needed(need), _) { need.intended } else { [] }
}

fn Job.standby(self) -> [Contact] {
  if @stage is :to_send(:needed(need), _) { need.standby } else { [] }
}

fn Job.booked_route(self) -> read Route? {
  if @stage is :to_send(:booked(route), _) { route } else { none }
}

fn Job.is_on_time_by(self, route: Route?) -> Bool {
  route is some(known) and known.arrives() <= @piece.scan.deadline
}

// It's to be sent as an ordinary copy, and has no route that's on time.
fn Job.is_late(self) -> Bool {
  not @is_spare()
    and not (@booked_route() is some(route) and route.arrives() <= @piece.scan.deadline)
}

fn Job.goes_back_by(self, legs: [Contact]) -> Bool { legs.any(leg => @visited.has(leg.to)) }

fn Job.has_canceled_leg(self, canceled: Set<ContactId>) -> Bool {
  @booked_route() is some(route) and route.legs.any(leg => canceled.has(leg.id))
}

// Spares take turns for room. Those whose waits a reduction has ended come after the rest, so that
// it costs no other spare its route.
fn Job.turn(self) -> (Bool, Time, Int, (Time, PieceId)) {
  (@cut_short_at is not none, @cut_short_at else 0, @sends, @piece.usual_order())
}

// When the clock alone may next change this piece's plan.
fn Job.wakes_at(self) -> Time? {
  match @stage {
    :to_send(_, unconfirmed) => unconfirmed?.due
    :waiting(wait) => match wait.choice {
      :undecided => wait.handover.contact.arrives
      :until(due, _) => due
    }
  }
}

fn Job.set_plan(edit self, take next: Plan) {
  match edit @stage {
    :to_send(plan, _) => plan = next
    :waiting(_) => panic("a piece isn't planned while it's waiting")
  }
}
