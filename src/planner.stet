// One node's plans: which route each of its scans will take, and when to think again.
import ./bookings { Bookings }
import ./routing { Route, earliest_route }
import ./timetable { Contact, ContactId, NodeId, Scan, ScanId, Timetable }
import ./units { Time }

// Why a node made a plan.
pub type Cause = new_scan | canceled(Contact) | full(Contact) | better_route

// A new or changed plan. With no route, the scan is stranded where it is.
pub data Decision { scan: ScanId, cause: Cause, route: Route? }

type Stage =
  | unbooked(intended: List<Contact>)  // The legs that it was last meant to take, if any.
  | booked(Route)
  | stranded

type Job { scan: Scan, stage: Stage }

pub type Planner {
  timetable: Frozen<Timetable>,
  canceled: Set<ContactId> = Set(),
  bookings: Bookings,
  jobs: Map<ScanId, Job> = Map(),
  needs_review: Bool = false,
  // Only freed room can make a better route possible, so until then a sound plan isn't searched
  // again.
  has_freed_room: Bool = false,
}

pub fn Planner.new(owner: NodeId, timetable: Frozen<Timetable>) -> Planner {
  Planner { timetable, bookings: Bookings(owner) }
}

// Takes on a scan, in place of any earlier copy. `intended` is the rest of its last holder's plan.
pub fn Planner.add(edit self, scan: Scan, intended: [Contact]) {
  @remove(scan.id)
  @jobs[scan.id] = Job { scan, stage: :unbooked(intended) }
  @needs_review = true
}

pub fn Planner.remove(edit self, id: ScanId) {
  job = @jobs.swap_remove(id) else return
  if job.stage is :booked(route) {
    @bookings.release(route.legs[0], id)
    @has_freed_room = true
    @needs_review = true
  }
}

pub fn Planner.cancel(edit self, contact: ContactId) {
  if @canceled.add(contact) { @needs_review = true }
}

// Brings every plan up to date, and returns those that are new or have changed.
pub fn Planner.review(edit self, now: Time) -> List<Decision> {
  var decisions = List<Decision>()
  if not @needs_review { return decisions }

  queue = @jobs.map((id, job) => (job.scan.deadline, id)).sorted().map(((_, id)) => id)
  for id in queue {
    if @jobs[id].stage is :booked(route) and route.legs.any(leg => @canceled.has(leg.id)) {
      @unbook(id)
      @has_freed_room = true
    }
  }

  // A scan that moves to a better route frees room in its turn.
  loop {
    may_improve = replace(edit @has_freed_room, false)
    for id in queue {
      if not may_improve and @jobs[id].stage is not :unbooked(_) { continue }
      decision = @plan(id, now) else continue
      if decision.cause is :better_route { @has_freed_room = true }
      decisions.push(decision)
    }

    if not @has_freed_room { break }
  }

  @needs_review = false
  decisions
}

fn Planner.unbook(edit self, id: ScanId) {
  edit job = @jobs[id]
  :booked(route) = job.stage else return
  @bookings.release(route.legs[0], id)
  job.stage = :unbooked(route.legs)
}

// Chooses a scan's route and books its first leg. Returns none if the plan is as it was.
fn Planner.plan(edit self, id: ScanId, now: Time) -> Decision? {
  @unbook(id)
  job = @jobs[id]
  route = @choose_route(job.scan, now, if job.stage is :unbooked(legs) { legs } else { [] })
  cause = @cause_of_change(job, route)
  if route is some(chosen) {
    @bookings.book(chosen.legs[0], job.scan)
    @jobs[id].stage = :booked(chosen)
  } else {
    @jobs[id].stage = :stranded
  }

  Decision { scan: id, cause: try cause, route }
}

fn Planner.can_carry(self, contact: Contact, scan: Scan) -> Bool {
  not @canceled.has(contact.id) and scan.size <= @bookings.room_on(contact)
}

// The earliest route to the office. A tie goes to the intended legs, so that plans don't change for
// nothing.
fn Planner.choose_route(self, scan: Scan, now: Time, intended: [Contact]) -> Route? {
  here = @bookings.owner
  office = @timetable.office
  earliest = try earliest_route(@timetable.value, here, now, office, leg => @can_carry(leg, scan))
  if Route.along(here, now, intended) is some(route)
      and route.destination() == office
      and route.arrives() <= earliest.arrives()
      and route.legs.all(leg => @can_carry(leg, scan)) {
    return route
  }

  earliest
}

fn Planner.cause_of_change(self, job: Job, route: Route?) -> Cause? {
  match job.stage {
    :unbooked(intended) => {
      if intended.is_empty() { return :new_scan }
      if route is some(chosen) and chosen.legs == intended { return none }
      if intended.first_where(leg => @canceled.has(leg.id)) is some(leg) { return :canceled(leg) }
      if intended.first_where(leg => not @can_carry(leg, job.scan)) is some(leg) {
        return :full(leg)
      }

      :better_route
    }
    :stranded => if route is none { none } else { :better_route }
    :booked(_) => panic("a scan is unbooked before it's planned again")
  }
}
