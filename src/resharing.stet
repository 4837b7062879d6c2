// When a scan can't be on time in the room that's left, its node tries sharing out all its room
// afresh. It does that on a copy of its plans, so a try that doesn't help leaves no trace.
part of planner

// It's an ordinary copy that's here to be sent, and it has no plan that's on time.
fn Job.is_late(self) -> Bool {
  if @is_spare() or @stage is :waiting(_, _) { return false }
  not (@stage is :booked(route) and route.arrives() <= @piece.scan.deadline)
}

fn Job.booked_route(self) -> read Route? {
  if @stage is :booked(route) { route } else { none }
}

spec fn Planner.is_late(self, scan: ScanId) -> Bool {
  any _, job in @jobs { job.piece.scan.id == scan and job.is_late() }
}

fn Planner.late_scans(self) -> Set<ScanId> {
  claim every scan: ScanId { result.has(scan) == @is_late(scan) }

  var late = Set<ScanId>()
  for _, job in @jobs {
    if job.is_late() { late.add(job.piece.scan.id) }
  }

  late
}

// `queue` has the ordinary pieces in the usual order, and no spare is booked. Returns the plans
// that have changed.
fn Planner.reshare(edit self, queue: [PieceId], now: Time) -> List<Decision> {
  claim every decision in result { starts_from(decision, @bookings.owner, now) }

  // No scan that was on time is made late, and nothing changes unless another is saved.
  claim every scan: ScanId {
    if @is_late(scan) { (old self).is_late(scan) }
  }

  claim (result.is_empty() and identical(self, old self))
    or any scan: ScanId { (old self).is_late(scan) and not @is_late(scan) }

  late = @late_scans()
  if late.is_empty() { return [] }

  var trial = copy self
  trial.share_afresh(queue, now)
  still_late = trial.late_scans()
  if not late.has_all(still_late) or still_late.has_all(late) { return [] }

  var decisions = List<Decision>()
  for id in queue {
    job = trial.jobs[id]
    if job.booked_route()?.legs != @jobs[id].booked_route()?.legs {
      decisions.push(Decision {
        piece: job.piece,
        cause: :reshared,
        route: job.booked_route(),
        is_spare: false,
      })
    }
  }

  self = trial
  decisions
}

fn Planner.share_afresh(edit self, queue: [PieceId], now: Time) {
  for id in queue { @unbook(id) }
  var put_off = List<PieceId>()
  for pieces in queue.chunks_by(id => @jobs[id].piece.scan.id) {
    if not @plan_on_time(pieces, now) { put_off.extend(pieces) }
  }

  for id in put_off { _ = @plan(id, now) }
}

// Plans one scan's unbooked pieces. If they aren't all on time, it leaves them as they were, so
// that a tie still goes to their old routes, and returns false.
fn Planner.plan_on_time(edit self, pieces: [PieceId], now: Time) -> Bool {
  stages = pieces.map(id => copy @jobs[id].stage)
  for id in pieces { _ = @plan(id, now) }
  if not pieces.any(id => @jobs[id].is_late()) { return true }

  for at, id in pieces {
    @unbook(id)
    @jobs[id].stage = stages[at]
  }

  false
}
