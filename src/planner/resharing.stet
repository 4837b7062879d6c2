// When a scan can't be on time in the room that's left, its node tries sharing out all its room
// afresh. It does that on a copy of its plans, so a try that doesn't help changes none of them.
part of planner

// It's an ordinary copy, and isn't waiting for a confirmation.
spec fn Job.is_to_send(self) -> Bool { not @is_spare() and @stage is not :waiting(_) }

spec fn Planner.is_late(self, scan: ScanId) -> Bool {
  any _, job in @jobs { job.piece.scan.id == scan and job.is_late() }
}

fn Planner.late_scans(self) -> Set<ScanId> {
  claim every scan: ScanId { result.has(scan) == @is_late(scan) }

  var late = Set<ScanId>()
  for _, job in @jobs {
    if job.is_late() { late.add(job.piece.scan.id) }
  }

  late
}

// `queue` has the ordinary pieces in the usual order, and no spare is booked. Returns the plans
// that have changed.
fn Planner.reshare(edit self, queue: [PieceId], now: Time) -> List<Decision> {
  claim every decision in result { starts_from(decision, @bookings.owner, now) }
  claim @owner() == (old self).owner() and identical(@canceled, old @canceled)
  claim identical(@reduced(), (old self).reduced())

  // Each piece of a scan that was on time still has a route, and that meets the deadline.
  claim every id, job in old @jobs {
    if job.is_to_send() and not (old self).is_late(job.piece.scan.id) {
      @route_of(id) is some(route) and route.arrives() <= job.piece.scan.deadline
    }
  }

  // No plan changes unless a late scan is saved.
  claim @still_sends(old self)
  claim (result.is_empty() and identical(self, Planner { ..old self, hopeless: @hopeless }))
    or any scan: ScanId { (old self).is_late(scan) and not @is_late(scan) }

  late = @late_scans()
  if late.is_empty() { return [] }
  scans = queue.chunks_by(id => @jobs[id].piece.scan.id)
  last_hope = @last_hope(scans, now) else return []

  var trial = copy self
  for at, id in queue {
    invariant trial.still_sends(self) and every done in queue[..at] { trial.is_fresh(done, now) }
    invariant identical(trial.reduced(), @reduced())

    trial.unbook(id)
  }

  if not trial.share_afresh(scans, late, last_hope, now) { return [] }
  still_late = trial.late_scans()
  if not late.has_all(still_late) or still_late.has_all(late) { return [] }

  var decisions = List<Decision>()
  for id in queue {
    job = trial.jobs[id]
    if job.booked_route()?.legs != @jobs[id].booked_route()?.legs {
      decisions.push(Decision {
        piece: job.piece,
        cause: :reshared,
        route: job.booked_route(),
        is_spare: false,
      })
    }
  }

  self = trial
  decisions
}

// The position of the last of these scans that's late, and that more room might save.
fn Planner.last_hope(edit self, scans: [[PieceId]], now: Time) -> Int? {
  for at, pieces in reverse scans {
    piece = @jobs[pieces.first_where(id => @jobs[id].is_late()) else continue].piece
    if @is_hopeless(piece, now) { continue }
    if @on_time_route(piece.scan, piece.size, now) is not none { return at }
    @hopeless.add(piece)
  }

  none
}

fn Planner.is_hopeless(self, piece: Piece, now: Time) -> Bool {
  piece.scan.deadline <= now or @hopeless.has(piece)
}

// How a scan fared when its turn came. One that's shut out has a piece that can't be on time in the
// room that's left. One that's crowded may still be on time when it chooses again, since its pieces
// may then take routes that aren't in each other's way.
type Turn = on_time | crowded | shut_out

// Plans each scan's unbooked pieces. A crowded node tries this at nearly every review, so it stops
// and returns false once it's sure to save none of the `late` scans, or to add to them.
fn Planner.share_afresh(
  edit self,
  scans: [[PieceId]],
  late: Set<ScanId>,
  last_hope: Int,
  now: Time,
) -> Bool {
  claim @is_replanned(old self, now)

  var put_off = List<PieceId>(), may_save = false
  for at, pieces in scans {
    was_late = late.has(@jobs[pieces[0]].piece.scan.id)
    turn = @take_turn(pieces, now)
    if turn is not :on_time { put_off.extend(pieces) }
    if turn is :shut_out and not was_late { return false }
    if turn is not :shut_out and was_late { may_save = true }
    if at == last_hope and not may_save { return false }
  }

  for id in put_off {
    _ = @plan(id, now)
    if @jobs[id].is_late() and not late.has(@jobs[id].piece.scan.id) { return false }
  }

  true
}

// Plans one scan's unbooked pieces. If one isn't on time, it leaves them all as they were, so that
// a tie still goes to their old routes.
fn Planner.take_turn(edit self, pieces: [PieceId], now: Time) -> Turn {
  claim @is_replanned(old self, now)

  if pieces.any(id => @is_hopeless(@jobs[id].piece, now)) { return :shut_out }

  var tried = List<(PieceId, List<Contact>)>()
  for id in pieces {
    invariant @is_replanned(old self, now)

    tried.push((id, @jobs[id].intended()))
    _ = @plan(id, now)
    if not @jobs[id].is_late() { continue }
    for (planned, old_legs) in tried {
      @unbook(planned)
      @jobs[planned].set_plan(:needed(Need { intended: old_legs }))
    }

    return if tried.size == 1 { :shut_out } else { :crowded }
  }

  :on_time
}
