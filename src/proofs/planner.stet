// What planning some pieces again leaves as it was.
part of planner

// Any plan that the piece has starts here and now.
spec fn Planner.is_fresh(self, id: PieceId, now: Time) -> Bool {
  if @route_of(id) is some(route) { route.origin == @owner() and route.ready == now } else { true }
}

// Each piece that was to be sent as an ordinary copy still is.
spec fn Planner.still_sends(self, earlier: Planner) -> Bool {
  every id, job in earlier.jobs {
    if job.is_to_send() {
      @jobs.get(id) is some(kept) and kept.is_to_send() and kept.piece == job.piece
    }
  }
}

spec fn Planner.is_replanned(self, earlier: Planner, now: Time) -> Bool {
  @still_sends(earlier)
    and identical(@reduced(), earlier.reduced())
    and every id: PieceId { @is_fresh(id, now) or not earlier.is_fresh(id, now) }
}
