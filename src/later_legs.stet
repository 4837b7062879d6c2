// How much of each scan one node is counting on the later legs of its routes to carry. It can't
// book those legs, but it can keep from sending them more of one scan than they hold.
import ./timetable { Contact, Piece, ScanId }

// The pieces of one scan that count against one leg. Those that were sent that way always will.
type Load { pieces: Set<Piece> = Set(), sent: Set<Piece> = Set(), bytes: Int = 0 }
  claim @bytes == @pieces.keys().sum(piece => piece.size)

pub type LaterLegs { loads: Map<(Contact, ScanId), Load> = Map() }
  // No leg has more of one scan counted against it than it can carry.
  claim every (leg, _), load in @loads { load.bytes <= leg.capacity }

pub fn LaterLegs.new() -> LaterLegs { LaterLegs {} }

pub fn LaterLegs.room_on(self, leg: Contact, scan: ScanId) -> Int {
  leg.capacity - (@loads.get((leg, scan))?.bytes else 0)
}

pub fn LaterLegs.counts(self, leg: Contact, piece: Piece) -> Bool {
  @loads.get((leg, piece.scan.id)) is some(load) and load.pieces.has(piece)
}

// A whole scan has no other pieces to share a leg with, so it's never counted.
pub fn LaterLegs.has_room(self, leg: Contact, piece: Piece) -> Bool {
  piece.is_whole() or piece.size <= @room_on(leg, piece.scan.id) or @counts(leg, piece)
}

pub spec fn LaterLegs.has_all_room_of(self, earlier: LaterLegs) -> Bool {
  every leg: Contact, piece: Piece { @has_room(leg, piece) or not earlier.has_room(leg, piece) }
}

pub fn LaterLegs.add_plan(edit self, legs: [Contact], piece: Piece) {
  proved require every leg in legs { @has_room(leg, piece) }
  claim piece.is_whole() or every leg in legs { @counts(leg, piece) }

  if piece.is_whole() { return }
  for at, leg in legs {
    invariant every each in legs { @has_room(each, piece) }
    invariant every done in legs[..at] { @counts(done, piece) }

    edit load = @loads.get_or_insert((leg, piece.scan.id), Load {})
    if load.pieces.add(piece) { load.bytes += piece.size }
  }
}

pub fn LaterLegs.drop_plan(edit self, legs: [Contact], piece: Piece) {
  claim @has_all_room_of(old self)

  if piece.is_whole() { return }
  for leg in legs {
    invariant @has_all_room_of(old self)

    edit load = @loads[(leg, piece.scan.id)]
    if not load.sent.has(piece) and load.pieces.swap_remove(piece) { load.bytes -= piece.size }
  }
}

// The piece has left on this plan as an ordinary copy.
pub fn LaterLegs.mark_sent(edit self, legs: [Contact], piece: Piece) {
  if piece.is_whole() { return }
  for leg in legs { _ = @loads[(leg, piece.scan.id)].sent.add(piece) }
}
