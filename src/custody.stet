// The copies that one node is responsible for, and when it may let one go.
//
// After a change of plan, a piece can come back to a node that has had it before, and two copies
// can cross. If each of two nodes took the other's word that it had the piece, both could drop it.
// So copies are ranked by their hops, and a node gives up its copy only for one that has gone one
// hop further. The copy that has gone furthest is then never dropped.
import ./timetable { Contact, NodeId, Piece, PieceId }

// A piece, with the contacts that have brought this copy of it from where it was made.
pub data PieceCopy { piece: Piece, itinerary: List<Contact> }

pub fn PieceCopy.hops(self) -> Int { @itinerary.size }

// Says that `holder` has stored the copy that `sender` had after `hops` hops. The only way to get
// one is to store that copy, by `Custody.accept`.
pub type Confirmation {
  pub readonly piece: PieceId,
  pub readonly hops: Int,
  pub readonly sender: NodeId,
  pub readonly holder: NodeId,
}

pub type Custody {
  pub readonly owner: NodeId,
  pub readonly copies: Map<PieceId, PieceCopy>,
  // The hops of the furthest copy of each piece that was ever stored here.
  pub readonly furthest: Map<PieceId, Int>,
}
  claim every id, held in @copies { held.piece.id == id and @furthest.get(id) == held.hops() }

// This node holds a copy of the piece that has gone at least this far.
pub spec fn Custody.holds(self, id: PieceId, hops: Int) -> Bool {
  @copies.get(id) is some(held) and held.hops() >= hops
}

// This node has stored a copy of the piece that had gone further than this, though it may since
// have passed it on.
pub spec fn Custody.has_stored_beyond(self, id: PieceId, hops: Int) -> Bool {
  @furthest.get(id) is some(most) and most > hops
}

pub spec fn Custody.keeps_all_of(self, earlier: Custody) -> Bool {
  every id, held in earlier.copies { @holds(id, held.hops()) }
}

// Whatever this node has come to count as stored since `earlier`, it now holds.
pub spec fn Custody.holds_all_stored_since(self, earlier: Custody) -> Bool {
  every id, most in @furthest { earlier.furthest.get(id) == most or @holds(id, most) }
}

// The confirmation is for this very copy, as this node sent it.
pub spec fn Confirmation.is_for(self, owner: NodeId, held: PieceCopy) -> Bool {
  @sender == owner and @piece == held.piece.id and @hops == held.hops()
}

pub fn Custody.new(owner: NodeId) -> Custody { Custody { owner, copies: Map(), furthest: Map() } }

// Stores a piece that was made at this node.
pub fn Custody.add(edit self, piece: Piece) {
  require not @furthest.has(piece.id)
  claim @holds(piece.id, 0) and @keeps_all_of(old self)

  @copies[piece.id] = PieceCopy { piece, itinerary: [] }
  @furthest[piece.id] = 0
}

pub data Acceptance { confirmation: Confirmation, is_new: Bool }

// Stores a copy that came by `contact`, unless one that had gone as far was stored before. It's
// confirmed either way, since the sender may have missed the first confirmation.
pub fn Custody.accept(edit self, sent: PieceCopy, contact: Contact) -> Acceptance {
  require contact.to == @owner
  claim result.confirmation.is_for(contact.from, sent) and result.confirmation.holder == @owner
  claim @has_stored_beyond(sent.piece.id, sent.hops())
  claim (old self).has_stored_beyond(sent.piece.id, sent.hops())
    or @holds(sent.piece.id, sent.hops() + 1)
  claim @keeps_all_of(old self) and @holds_all_stored_since(old self)

  id = sent.piece.id
  is_new = not (@furthest.get(id) is some(hops) and hops > sent.hops())
  if is_new {
    @copies[id] = PieceCopy { piece: sent.piece, itinerary: sent.itinerary + [contact] }
    @furthest[id] = sent.hops() + 1
  }

  confirmation = Confirmation { piece: id, hops: sent.hops(), sender: contact.from, holder: @owner }
  Acceptance { confirmation, is_new }
}

// Drops the copy that a confirmation is about, and returns false if this node doesn't hold it.
pub fn Custody.release(edit self, confirmation: Confirmation) -> Bool {
  claim every id, held in old @copies {
    @copies.get(id) == if confirmation.is_for(@owner, held) { none } else { held }
  }

  if confirmation.sender != @owner { return false }
  held = @copies.get(confirmation.piece) else return false
  if held.hops() != confirmation.hops { return false }
  _ = @copies.swap_remove(confirmation.piece)
  true
}
