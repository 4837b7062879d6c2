// The room that one node has set aside on its own outgoing contacts.
import ./timetable { Contact, NodeId, Piece, PieceId }

// The pieces that are booked on one contact.
type Manifest { pieces: Map<PieceId, Piece> = Map(), bytes: Int = 0 }
  claim @bytes == @pieces.values().sum(piece => piece.size)

pub type Bookings { pub readonly owner: NodeId, manifests: Map<Contact, Manifest> }
  // No contact is booked for more than it can carry, and none belongs to another node.
  claim every contact, manifest in @manifests {
    manifest.bytes <= contact.capacity and contact.from == @owner
  }

pub fn Bookings.new(owner: NodeId) -> Bookings { Bookings { owner, manifests: Map() } }

pub spec fn Bookings.booked_bytes(self, contact: Contact) -> Int {
  if @manifests.get(contact) is some(manifest) {
    manifest.pieces.values().sum(piece => piece.size)
  } else {
    0
  }
}

pub spec fn Bookings.only_differs_on(self, contact: Contact, earlier: Bookings) -> Bool {
  every other: Contact {
    other == contact or @booked_bytes(other) == earlier.booked_bytes(other)
  }
}

// The room that's left, as far as the owner knows. It can't see what other nodes have booked.
pub fn Bookings.room_on(self, contact: Contact) -> Int {
  claim result == contact.capacity - @booked_bytes(contact) and result >= 0

  if contact.from != @owner { return contact.capacity }
  contact.capacity - (@manifests.get(contact)?.bytes else 0)
}

pub fn Bookings.book(edit self, contact: Contact, piece: Piece) {
  proved require contact.from == @owner and piece.size <= @room_on(contact)
  claim @booked_bytes(contact) == (old self).booked_bytes(contact) + piece.size
  claim @only_differs_on(contact, old self)

  edit manifest = @manifests.get_or_insert(contact, Manifest {})
  if manifest.pieces.has(piece.id) { panic("a piece is booked only once") }
  manifest.pieces[piece.id] = piece
  manifest.bytes += piece.size
}

pub fn Bookings.release(edit self, contact: Contact, id: PieceId) {
  claim @booked_bytes(contact) <= (old self).booked_bytes(contact)
  claim @only_differs_on(contact, old self)

  edit manifest = @manifests.get(contact) else panic("only a booked contact is released")
  piece = manifest.pieces.swap_remove(id) else panic("only a booked piece is released")
  manifest.bytes -= piece.size
}

// Removes and returns the pieces that are booked on a contact, as it departs.
pub fn Bookings.close(edit self, contact: Contact) -> List<Piece> {
  claim result.sum(piece => piece.size) <= contact.capacity

  manifest = @manifests.swap_remove(contact) else return []
  manifest.pieces.values()
}
