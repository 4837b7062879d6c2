// The room that one node has set aside on its own outgoing contacts.
import ./timetable { Contact, NodeId, Piece, PieceId }
import ./units { ByteCount }

// The pieces that are booked on one contact.
type Manifest { pieces: Map<PieceId, Piece> = Map(), bytes: Int = 0 }
  claim @bytes == @pieces.values().sum(piece => piece.size)

pub type Bookings {
  pub readonly owner: NodeId,
  manifests: Map<Contact, Manifest>,
  // The capacities that the owner has learned are lower than the timetable's.
  pub readonly reduced: Map<Contact, ByteCount> = Map(),
}
  // No contact is booked for more than it can carry, and none belongs to another node.
  claim every contact, manifest in @manifests {
    manifest.bytes <= (@reduced.get(contact) else contact.capacity) and contact.from == @owner
  }

  claim every contact, capacity in @reduced {
    contact.from == @owner and capacity < contact.capacity
  }

pub fn Bookings.new(owner: NodeId) -> Bookings { Bookings { owner, manifests: Map() } }

pub spec fn Bookings.booked_bytes(self, contact: Contact) -> Int {
  if @manifests.get(contact) is some(manifest) {
    manifest.pieces.values().sum(piece => piece.size)
  } else {
    0
  }
}

pub spec fn Bookings.only_differs_on(self, contact: Contact, earlier: Bookings) -> Bool {
  every other: Contact {
    other == contact or @booked_bytes(other) == earlier.booked_bytes(other)
  }
}

// What a contact can carry, as far as the owner knows.
pub fn Bookings.capacity_of(self, contact: Contact) -> ByteCount {
  claim result == (@reduced.get(contact) else contact.capacity) and result <= contact.capacity
  claim contact.from == @owner or result == contact.capacity

  if contact.from != @owner { return contact.capacity }
  @reduced.get(contact) else contact.capacity
}

// The room that's left, as far as the owner knows. It can't see what other nodes have booked.
pub fn Bookings.room_on(self, contact: Contact) -> Int {
  claim result == @capacity_of(contact) - @booked_bytes(contact) and result >= 0

  if contact.from != @owner { return contact.capacity }
  @capacity_of(contact) - (@manifests.get(contact)?.bytes else 0)
}

pub fn Bookings.book(edit self, contact: Contact, piece: Piece) {
  proved require contact.from == @owner and piece.size <= @room_on(contact)
  claim @booked_bytes(contact) == (old self).booked_bytes(contact) + piece.size
  claim @only_differs_on(contact, old self)

  edit manifest = @manifests.get_or_insert(contact, Manifest {})
  if manifest.pieces.has(piece.id) { panic("a piece is booked only once") }
  manifest.pieces[piece.id] = piece
  manifest.bytes += piece.size
}

pub fn Bookings.release(edit self, contact: Contact, id: PieceId) {
  claim @booked_bytes(contact) <= (old self).booked_bytes(contact)
  claim @only_differs_on(contact, old self)

  edit manifest = @manifests.get(contact) else panic("only a booked contact is released")
  piece = manifest.pieces.swap_remove(id) else panic("only a booked piece is released")
  manifest.bytes -= piece.size
}

// Removes and returns the pieces that are booked on a contact, as it departs.
pub fn Bookings.close(edit self, contact: Contact) -> List<Piece> {
  claim result.sum(piece => piece.size) <= @capacity_of(contact)

  manifest = @manifests.swap_remove(contact) else return []
  manifest.pieces.values()
}

// Lowers a contact's capacity, and returns the pieces that lose their room. In order of `rank`,
// each piece that fits in what's left keeps it.
pub fn Bookings.reduce<K: Ordered>(
  edit self,
  contact: Contact,
  capacity: ByteCount,
  rank: fn(Piece) -> K,
) -> List<Piece> {
  require contact.from == @owner and capacity < contact.capacity
  claim @capacity_of(contact) == capacity and @only_differs_on(contact, old self)

  // No booking is given up for nothing.
  claim every piece in result { @booked_bytes(contact) + piece.size > capacity }
  claim if (old self).booked_bytes(contact) <= capacity {
    result.is_empty() and identical(@manifests, old @manifests)
  }

  is_overbooked = (@manifests.get(contact)?.bytes else 0) > capacity
  pieces = if is_overbooked { @close(contact) } else { [] }
  @reduced[contact] = capacity

  var left_out = List<Piece>()
  for piece in pieces.sorted_by(rank) {
    if piece.size <= @room_on(contact) { @book(contact, piece) } else { left_out.push(piece) }
  }

  left_out
}
