// The scheduled contacts between nodes, and the scans that travel over them.
import ./units { ByteCount, Time }

pub type NodeId = distinct Int
pub type ContactId = distinct Int
pub type ScanId = distinct Int

// Pieces are numbered through a whole scenario, in the order of their scans.
pub type PieceId = distinct Int

pub type Medium = ferry | radio

// One chance to hand scans over, in one direction. A radio window "departs" when it opens, and
// "arrives" when it closes.
pub data Contact {
  id: ContactId,
  medium: Medium,
  from: NodeId,
  to: NodeId,
  departs: Time,
  arrives: Time,
  capacity: ByteCount,
} where departs < arrives and from != to

pub data Scan { id: ScanId, size: ByteCount, deadline: Time }

// What nodes plan, send and store. A scan that travels whole is a single piece.
pub data Piece { id: PieceId, size: ByteCount, scan: Scan }

pub fn Piece.is_whole(self) -> Bool { @size == @scan.size }

// Pieces that need room at the same time get it in this order: by earliest deadline, then in the
// order of the scenario's scans, and then by piece.
pub fn Piece.usual_order(self) -> (Time, PieceId) { (@scan.deadline, @id) }

// Cuts a scan into pieces of `size`, with ids from `first` on. The last has what remains.
pub fn Scan.cut(self, size: ByteCount, first: PieceId) -> List<Piece> {
  require @size > 0 and size > 0
  claim result.size > 0 and result.sum(piece => piece.size) == @size
  claim every at, piece in result {
    piece.scan == self
      and Int(piece.id) == Int(first) + at
      and if at + 1 < result.size { piece.size == size } else { 0 < piece.size <= size }
  }

  var pieces = List<Piece>(), left = @size
  while left > 0 {
    invariant every at, piece in pieces {
      piece.size == size or (at + 1 == pieces.size and left == 0)
    }

    piece = Piece { id: PieceId(Int(first) + pieces.size), size: min(size, left), scan: self }
    pieces.push(piece)
    left -= piece.size
  }

  pieces
}

pub type Timetable { pub readonly office: NodeId, pub readonly contacts: List<Contact> }
  claim in_departure_order(@contacts)

pub spec fn in_departure_order(contacts: [Contact]) -> Bool {
  every j in 0..contacts.size {
    every i in 0..j { contacts[i].departs <= contacts[j].departs }
  }
}

pub fn Timetable.new(office: NodeId, contacts: [Contact]) -> Timetable {
  claim result.office == office and is_permutation(result.contacts, contacts)

  Timetable { office, contacts: contacts.sorted_by(contact => contact.departs) }
}

// The position of the first contact that departs at `time` or later.
pub fn Timetable.first_from(self, time: Time) -> Int {
  claim 0 <= result <= @contacts.size
  claim every i in 0..@contacts.size { (i < result) == (@contacts[i].departs < time) }

  @contacts.partition_point(contact => contact.departs < time)
}
