import ./samples { Few, canna, ferry, office, rum, whole_piece }

test "a contact can be filled exactly, and released room can be booked again" {
  contact = ferry(1, canna, rum, 10, 20, capacity: 10)
  var bookings = Bookings(canna)
  bookings.book(contact, whole_piece(1, 4))
  bookings.book(contact, whole_piece(2, 6))
  expect bookings.room_on(contact) == 0

  bookings.release(contact, PieceId(1))
  expect bookings.room_on(contact) == 4
  bookings.book(contact, whole_piece(3, 4))
  expect bookings.close(contact) == [whole_piece(2, 6), whole_piece(3, 4)]
}

test "another node's contact looks empty" {
  expect Bookings(canna).room_on(ferry(1, rum, office, 10, 20, capacity: 7)) == 7
}

// The pieces that lose their room, and the room that's then left. Pieces 1 to 3 have 5, 4 and 1
// bytes.
fn after_reducing_to(capacity: ByteCount) -> (List<Int>, Int) {
  contact = ferry(1, canna, rum, 10, 20, capacity: 11)
  var bookings = Bookings(canna)
  for item in [whole_piece(3, 1), whole_piece(2, 4), whole_piece(1, 5)] {
    bookings.book(contact, item)
  }

  left_out = bookings.reduce(contact, capacity, piece => piece.id)
  (left_out.map(piece => Int(piece.id)), bookings.room_on(contact))
}

test after_reducing_to {
  10 => ([], 0)
  9  => ([3], 0)
  7  => ([2], 1)
  4  => ([1, 3], 0)
  0  => ([1, 2, 3], 0)
}

test "bookings agree with a plain list" (steps: List<(Few, Few)>) {
  contacts = [1, 2, 3].map(id => ferry(id, canna, rum, 10, 20, capacity: id + 1))
  var bookings = Bookings(canna), model = List<(Contact, Piece)>()

  // Each step books a scan on a contact, or releases it if it's there already.
  for (which, size) in steps {
    contact = contacts[which - 1]
    item = whole_piece(size, size)
    room = contact.capacity - model.filter(((on, _)) => on == contact).sum(((_, it)) => it.size)
    expect bookings.room_on(contact) == room
    if model.find((contact, item)) is some(at) {
      bookings.release(contact, item.id)
      model.remove(at)
    } else if size <= room {
      bookings.book(contact, item)
      model.push((contact, item))
    }
  }

  for contact in contacts {
    expect bookings.close(contact).sorted_by(item => item.size)
      == model
        .filter(((on, _)) => on == contact)
        .map(((_, item)) => item)
        .sorted_by(item => item.size)
  }
}
