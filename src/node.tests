import ./samples { canna, eigg, ferry, office, rum, whole_piece }

const sheet = PieceId(1)
const outward = ferry(1, canna, rum, 10, 20)
const onward = ferry(2, rum, office, 30, 40)
const back = ferry(3, rum, canna, 50, 60)
const direct = ferry(4, canna, office, 70, 80)

// The office, Canna and Rum, with a scan that's about to leave Canna.
fn three_nodes() -> List<Node> {
  timetable = Frozen.of(Timetable(office, [outward, onward, back, direct]))
  var nodes = [office, canna, rum].map(id => Node(id, timetable))
  nodes[Int(canna)].add_piece(whole_piece(1, 5))
  nodes
}

fn sail(edit nodes: List<Node>, contact: Contact) {
  nodes[Int(contact.from)].review(contact.departs)
  cargo = nodes[Int(contact.from)].depart(contact)
  _ = nodes[Int(contact.to)].receive(contact, cargo)
}

fn holders(nodes: [Node]) -> List<NodeId> {
  nodes.filter_map(node => if node.custody.copies.has(sheet) { node.custody.owner } else { none })
}

fn deliveries(edit nodes: List<Node>) -> List<List<Contact>> {
  nodes[Int(office)].take_log()
    .filter_map(event => if event is :delivered(held) { held.itinerary } else { none })
}

test "a scan is relayed, and each holder keeps its copy while it has no confirmation" {
  var nodes = three_nodes()
  sail(edit nodes, outward)
  sail(edit nodes, onward)
  expect holders(nodes) == [office, canna, rum]
  expect deliveries(edit nodes) == [[outward, onward]]

  // Nothing leaves the office, so Rum can't hear from it, and sends Canna a spare copy too.
  sail(edit nodes, back)
  expect nodes[Int(canna)].take_log().any(event => event is :released(_))
  expect nodes[Int(canna)].custody.copies[sheet].itinerary == [outward, back]
}

test "a confirmation that comes back by ferry frees the sender's copy" {
  var nodes = three_nodes()
  sail(edit nodes, outward)
  nodes[Int(rum)].hear(:canceled(direct.id))  // So Rum has no reason to send a spare by Canna.
  sail(edit nodes, onward)
  sail(edit nodes, back)
  expect holders(nodes) == [office, rum]
}

test "a confirmation comes back by way of a third node, on contacts with no capacity" {
  to_eigg = ferry(5, rum, eigg, 21, 22, capacity: 0)
  from_eigg = ferry(6, eigg, canna, 23, 24, capacity: 0)
  timetable = Frozen.of(Timetable(office, [outward, onward, to_eigg, from_eigg]))
  var nodes = [office, canna, rum, eigg].map(id => Node(id, timetable))
  nodes[Int(canna)].add_piece(whole_piece(1, 5))
  sail(edit nodes, outward)
  sail(edit nodes, to_eigg)
  expect holders(nodes) == [canna, rum]
  sail(edit nodes, from_eigg)
  expect holders(nodes) == [rum]
}

test "a relay that misses its sailing sends the scan back, with the news" {
  var nodes = three_nodes()
  sail(edit nodes, outward)
  nodes[Int(rum)].hear(:canceled(onward.id))
  sail(edit nodes, back)
  expect nodes[Int(canna)].take_log().has(:heard_canceled(onward.id))
  sail(edit nodes, direct)
  expect deliveries(edit nodes) == [[outward, back, direct]]
}

test "a scan that reaches the office twice is delivered once" {
  var nodes = three_nodes()
  sail(edit nodes, outward)
  sail(edit nodes, onward)
  sail(edit nodes, direct)  // Canna has had no confirmation.
  expect nodes[Int(canna)].take_log().has(:sent(sheet, direct))
  expect deliveries(edit nodes) == [[outward, onward]]
}

test "a copy that comes too late to be stored is still confirmed in the news" {
  var nodes = three_nodes()
  sail(edit nodes, outward)

  // Rum then gets a copy that has gone no further than its own.
  from_eigg = ferry(6, eigg, rum, 21, 22)
  repeat = Parcel {
    sent: PieceCopy { piece: whole_piece(1, 5), itinerary: [] },
    onward: [onward],
    is_spare: false,
  }

  reply = nodes[Int(rum)].receive(from_eigg, Cargo { parcels: [repeat], news: [] })
  expect nodes[Int(rum)].take_log().last() == :stored_before(sheet, from_eigg)
  expect reply.map(confirmation => confirmation.sender) == [eigg]
  expect nodes[Int(rum)].depart(back).news.has(:confirmed(reply[0]))
}
