import ./samples { Few, Place, canna, eigg, ferry, rum, whole_piece }

const sheet = PieceId(1)

fn with_sheet(owner: NodeId) -> Custody {
  var custody = Custody(owner)
  custody.add(whole_piece(1, 5))
  custody
}

fn hand_over(sender: Custody, edit receiver: Custody) -> Acceptance {
  receiver.accept(sender.copies[sheet], ferry(0, sender.owner, receiver.owner, 1, 2))
}

test "a copy is kept until it's confirmed, and a repeat is confirmed again" {
  var first = with_sheet(canna), second = Custody(rum)
  expect hand_over(first, edit second).is_new
  expect first.copies.has(sheet) and second.copies[sheet].hops() == 1

  again = hand_over(first, edit second)
  expect not again.is_new
  expect first.release(again.confirmation) and first.copies.is_empty()
  expect not first.release(again.confirmation)
}

test "a confirmation for another sender releases nothing" {
  var first = with_sheet(canna), second = Custody(rum), bystander = with_sheet(eigg)
  expect not bystander.release(hand_over(first, edit second).confirmation)
}

test "an old confirmation doesn't release a scan that has come back" {
  var first = with_sheet(canna), second = Custody(rum)
  outward = hand_over(first, edit second)
  back = hand_over(second, edit first)
  expect back.is_new and second.release(back.confirmation)
  expect not first.release(outward.confirmation)
  expect first.copies[sheet].hops() == 2
}

type Step = send(from: Place, offset: Few) | arrive(which: u8) | confirm(which: u8)

// Whatever was sent stays on its way, so it can arrive late, twice or never.
test "some node holds the scan, in whatever order copies and confirmations arrive" (
  steps: List<Step>,
) {
  var nodes = List.filled_by(4, at => Custody(NodeId(at)))
  var sent = List<(PieceCopy, Contact)>(), confirmations = List<Confirmation>()
  nodes[0].add(whole_piece(1, 5))
  for step in steps {
    match step {
      :send(from, offset) => if nodes[from].copies.get(sheet) is some(held) {
        sent.push((held, ferry(0, NodeId(from), NodeId((from + offset) % 4), 1, 2)))
      }
      :arrive(which) => if not sent.is_empty() {
        (held, contact) = sent[which % sent.size]
        confirmations.push(nodes[Int(contact.to)].accept(held, contact).confirmation)
      }
      :confirm(which) => if not confirmations.is_empty() {
        for edit node in nodes { _ = node.release(confirmations[which % confirmations.size]) }
      }
    }

    expect nodes.any(node => node.copies.has(sheet))
  }
}
