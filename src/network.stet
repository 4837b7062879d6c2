// Runs a scenario's nodes against the clock, and carries what they send each other. Only this
// module knows the faults: a node has to find them out from what arrives, and what doesn't.
part proofs/network

import ./custody { PieceCopy }
import ./node { Cargo, Event, News, Node }
import ./scenario { Fault, Notice, Reduction, Scenario }
import ./timetable { Contact, NodeId, Piece, PieceId, Timetable }
import ./units { Time }

pub type Happening =
  | logged(NodeId, Event)
  | piece_lost(PieceId, Contact)
  | reply_lost(PieceId, Contact)

pub data Record { time: Time, happening: Happening }

pub data Holding { node: NodeId, held: PieceCopy }

// All that happened, in order, and the copies that were left when the timetable ran out.
pub data Outcome { records: List<Record>, holdings: List<Holding> }

type Step =
  | arrive(Contact)
  | submit(NodeId, Piece)
  | post(Notice)
  | miss(Contact)
  | reduce(Reduction)
  | review
  | depart(Contact)

// Within a minute, nodes learn all that they can before they plan, and plan before anything leaves.
// A reduction comes after the other news, which may have freed enough room for it.
table phase(step: Step) -> Int {
  :arrive(_) or :submit(_, _) or :post(_) or :miss(_) => 0
  :reduce(_) => 1
  :review    => 2
  :depart(_) => 3
}

type Network {
  nodes: List<Node>,
  faults: Set<Fault>,
  under_way: Map<Contact, Cargo> = Map(),
  // How much of one node's news has got through to another. It would tell that node nothing to
  // carry those items again, and a long run would spend nearly all its time on them.
  news_passed: Map<(NodeId, NodeId), Size> = Map(),
  records: List<Record> = [],
}

pub fn run(scenario: Scenario) -> Outcome {
  // Whatever is canceled or lost, some node still has each piece at the end.
  claim every made in scenario.submissions {
    every piece in made.pieces {
      any holding in result.holdings { holding.held.piece.id == piece.id }
    }
  }

  var network = Network(scenario)
  steps = agenda(scenario)
  for at, (time, step) in steps {
    // Every confirmation is backed by a copy, so each piece that has been made is still held.
    invariant network.is_sound()
    invariant every done in 0..at {
      if steps[done].1 is :submit(_, piece) { is_held(network.nodes, piece.id, 0) }
    }

    network.perform(step, time)
  }

  holdings = network.holdings()
  Outcome { records: network.records, holdings }
}

// Some node holds a copy of the piece that has gone at least this far.
spec fn is_held(nodes: [Node], id: PieceId, hops: Int) -> Bool {
  any each in nodes { each.custody.holds(id, hops) }
}

// No piece has been lost since `earlier`, and none has lost any of the hops that it had made.
spec fn keeps_every_piece(nodes: [Node], earlier: [Node]) -> Bool {
  every id: PieceId, hops: Int { not is_held(earlier, id, hops) or is_held(nodes, id, hops) }
}

fn Network.holdings(self) -> List<Holding> {
  claim every id: PieceId {
    if is_held(@nodes, id, 0) {
      any holding in result { holding.held.piece.id == id }
    }
  }

  var holdings = List<Holding>()
  for each in @nodes {
    for _, held in each.custody.copies { holdings.push(Holding { node: each.custody.owner, held }) }
  }

  holdings
}

fn agenda(scenario: Scenario) -> List<(Time, Step)> {
  claim every made in scenario.submissions {
    every piece in made.pieces { result.has((made.ready, :submit(made.origin, piece))) }
  }

  // Each reduction is a step at its own time, and at no other.
  claim every reduction in scenario.reductions { result.has((reduction.time, :reduce(reduction))) }
  claim every (time, step) in result {
    if step is :reduce(reduction) { time == reduction.time } else { true }
  }

  var steps = List<(Time, Step)>()
  for made in scenario.submissions {
    for piece in made.pieces { steps.push((made.ready, :submit(made.origin, piece))) }
  }

  for notice in scenario.notices { steps.push((notice.time, :post(notice))) }
  for contact in scenario.contacts {
    is_canceled = scenario.faults.has(:canceled(contact.id))
    steps.push((contact.departs, if is_canceled { :miss(contact) } else { :depart(contact) }))

    // Even if it's canceled, a node may be waiting until then for a confirmation.
    steps.push((contact.arrives, :arrive(contact)))
  }

  for reduction in scenario.reductions { steps.push((reduction.time, :reduce(reduction))) }

  // These are all the minutes in which a node can have a reason to plan. One that has none does
  // nothing, so it's never moved by an event elsewhere.
  var minutes = Set.of(steps.map(((time, _)) => time))
  for contact in scenario.contacts { minutes.add(contact.departs + 1) }
  for time in minutes { steps.push((time, :review)) }

  steps.sort_by(((time, step)) => (time, phase(step)))
  steps
}

fn Network.new(scenario: Scenario) -> Network {
  claim result.is_sound()
  claim every node in result.nodes { node.reduced().is_empty() }

  timetable = Frozen.of(Timetable(scenario.office, scenario.contacts))
  Network {
    nodes: List.filled_by(scenario.names.nodes.size, at => Node(NodeId(at), timetable)),
    faults: scenario.faults,
  }
}

fn Network.perform(edit self, step: Step, now: Time) {
  proved require @is_sound()
  claim @is_sound() and keeps_every_piece(@nodes, old @nodes)
  claim if step is :submit(_, piece) { is_held(@nodes, piece.id, 0) }

  // A node's idea of a capacity changes only by a reduction of its own contact, and then it does.
  claim @nodes.size == (old @nodes).size and every at, node in @nodes {
    if step is :reduce(reduction) and Int(reduction.contact.from) == at {
      node.reduced().get(reduction.contact) == reduction.capacity
    } else {
      identical(node.reduced(), (old @nodes)[at].reduced())
    }
  }

  match step {
    :arrive(contact) => @arrive(contact)
    :submit(origin, piece) => {
      spec before = self
      @visit(origin, now, node => node.add_piece(piece))
      proof stays_sound(before, self, origin, [])
    }
    :post(notice) => @tell(notice.node, now, :canceled(notice.contact))
    :miss(contact) => @tell(contact.from, now, :canceled(contact.id))
    :reduce(Reduction { contact, capacity, .. }) => {
      @visit(contact.from, now, node => node.reduce(contact, capacity, now))
    }
    :review => for at in 0..@nodes.size { @visit(NodeId(at), now, node => node.review(now)) }
    :depart(contact) => @depart(contact)
  }
}

fn Network.depart(edit self, contact: Contact) {
  proved require @is_sound()
  claim @is_sound() and keeps_every_piece(@nodes, old @nodes)

  // Each item of the sender's news is on board, unless the far end already has it.
  claim every news in @nodes[Int(contact.from)].news {
    @under_way[contact].news.has(news) or @nodes[Int(contact.to)].news.has(news)
  }

  passed = @news_passed.get((contact.from, contact.to)) else 0
  cargo = @visit(contact.from, contact.departs, node => node.depart(contact, passed))
  @under_way[contact] = cargo
}

fn Network.arrive(edit self, contact: Contact) {
  proved require @is_sound()
  claim @is_sound() and keeps_every_piece(@nodes, old @nodes)

  now = contact.arrives
  var cargo = @under_way.swap_remove(contact) else return
  is_all_lost = @faults.has(:cargo_lost(contact.id))
  cargo.parcels.retain(parcel => {
    piece = parcel.sent.piece
    is_lost = is_all_lost
      or @faults.has(:scan_lost(contact.id, piece.scan.id))
      or @faults.has(:piece_lost(contact.id, piece.id))
    if is_lost {
      @records.push(Record { time: now, happening: :piece_lost(piece.id, contact) })
    }

    not is_lost
  })

  if is_all_lost { return }
  spec before = self
  reply = @visit(contact.to, now, node => node.receive(contact, cargo))
  proof stays_sound(before, self, contact.to, cargo.news)
  edit passed = @news_passed.get_or_insert((contact.from, contact.to), 0)
  passed = max(passed, cargo.news_count)

  // A ferry has no reply. Its confirmations go out with the receiver's news.
  if contact.medium is :ferry { return }
  for confirmation in reply {
    invariant @is_sound() and keeps_every_piece(@nodes, old @nodes)
    invariant every each in reply { is_held(@nodes, each.piece, each.hops + 1) }

    if @faults.has(:reply_lost(contact.id)) {
      @records.push(Record { time: now, happening: :reply_lost(confirmation.piece, contact) })
    } else {
      @tell(contact.from, now, :confirmed(confirmation))
    }
  }
}

fn Network.tell(edit self, id: NodeId, now: Time, news: News) {
  proved require @is_sound() and is_backed(@nodes, news)
  claim @is_sound() and keeps_every_piece(@nodes, old @nodes)

  spec before = self
  @visit(id, now, node => node.hear(news))
  proof stays_sound(before, self, id, [news])
}

// Lets one node act, and records what it logs.
fn Network.visit<R>(edit self, id: NodeId, now: Time, act: fn(edit Node) -> R) -> R {
  edit actor = @nodes[Int(id)]
  answer = act(edit actor)
  for event in take actor.take_log() {
    @records.push(Record { time: now, happening: :logged(id, event) })
  }

  answer
}
