// Runs a scenario's nodes against the clock, and carries what they send each other. Only this
// module knows the faults: a node has to find them out from what arrives, and what doesn't.
import ./custody { ScanCopy }
import ./node { Cargo, Event, Node }
import ./scenario { Fault, Notice, Scenario, Submission }
import ./timetable { Contact, ContactId, NodeId, ScanId, Timetable }
import ./units { Time }

pub type Happening =
  | logged(NodeId, Event)
  | scan_lost(ScanId, Contact)
  | reply_lost(ScanId, Contact)

pub data Record { time: Time, happening: Happening }

pub data Holding { node: NodeId, held: ScanCopy }

// All that happened, in order, and the copies that were left when the timetable ran out.
pub data Outcome { records: List<Record>, holdings: List<Holding> }

type Step =
  | arrive(Contact)
  | submit(Submission)
  | post(Notice)
  | miss(Contact)
  | review
  | depart(Contact)

// Within a minute, nodes learn all that they can before they plan, and plan before anything leaves.
table phase(step: Step) -> Int {
  :arrive(_) or :submit(_) or :post(_) or :miss(_) => 0
  :review    => 1
  :depart(_) => 2
}

type Network {
  nodes: List<Node>,
  faults: Set<Fault>,
  under_way: Map<ContactId, Cargo> = Map(),
  records: List<Record> = [],
}

pub fn run(scenario: Scenario) -> Outcome {
  var network = Network(scenario)
  for (time, step) in agenda(scenario) { network.perform(step, time) }

  var holdings = List<Holding>()
  for each in network.nodes {
    for _, held in each.custody.copies { holdings.push(Holding { node: each.custody.owner, held }) }
  }

  Outcome { records: network.records, holdings }
}

fn agenda(scenario: Scenario) -> List<(Time, Step)> {
  var steps = List<(Time, Step)>()
  for submission in scenario.submissions { steps.push((submission.ready, :submit(submission))) }
  for notice in scenario.notices { steps.push((notice.time, :post(notice))) }
  for contact in scenario.contacts {
    is_canceled = scenario.faults.has(:canceled(contact.id))
    steps.push((contact.departs, if is_canceled { :miss(contact) } else { :depart(contact) }))

    // Even if it's canceled, a node may be waiting until then for a confirmation.
    steps.push((contact.arrives, :arrive(contact)))
  }

  for time in Set.of(steps.map(((time, _)) => time)) { steps.push((time, :review)) }
  steps.sort_by(((time, step)) => (time, phase(step)))
  steps
}

fn Network.new(scenario: Scenario) -> Network {
  timetable = Frozen.of(Timetable(scenario.office, scenario.contacts))
  Network {
    nodes: List.filled_by(scenario.names.nodes.size, at => Node(NodeId(at), timetable)),
    faults: scenario.faults,
  }
}

fn Network.perform(edit self, step: Step, now: Time) {
  match step {
    :arrive(contact) => @arrive(contact)
    :submit(submission) => @visit(submission.origin, now, node => node.add_scan(submission.scan))
    :post(notice) => @visit(notice.node, now, node => node.hear(:canceled(notice.contact)))
    :miss(contact) => @visit(contact.from, now, node => node.hear(:canceled(contact.id)))
    :review => for at in 0..@nodes.size { @visit(NodeId(at), now, node => node.review(now)) }
    :depart(contact) => {
      cargo = @visit(contact.from, now, node => node.depart(contact))
      @under_way[contact.id] = cargo
    }
  }
}

fn Network.arrive(edit self, contact: Contact) {
  now = contact.arrives
  var cargo = @under_way.swap_remove(contact.id) else return
  is_all_lost = @faults.has(:cargo_lost(contact.id))
  cargo.parcels.retain(parcel => {
    id = parcel.sent.scan.id
    is_lost = is_all_lost or @faults.has(:scan_lost(contact.id, id))
    if is_lost {
      @records.push(Record { time: now, happening: :scan_lost(id, contact) })
    }

    not is_lost
  })

  if is_all_lost { return }
  reply = @visit(contact.to, now, node => node.receive(contact, cargo))

  // A ferry has no reply. Its confirmations go out with the receiver's news.
  if contact.medium is :ferry { return }
  for confirmation in reply {
    if @faults.has(:reply_lost(contact.id)) {
      @records.push(Record { time: now, happening: :reply_lost(confirmation.scan, contact) })
    } else {
      @visit(contact.from, now, node => node.hear(:confirmed(confirmation)))
    }
  }
}

// Lets one node act, and records what it logs.
fn Network.visit<R>(edit self, id: NodeId, now: Time, act: fn(edit Node) -> R) -> R {
  edit actor = @nodes[Int(id)]
  answer = act(edit actor)
  for event in take actor.take_log() {
    @records.push(Record { time: now, happening: :logged(id, event) })
  }

  answer
}
