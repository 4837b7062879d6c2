// The rules that every node follows. A node knows only its timetable and what has reached it.
import ./custody { Confirmation, Custody, ScanCopy }
import ./planner { Decision, Planner }
import ./timetable { Contact, ContactId, NodeId, Scan, ScanId, Timetable }
import ./units { Time }

// Every contact carries all the news that its sender has, so news spreads as fast as the timetable
// allows, and one lost handover doesn't stop it.
pub type News = canceled(ContactId) | confirmed(Confirmation)

// A copy on its way, with the legs that its sender planned after this one.
pub data Parcel { sent: ScanCopy, onward: List<Contact> }

pub data Cargo { parcels: List<Parcel>, news: List<News> }

// What a node writes in its log.
pub type Event =
  | planned(Decision)
  | sent(ScanId, Contact)
  | stored(ScanId, Contact)
  | stored_before(ScanId, Contact)
  | delivered(ScanCopy)
  | released(Confirmation)
  | heard_canceled(ContactId)

pub type Node {
  pub readonly custody: Custody,
  is_office: Bool,
  planner: Planner,
  news: Set<News> = Set(),
  log: List<Event> = [],
}

pub fn Node.new(id: NodeId, timetable: Frozen<Timetable>) -> Node {
  Node { custody: Custody(id), is_office: id == timetable.office, planner: Planner(id, timetable) }
}

// Takes charge of a scan that was made here.
pub fn Node.add_scan(edit self, scan: Scan) {
  claim @custody.holds(scan.id, 0) and @custody.keeps_all_of(old @custody)

  @custody.add(scan)
  if @is_office { @log.push(:delivered(@custody.copies[scan.id])) } else { @planner.add(scan, []) }
}

spec fn confirms(news: News, owner: NodeId, held: ScanCopy) -> Bool {
  news is :confirmed(confirmation) and confirmation.is_for(owner, held)
}

pub fn Node.hear(edit self, news: News) {
  // A copy is kept unless this news is its confirmation.
  claim every id, held in old @custody.copies {
    @custody.copies.get(id) == held or confirms(news, @custody.owner, held)
  }

  if not @news.add(news) { return }
  match news {
    :canceled(contact) => {
      @planner.cancel(contact)
      @log.push(:heard_canceled(contact))
    }
    :confirmed(confirmation) => if @custody.release(confirmation) {
      @planner.remove(confirmation.scan)
      @log.push(:released(confirmation))
    }
  }
}

// Takes in what a contact has brought, and returns a confirmation for each of its scans.
pub fn Node.receive(edit self, contact: Contact, cargo: Cargo) -> List<Confirmation> {
  // A copy is kept unless its confirmation came with this cargo.
  claim every id, held in old @custody.copies {
    @custody.holds(id, held.hops())
      or any news in cargo.news { confirms(news, @custody.owner, held) }
  }

  for news in cargo.news { @hear(news) }
  cargo.parcels.map(parcel => @store(contact, parcel))
}

fn Node.store(edit self, contact: Contact, parcel: Parcel) -> Confirmation {
  claim @custody.keeps_all_of(old @custody)

  scan = parcel.sent.scan
  is_first = not @custody.copies.has(scan.id)
  acceptance = @custody.accept(parcel.sent, contact)
  _ = @news.add(:confirmed(acceptance.confirmation))
  if @is_office and is_first {
    @log.push(:delivered(@custody.copies[scan.id]))
  } else if not @is_office and acceptance.is_new {
    @planner.add(scan, parcel.onward)
    @log.push(:stored(scan.id, contact))
  } else {
    @log.push(:stored_before(scan.id, contact))
  }

  acceptance.confirmation
}

// Brings the plans up to date. Call it after all that arrives at `now`, and before what departs.
pub fn Node.review(edit self, now: Time) {
  claim identical(@custody, old @custody)

  for decision in @planner.review(now) { @log.push(:planned(decision)) }
}

// Loads one of this node's contacts as it leaves.
pub fn Node.depart(edit self, contact: Contact) -> Cargo {
  claim result.parcels.sum(parcel => parcel.sent.scan.size) <= contact.capacity

  // Sending a scan doesn't give it up.
  claim identical(@custody, old @custody)

  parcels = @planner.depart(contact).map(departure => Parcel {
    sent: ScanCopy {
      scan: departure.scan,
      itinerary: @custody.copies[departure.scan.id].itinerary,
    },
    onward: departure.onward,
  })

  for parcel in parcels { @log.push(:sent(parcel.sent.scan.id, contact)) }
  Cargo { parcels, news: @news.keys() }
}

// Returns what has happened since the last call.
pub fn Node.take_log(edit self) -> List<Event> { replace(edit @log, []) }
