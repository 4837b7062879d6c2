// The rules that every node follows. A node knows only its timetable and what has reached it.
import ./custody { Confirmation, Custody, PieceCopy }
import ./planner { Decision, Planner, starts_from }
import ./timetable { Contact, ContactId, NodeId, Piece, PieceId, Timetable }
import ./units { ByteCount, Time }

// Every contact brings its far end all the news that its sender has, so news spreads as fast as the
// timetable allows, and one lost handover doesn't stop it.
pub type News = canceled(ContactId) | confirmed(Confirmation)

// A copy on its way, with the legs that its sender planned after this one.
pub data Parcel { sent: PieceCopy, onward: List<Contact>, is_spare: Bool }

// `news` is the latest of the `news_count` items that the sender had. The far end has the rest.
pub data Cargo { parcels: List<Parcel>, news: List<News>, news_count: Size = 0 }

// What a node writes in its log.
pub type Event =
  | planned(Decision)
  | sent(PieceId, Contact)
  | stored(PieceId, Contact)
  | stored_before(PieceId, Contact)
  | delivered(PieceCopy)
  | released(Confirmation)
  | heard_canceled(ContactId)
  | heard_reduced(ContactId, ByteCount)

pub type Node {
  pub readonly custody: Custody,
  is_office: Bool,
  planner: Planner,
  pub readonly news: Set<News> = Set(),
  log: List<Event> = [],
}
  // A node plans from where it is, and with every cancellation that it has heard of.
  claim @planner.owner() == @custody.owner
  claim every contact: ContactId {
    @planner.knows_canceled(contact) == @news.has(:canceled(contact))
  }

// The contacts that this node takes to be smaller than the timetable says.
pub spec fn Node.reduced(self) -> Map<Contact, ByteCount> { @planner.reduced() }

pub fn Node.new(id: NodeId, timetable: Frozen<Timetable>) -> Node {
  Node { custody: Custody(id), is_office: id == timetable.office, planner: Planner(id, timetable) }
}

// Takes charge of a piece that was made here.
pub fn Node.add_piece(edit self, piece: Piece) {
  claim @custody.holds(piece.id, 0) and @custody.keeps_all_of(old @custody)
  claim @follows(old self, [])

  @custody.add(piece)
  if @is_office {
    @log.push(:delivered(@custody.copies[piece.id]))
  } else {
    @planner.add(piece, [])
  }
}

spec fn confirms(news: News, owner: NodeId, held: PieceCopy) -> Bool {
  news is :confirmed(confirmation) and confirmation.is_for(owner, held)
}

// This node issued the confirmation, and has stored what it says.
spec fn Node.vouches_for(self, confirmation: Confirmation) -> Bool {
  confirmation.holder == @custody.owner
    and @custody.has_stored_beyond(confirmation.piece, confirmation.hops)
}

// What may have changed since `earlier`, for a node that has been told `heard` in between.
pub spec fn Node.follows(self, earlier: Node, heard: [News]) -> Bool {
  @custody.owner == earlier.custody.owner
    and @custody.holds_all_stored_since(earlier.custody)
    // A copy is kept unless its confirmation was heard.
    and every id, held in earlier.custody.copies {
      @custody.holds(id, held.hops()) or any news in heard { confirms(news, @custody.owner, held) }
    }
    // No news is forgotten, reordered or made up.
    and every news in earlier.news { @news.has(news) }
    and earlier.news.size <= @news.size
    and every at in 0..earlier.news.size { @news.key_at(at) == earlier.news.key_at(at) }
    and every news in heard { @news.has(news) }
    and every news in @news {
      earlier.news.has(news)
        or heard.has(news)
        or (news is :confirmed(confirmation) and @vouches_for(confirmation))
    }
}

pub fn Node.hear(edit self, news: News) {
  claim @follows(old self, [news])

  // A copy is kept unless this news is its confirmation.
  claim every id, held in old @custody.copies {
    @custody.copies.get(id) == held or confirms(news, @custody.owner, held)
  }

  if not @news.add(news) { return }
  match news {
    :canceled(contact) => {
      @planner.cancel(contact)
      @log.push(:heard_canceled(contact))
    }
    :confirmed(confirmation) => if @custody.release(confirmation) {
      @planner.remove(confirmation.piece)
      @log.push(:released(confirmation))
    } else if confirmation.sender == @custody.owner {
      @planner.confirm_earlier(confirmation.piece, confirmation.hops)
    }
  }
}

// One of this node's contacts can carry only this much. That isn't news to be passed on.
pub fn Node.reduce(edit self, contact: Contact, capacity: ByteCount, now: Time) {
  claim @reduced().get(contact) == capacity
  claim every other: Contact {
    other == contact or @reduced().get(other) == (old self).reduced().get(other)
  }

  claim identical(@custody, old @custody) and identical(@news, old @news)

  @planner.reduce(contact, capacity, now)
  @log.push(:heard_reduced(contact.id, capacity))
}

// Takes in what a contact has brought, and returns a confirmation for each of its pieces.
pub fn Node.receive(edit self, contact: Contact, cargo: Cargo) -> List<Confirmation> {
  claim @follows(old self, cargo.news)

  // Each piece is confirmed, in the reply and in the news, and only once it's stored.
  claim result.size == cargo.parcels.size
  claim every at in 0..result.size { @has_confirmed(result[at], contact, cargo.parcels[at]) }

  for at, news in cargo.news {
    invariant @follows(old self, cargo.news[..at])
    invariant identical(@custody.furthest, old @custody.furthest)

    @hear(news)
  }

  var reply = List<Confirmation>()
  for at, parcel in cargo.parcels {
    invariant @follows(old self, cargo.news) and reply.size == at
    invariant every done in 0..at { @has_confirmed(reply[done], contact, cargo.parcels[done]) }

    reply.push(@store(contact, parcel))
  }

  reply
}

spec fn Node.has_confirmed(
  self,
  confirmation: Confirmation,
  contact: Contact,
  parcel: Parcel,
) -> Bool {
  confirmation.is_for(contact.from, parcel.sent)
    and @vouches_for(confirmation)
    and @news.has(:confirmed(confirmation))
}

fn Node.store(edit self, contact: Contact, parcel: Parcel) -> Confirmation {
  claim @custody.keeps_all_of(old @custody) and @follows(old self, [])
  claim @has_confirmed(result, contact, parcel)

  piece = parcel.sent.piece
  is_first = not @custody.copies.has(piece.id)
  acceptance = @custody.accept(parcel.sent, contact)
  _ = @news.add(:confirmed(acceptance.confirmation))
  if @is_office and is_first {
    @log.push(:delivered(@custody.copies[piece.id]))
  } else if not @is_office and acceptance.is_new {
    @planner.add(piece, parcel.onward, parcel.is_spare, @custody.copies[piece.id].itinerary)
    @log.push(:stored(piece.id, contact))
  } else {
    if not parcel.is_spare { @planner.promote(piece.id) }
    @log.push(:stored_before(piece.id, contact))
  }

  acceptance.confirmation
}

// Brings the plans up to date. Call it after all that arrives at `now`, and before what departs.
// Call it in the minute after a departure too.
pub fn Node.review(edit self, now: Time) {
  claim identical(@custody, old @custody) and identical(@news, old @news)
  claim every event in @log {
    (old @log).has(event)
      or (event is :planned(decision) and starts_from(decision, @custody.owner, now))
  }

  for decision in @planner.review(now) { @log.push(:planned(decision)) }
}

// Loads one of this node's contacts as it leaves. The far end has already had the first
// `news_passed` items of this node's news.
pub fn Node.depart(edit self, contact: Contact, news_passed: Size = 0) -> Cargo {
  require news_passed <= @news.size
  claim result.parcels.sum(parcel => parcel.sent.piece.size) <= contact.capacity
  claim if @reduced().get(contact) is some(capacity) {
    result.parcels.sum(parcel => parcel.sent.piece.size) <= capacity
  }

  // Sending a piece doesn't give it up.
  claim identical(@custody, old @custody) and identical(@news, old @news)

  // All the other news goes along, whoever it came from and however little room there is.
  claim result.news == @news.keys()[news_passed..] and result.news_count == @news.size

  parcels = @planner.depart(contact).map(departure => Parcel {
    sent: PieceCopy {
      piece: departure.piece,
      itinerary: @custody.copies[departure.piece.id].itinerary,
    },
    onward: departure.onward,
    is_spare: departure.is_spare,
  })

  for parcel in parcels { @log.push(:sent(parcel.sent.piece.id, contact)) }
  news = List.filled_by(@news.size - news_passed, at => @news.key_at(news_passed + at))
  Cargo { parcels, news, news_count: @news.size }
}

// Returns what has happened since the last call.
pub fn Node.take_log(edit self) -> List<Event> { replace(edit @log, []) }
