// Puts Canna's planner through random events, and lets a test look at each review.
import random
import ./planner { Decision, Planner }
import ./samples { canna, office }
import ./scenario { Reduction }
import ./timetable { Contact, ContactId, Piece, PieceId, Timetable }
import ./units { ByteCount, Time }

// An event cancels a contact, removes a piece, promotes one or brings some copies. The first three
// are equally likely, and the last is `arrival_odds` times as likely as each of them.
pub data Traffic {
  contacts: List<Contact>,
  reductions: List<Reduction> = [],
  scans: List<List<Piece>>,
  max_events_a_minute: Int,
  arrival_odds: Int,
  removes_earlier_copies: Bool = false,  // So none that comes is a second copy.
  reviews_each_event: Bool = false,      // There's a review in each minute either way.
}

pub data Arrival { piece: Piece, is_spare: Bool = false, itinerary: List<Contact> = [] }

// What has happened so far, kept apart from the planner's own idea of it.
pub data History {
  canceled: Set<ContactId> = Set(),
  reduced: Map<Contact, ByteCount> = Map(),
  itineraries: Map<PieceId, List<Contact>> = Map(),  // How each piece's latest copy came.
  sent: List<(Piece, Contact)> = [],  // The later legs of the ordinary copies that have left.
  removed_since_review: Set<PieceId> = Set(),
}

pub data Review {
  now: Time,
  before: Planner,
  after: Planner,
  decisions: List<Decision>,
  history: History,
}

type Relay { planner: Planner, history: History = History {} }

// `arrivals` says which copies come, when an event has picked this piece.
pub fn Traffic.run(
  self,
  edit rng: random.Rng,
  arrivals: fn(Piece, edit random.Rng) -> List<Arrival>,
  check: fn(Review),
) {
  var relay = Relay { planner: Planner(canna, Frozen.of(Timetable(office, @contacts))) }
  for now in 0..13 {
    for _ in 0..rng.between(0, @max_events_a_minute) {
      pieces = @scans[rng.below(@scans.size)]
      piece = pieces[rng.below(pieces.size)]
      match rng.below(3 + @arrival_odds) {
        0 => relay.cancel(@contacts[rng.below(@contacts.size)].id)
        1 => relay.remove(piece.id)
        2 => relay.planner.promote(piece.id)
        else => for arrival in arrivals(piece, edit rng) {
          if @removes_earlier_copies { relay.remove(arrival.piece.id) }
          relay.add(arrival)
        }
      }

      if @reviews_each_event { check(relay.review(now)) }
    }

    for reduction in @reductions {
      if reduction.contact.from == canna and reduction.time == now { relay.reduce(reduction) }
    }

    check(relay.review(now))
    for contact in @contacts {
      if contact.from == canna and contact.departs == now { relay.depart(contact) }
    }
  }
}

fn Relay.cancel(edit self, contact: ContactId) {
  @planner.cancel(contact)
  @history.canceled.add(contact)
}

fn Relay.remove(edit self, id: PieceId) {
  @planner.remove(id)
  @history.removed_since_review.add(id)
}

fn Relay.add(edit self, arrival: Arrival) {
  @planner.add(arrival.piece, [], arrival.is_spare, arrival.itinerary)
  @history.itineraries[arrival.piece.id] = arrival.itinerary
}

fn Relay.reduce(edit self, reduction: Reduction) {
  @planner.reduce(reduction.contact, reduction.capacity, reduction.time)
  @history.reduced[reduction.contact] = reduction.capacity
}

fn Relay.review(edit self, now: Time) -> Review {
  (before, history) = (copy @planner, copy @history)
  decisions = @planner.review(now)
  @history.removed_since_review.clear()
  Review { now, before, after: @planner, decisions, history }
}

fn Relay.depart(edit self, contact: Contact) {
  for departure in @planner.depart(contact).filter(departure => not departure.is_spare) {
    @history.sent.append(departure.onward.map(leg => (departure.piece, leg)))
  }
}
