// Small timetables for the other modules' tests.
import ./timetable { Contact, ContactId, Medium, NodeId, Scan, ScanId }
import ./units { ByteCount, Time }

pub const office = NodeId(0)
pub const canna = NodeId(1)
pub const rum = NodeId(2)
pub const eigg = NodeId(3)

pub fn ferry(
  id: Int,
  from: NodeId,
  to: NodeId,
  departs: Time,
  arrives: Time,
  capacity: ByteCount = 10,
) -> Contact {
  Contact { id: ContactId(id), medium: :ferry, from, to, departs, arrives, capacity }
}

pub fn scan(id: Int, size: ByteCount, deadline: Time = 1000) -> Scan {
  Scan { id: ScanId(id), size, deadline }
}

// With so few places, times and sizes, generated contacts often connect, tie and fill up.
pub type Place = Int where 0 <= it <= 3
pub type Hour = Int where 0 <= it <= 12
pub type Few = Int where 1 <= it <= 3

pub data Sailing { medium: Medium, from: Place, offset: Few, departs: Hour, takes: Few, room: Few }

pub fn contacts_of(sailings: [Sailing]) -> List<Contact> {
  List.filled_by(sailings.size, at => {
    sailing = sailings[at]
    Contact {
      id: ContactId(at),
      medium: sailing.medium,
      from: NodeId(sailing.from),
      to: NodeId((sailing.from + sailing.offset) % 4),
      departs: sailing.departs,
      arrives: sailing.departs + sailing.takes,
      capacity: sailing.room,
    }
  })
}

// A slow model of routing. It tries every way to the goal, and gives each one's arrival and legs.
pub fn every_way(contacts: [Contact], at: NodeId, time: Time, goal: NodeId) -> List<(Int, Int)> {
  if at == goal { return [(time, 0)] }
  contacts
    .filter(contact => contact.from == at and contact.departs >= time)
    .flat_map(
      contact => every_way(contacts, contact.to, contact.arrives, goal)
        .map(((end, legs)) => (end, legs + 1))
    )
}
