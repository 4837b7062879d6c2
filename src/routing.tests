import ./samples {
  Few, Hour, Place, Sailing, canna, contacts_of, eigg, every_way, ferry, office, rum,
}

fn legs_to_office(contacts: [Contact], ready: Time) -> List<Int>? {
  route = try earliest_route(Timetable(office, contacts), canna, ready, office, _ => true)
  route.legs.map(leg => Int(leg.id))
}

test "a connection can be made in the same minute, and not a minute late" {
  first = ferry(1, canna, rum, 10, 20)
  expect legs_to_office([first, ferry(2, rum, office, 20, 30)], 10) == [1, 2]
  expect legs_to_office([first, ferry(2, rum, office, 19, 30)], 10) is none
  expect legs_to_office([first, ferry(2, rum, office, 20, 30)], 11) is none
}

test "a later departure that arrives sooner wins" {
  expect legs_to_office([ferry(1, canna, office, 10, 90), ferry(2, canna, office, 50, 55)], 0)
    == [2]
}

test "a detour isn't taken just to wait longer for the same ferry" {
  contacts = [
    ferry(1, canna, eigg, 1, 2),
    ferry(2, eigg, rum, 2, 3),
    ferry(3, canna, rum, 5, 9),
    ferry(4, rum, office, 10, 20),
  ]

  expect legs_to_office(contacts, 0) == [3, 4]
}

test "an empty timetable has no route" { expect legs_to_office([], 0) is none }

type Sailings = List<Sailing> where it.size <= 24

test "no way arrives sooner, or as soon in fewer legs" (
  sailings: Sailings,
  ready: Hour,
  size: Few,
) {
  contacts = contacts_of(sailings)
  usable = contacts.filter(contact => contact.capacity >= size)
  timetable = Timetable(office, contacts)
  for origin in [office, canna, rum, eigg] {
    found = earliest_route(timetable, origin, ready, office, contact => contact.capacity >= size)
    expect found.map(route => (Int(route.arrives()), Int(route.legs.size)))
      == every_way(usable, origin, ready, office).min()
  }
}

test "given legs make a route only if each can be caught" {
  first = ferry(1, canna, rum, 10, 20)
  expect Route.along(canna, 10, [first, ferry(2, rum, office, 20, 30)])?.arrives() == 30
  expect Route.along(canna, 11, [first]) is none
  expect Route.along(canna, 0, [first, ferry(2, rum, office, 19, 30)]) is none
  expect Route.along(canna, 0, [first, ferry(2, eigg, office, 20, 30)]) is none
}
