// Finds the route that arrives soonest over a timetable.
import ./timetable { Contact, NodeId, Timetable }
import ./units { Time }

// The contacts to take, in order, for something that's at `origin` from the time `ready`.
pub type Route {
  pub readonly origin: NodeId,
  pub readonly ready: Time,
  pub readonly legs: List<Contact>,
}
  // No route uses a departure before it would arrive there.
  claim is_connected(@origin, @ready, @legs)

// Each leg leaves from where the one before it ended, and no earlier than that one arrived.
pub spec fn is_connected(origin: NodeId, ready: Time, legs: [Contact]) -> Bool {
  (legs.is_empty() or (legs[0].from == origin and ready <= legs[0].departs))
    and every i in 1..legs.size {
      legs[i].from == legs[i - 1].to and legs[i - 1].arrives <= legs[i].departs
    }
}

// The route that goes nowhere yet.
pub fn Route.new(origin: NodeId, ready: Time) -> Route { Route { origin, ready, legs: [] } }

pub fn Route.destination(self) -> NodeId { @legs.last()?.to else @origin }

pub fn Route.arrives(self) -> Time { @legs.last()?.arrives else @ready }

fn Route.followed_by(take self, leg: Contact) -> Route {
  proved require leg.from == @destination() and @arrives() <= leg.departs

  Route { ..self, legs: @legs + [leg] }
}

// The route that takes these legs, or none if one of them can't be caught.
pub fn Route.along(origin: NodeId, ready: Time, legs: [Contact]) -> Route? {
  var route = Route(origin, ready)
  for leg in legs {
    if leg.from != route.destination() or leg.departs < route.arrives() { return none }
    route = route.followed_by(leg)
  }

  route
}

// Of the routes that use only contacts that `can_use` allows, returns one that arrives soonest.
// Among those it has the fewest legs, since each handover takes up room and may fail.
pub fn earliest_route(
  timetable: Timetable,
  origin: NodeId,
  ready: Time,
  goal: NodeId,
  can_use: fn(Contact) -> Bool,
) -> Route? {
  // For each node, the routes to it that are worth going on from. A later one is kept only if it
  // has fewer legs.
  var routes_to = Map<NodeId, List<Route>>()
  routes_to[origin] = [Route(origin, ready)]
  var soonest: Time? = if origin == goal { ready } else { none }

  // A contact can only connect with those that depart before it, so one pass is enough.
  for at in timetable.first_from(ready)..timetable.contacts.size {
    contact = timetable.contacts[at]
    if soonest is some(time) and time <= contact.departs { break }
    approaches = routes_to.get(contact.from) else continue
    if not can_use(contact) { continue }
    approach = shortest_in_time(approaches, contact.departs) else continue
    if routes_to.get(contact.to) is some(rivals)
        and shortest_in_time(rivals, contact.arrives) is some(rival)
        and rival.legs.size <= approach.legs.size + 1 {
      continue
    }

    route = approach.followed_by(contact)
    routes_to.get_or_insert(contact.to, []).push(route)
    if contact.to == goal { soonest = min(soonest else contact.arrives, contact.arrives) }
  }

  shortest_in_time(try routes_to.get(goal), try soonest)
}

// Of the routes that arrive by `time`, returns the first that has the fewest legs.
fn shortest_in_time(routes: [Route], time: Time) -> read Route? {
  var best: Int? = none
  for at, route in routes {
    if route.arrives() > time { continue }
    if best is some(index) and routes[index].legs.size <= route.legs.size { continue }
    best = at
  }

  routes[try best]
}
