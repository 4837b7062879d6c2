// Finds the route that arrives soonest over a timetable.
import ./timetable { Contact, NodeId, Timetable }
import ./units { Time }

// The contacts to take, in order, for something that's at `origin` from the time `ready`.
pub type Route {
  pub readonly origin: NodeId,
  pub readonly ready: Time,
  pub readonly legs: List<Contact>,
}
  // No route uses a departure before it would arrive there.
  claim is_connected(@origin, @ready, @legs)

// Each leg leaves from where the one before it ended, and no earlier than that one arrived.
pub spec fn is_connected(origin: NodeId, ready: Time, legs: [Contact]) -> Bool {
  (legs.is_empty() or (legs[0].from == origin and ready <= legs[0].departs))
    and every i in 1..legs.size {
      legs[i].from == legs[i - 1].to and legs[i - 1].arrives <= legs[i].departs
    }
}

// The route that goes nowhere yet.
pub fn Route.new(origin: NodeId, ready: Time) -> Route { Route { origin, ready, legs: [] } }

pub fn Route.destination(self) -> NodeId { @legs.last()?.to else @origin }

pub fn Route.arrives(self) -> Time { @legs.last()?.arrives else @ready }

fn Route.followed_by(take self, leg: Contact) -> Route {
  proved require leg.from == @destination() and @arrives() <= leg.departs

  Route { ..self, legs: @legs + [leg] }
}

// The route that takes these legs, or none if one of them can't be caught.
pub fn Route.along(origin: NodeId, ready: Time, legs: [Contact]) -> Route? {
  claim if result is some(route) {
    route.origin == origin and route.ready == ready and route.legs == legs
  }

  var route = Route(origin, ready)
  for leg in legs {
    if leg.from != route.destination() or leg.departs < route.arrives() { return none }
    route = route.followed_by(leg)
  }

  route
}

// Every leg is in the timetable, and `can_use` allows it.
pub spec fn is_allowed(route: Route, timetable: Timetable, can_use: fn(Contact) -> Bool) -> Bool {
  every leg in route.legs { timetable.contacts.has(leg) and can_use(leg) }
}

pub spec fn joins(route: Route, origin: NodeId, ready: Time, goal: NodeId) -> Bool {
  route.origin == origin and route.ready == ready and route.destination() == goal
}

// Of the routes that use only contacts that `can_use` allows, returns one that arrives soonest.
// Among those it has the fewest legs, since each handover takes up room and may fail.
pub fn earliest_route(
  timetable: Timetable,
  origin: NodeId,
  ready: Time,
  goal: NodeId,
  can_use: fn(Contact) -> Bool,
) -> Route? {
  claim if result is some(route) {
    joins(route, origin, ready, goal) and is_allowed(route, timetable, can_use)
  }

  // If there's a route, one is found, and no other arrives sooner.
  claim every rival: Route {
    if joins(rival, origin, ready, goal) and is_allowed(rival, timetable, can_use) {
      result is some(route) and route.arrives() <= rival.arrives()
    }
  }

  var found = Found {}
  found.add(Route(origin, ready))
  var soonest: Time? = if origin == goal { ready } else { none }

  // A contact can only connect with those that depart before it, so one pass is enough.
  var at = timetable.first_from(ready)
  while at < timetable.contacts.size {
    invariant every route: Route {
      if found.holds(route) {
        route.origin == origin and route.ready == ready and is_allowed(route, timetable, can_use)
      }
    }

    invariant every time: Time { found.reaches(goal, time) == is_by(soonest, time) }
    invariant every done in 0..at { is_explored(found, timetable.contacts[done], ready, can_use) }

    contact = timetable.contacts[at]
    if soonest is some(time) and time <= contact.departs { break }
    at += 1
    approach = found.shortest(contact.from, contact.departs) else continue
    if not can_use(contact) { continue }
    if found.shortest(contact.to, contact.arrives) is some(rival)
        and rival.legs.size <= approach.legs.size + 1 {
      continue
    }

    found.add(approach.followed_by(contact))
    if contact.to == goal { soonest = min(soonest else contact.arrives, contact.arrives) }
  }

  // Each contact that departs before `soonest` has been explored, so no rival can get ahead.
  prove every rival: Route {
    if joins(rival, origin, ready, goal) and is_allowed(rival, timetable, can_use) {
      is_by(soonest, rival.arrives())
    }
  } by {
    prove if joins(rival, origin, ready, goal) and is_allowed(rival, timetable, can_use) {
      every leg in rival.legs {
        can_use(leg) and (is_by(soonest, leg.departs) or is_explored(found, leg, ready, can_use))
      }
    }

    keeps_up(found, rival, soonest, can_use, rival.legs.size)
  }

  found.shortest(goal, try soonest)
}

// The routes that are worth going on from, by where they end.
type Found { routes_to: Map<NodeId, List<Route>> = Map() }
  claim every node, routes in @routes_to {
    every route in routes { route.destination() == node }
  }

spec fn Found.holds(self, route: Route) -> Bool {
  @routes_to.get(route.destination()) is some(routes) and routes.has(route)
}

spec fn Found.reaches(self, node: NodeId, time: Int) -> Bool {
  @routes_to.get(node) is some(routes) and any route in routes { route.arrives() <= time }
}

fn Found.add(edit self, take route: Route) {
  claim every other: Route {
    @holds(other) == ((old self).holds(other) or other == old route)
  }

  claim every node: NodeId, time: Time {
    @reaches(node, time)
      == ((old self).reaches(node, time)
        or (node == (old route).destination() and (old route).arrives() <= time))
  }

  @routes_to.get_or_insert(route.destination(), []).push(route)
}

// Of the routes that reach `node` by `time`, returns the first that has the fewest legs.
fn Found.shortest(self, node: NodeId, time: Time) -> read Route? {
  claim (result is not none) == @reaches(node, time)
  claim if result is some(route) {
    @holds(route) and route.destination() == node and route.arrives() <= time
  }

  routes = try @routes_to.get(node)
  var best: Int? = none
  for at, route in routes {
    invariant if best is some(index) {
      0 <= index < at and routes[index].arrives() <= time
    } else {
      every earlier in routes[..at] { earlier.arrives() > time }
    }

    if route.arrives() > time { continue }
    if best is some(index) and routes[index].legs.size <= route.legs.size { continue }
    best = at
  }

  routes[try best]
}

spec fn is_by(moment: Time?, time: Int) -> Bool { moment is some(known) and known <= time }

// If this contact can be caught, the search has got to its far end as early as it does.
spec fn is_explored(
  found: Found,
  contact: Contact,
  ready: Time,
  can_use: fn(Contact) -> Bool,
) -> Bool {
  if ready <= contact.departs
      and can_use(contact)
      and found.reaches(contact.from, contact.departs) {
    found.reaches(contact.to, contact.arrives)
  } else {
    true
  }
}

// After each of a rival's legs, the search has got there too, unless it's already at the goal.
proof fn keeps_up(
  found: Found,
  rival: Route,
  soonest: Time?,
  can_use: fn(Contact) -> Bool,
  count: Int,
) {
  require 0 <= count <= rival.legs.size
  require found.reaches(rival.origin, rival.ready)
  require every leg in rival.legs {
    can_use(leg) and (is_by(soonest, leg.departs) or is_explored(found, leg, rival.ready, can_use))
  }

  claim if count > 0 {
    leg = rival.legs[count - 1]
    rival.ready <= leg.departs
      and (is_by(soonest, leg.arrives) or found.reaches(leg.to, leg.arrives))
  }

  if count > 0 { keeps_up(found, rival, soonest, can_use, count - 1) }
}
