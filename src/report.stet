// Tells what became of each scan: its itinerary, its changes of plan and whether it was in time.
import unicode
import ./network { Happening, Holding, Outcome, Record }
import ./node { Event }
import ./planner { Cause, Decision }
import ./scenario { Names, Scenario, Submission }
import ./timetable { Contact, NodeId, PieceId, Scan }
import ./units { Time, format_delay, format_size, format_time }

pub data Report { text: Text, missed_deadlines: Int }

type Verdict = on_time(Time) | late(Time) | undelivered

// All that's known about one piece.
type Trail {
  records: List<Record> = [],
  delivered_at: Time? = none,
  itinerary: List<Contact> = [],
  holders: List<NodeId> = [],
}

// A scan, with the trail of each of its pieces.
type Story { made: Submission, trails: List<Trail> }

// A scan is delivered when its last missing piece arrives.
fn Story.verdict(self) -> Verdict {
  claim (result is :undelivered) == any trail in @trails { trail.delivered_at is none }
  claim if result is :on_time(time) | :late(time) {
    every trail in @trails { trail.delivered_at is some(arrived) and arrived <= time }
      and (time == 0 or any trail in @trails { trail.delivered_at == time })
      and (result is :on_time(_)) == (time <= @made.scan.deadline)
  }

  var time: Time = 0
  for trail in @trails {
    time = max(time, trail.delivered_at else return :undelivered)
  }

  if time <= @made.scan.deadline { :on_time(time) } else { :late(time) }
}

// When these records say that the piece was delivered. If several did, the last would count.
spec fn delivery_time(records: [Record], id: PieceId) -> Time? {
  last = try records.last()
  if last.happening is :logged(_, :delivered(held)) and held.piece.id == id { return last.time }
  delivery_time(records[..records.size - 1], id)
}

spec fn is_in_time(delivered_at: Time?, scan: Scan) -> Bool {
  delivered_at is some(time) and time <= scan.deadline
}

spec fn is_missed(made: Submission, records: [Record]) -> Bool {
  any piece in made.pieces { not is_in_time(delivery_time(records, piece.id), made.scan) }
}

// A piece's history has its plans, losses and discarded repeats until it's delivered. A verbose one
// has everything.
pub fn write(scenario: Scenario, outcome: Outcome, is_verbose: Bool) -> Report {
  // The exit code comes from this count.
  claim result.missed_deadlines
    == scenario.submissions.count(made => is_missed(made, outcome.records))

  stories = gather(scenario, outcome, is_verbose)
  var text = ""
  for story in stories { text.add("{tell(story, scenario.names)}\n") }

  notices = outcome.records.filter(
    record => record.happening is :logged(_, :heard_canceled(_) | :heard_reduced(_, _))
  )
  if is_verbose and not notices.is_empty() {
    rows = notices.map(record => history_row(record, scenario.names))
    text.add("Cancellations\n{section("History", rows)}\n")
  }

  late = stories.count(story => story.verdict() is :late(_))
  undelivered = stories.count(story => story.verdict() is :undelivered)
  on_time = stories.size - late - undelivered
  text.add(
    "{stories.size.with_noun("scan")}: {on_time.with_commas()} on time, {late.with_commas()} late, "
  )
  text.add("{undelivered.with_commas()} not delivered\n")
  Report { text, missed_deadlines: late + undelivered }
}

// The story says when each of its scan's pieces was delivered.
spec fn Story.agrees_with(self, records: [Record]) -> Bool {
  @trails.size == @made.pieces.size and every at, trail in @trails {
    trail.delivered_at == delivery_time(records, @made.pieces[at].id)
  }
}

fn gather(scenario: Scenario, outcome: Outcome, is_verbose: Bool) -> List<Story> {
  claim result.size == scenario.submissions.size
  claim every at, story in result {
    story.made == scenario.submissions[at] and story.agrees_with(outcome.records)
  }

  trails = follow_pieces(outcome, is_verbose)
  scenario.submissions.map(made => Story {
    made,
    trails: made.pieces.map(piece => trails[piece.id]),
  })
}

fn follow_pieces(outcome: Outcome, is_verbose: Bool) -> Map<PieceId, Trail> {
  claim every id: PieceId {
    result.get(id)?.delivered_at == delivery_time(outcome.records, id)
  }

  var trails = Map<PieceId, Trail>()
  for at, record in outcome.records {
    invariant every id: PieceId {
      trails.get(id)?.delivered_at == delivery_time(outcome.records[..at], id)
    }

    edit trail = trails.get_or_insert(subject(record.happening) else continue, Trail {})
    if record.happening is :logged(_, :delivered(held)) {
      trail.delivered_at = record.time
      trail.itinerary = held.itinerary
    }

    is_routine =
      record.happening is :logged(_, event) and event is not :planned(_) | :stored_before(_, _)
    if is_verbose or (trail.delivered_at is none and not is_routine) { trail.records.push(record) }
  }

  // An undelivered piece's itinerary is that of the copy that got furthest.
  for holding in outcome.holdings {
    edit trail = trails.get_or_insert(holding.held.piece.id, Trail {})
    trail.holders.push(holding.node)
    if trail.delivered_at is none and holding.held.hops() > trail.itinerary.size {
      trail.itinerary = holding.held.itinerary
    }
  }

  trails
}

fn subject(happening: Happening) -> PieceId? {
  match happening {
    :logged(_, :planned(decision)) => decision.piece.id
    :logged(_, :delivered(held)) => held.piece.id
    :logged(_, :sent(id, _) | :stored(id, _) | :stored_before(id, _)) => id
    :logged(_, :released(confirmation)) => confirmation.piece
    :logged(_, :heard_canceled(_) | :heard_reduced(_, _)) => none
    :piece_lost(id, _) | :reply_lost(id, _) => id
  }
}

fn tell(story: Story, names: Names) -> Text {
  scan = story.made.scan
  var text = "{names.scan(scan.id)}: {format_size(scan.size)}"
  if story.made.is_cut() { text.add(" in {story.made.pieces.size.with_noun("piece")}") }
  text.add(", ready at {names.node(story.made.origin)} at {format_time(story.made.ready)}, ")
  text.add("due by {format_time(scan.deadline)}\n")
  text.add("  {describe_verdict(story, names)}\n")
  text.add(itineraries(story, names))
  text.add(section("History", history_rows(story, names)))
  text
}

fn describe_verdict(story: Story, names: Names) -> Text {
  claim result.starts_with("MISSED DEADLINE")
    == any trail in story.trails { not is_in_time(trail.delivered_at, story.made.scan) }

  match story.verdict() {
    :on_time(time) => "Delivered on time, at {format_time(time)}"
    :late(time) => {
      delay = format_delay(time - story.made.scan.deadline)
      "MISSED DEADLINE: delivered {delay} late, at {format_time(time)}"
    }
    :undelivered => "MISSED DEADLINE: not delivered, {describe_missing(story, names)}"
  }
}

fn describe_missing(story: Story, names: Names) -> Text {
  var missing = List<Int>(), holders = Set<NodeId>()
  for at, trail in story.trails {
    if trail.delivered_at is not none { continue }
    if trail.holders.is_empty() { panic("the copy that has gone furthest is never dropped") }
    missing.push(at + 1)
    holders.extend(trail.holders)
  }

  opening = if story.made.is_cut() { "with {describe_pieces(missing)}" } else { "and" }
  "{opening} still held at {holders.keys().sorted().map(id => names.node(id)).join(", ")}"
}

// Names pieces by their numbers, which are in rising order, as in "pieces 1, 3-4".
fn describe_pieces(numbers: [Int]) -> Text {
  var text = if numbers.size == 1 { "piece " } else { "pieces " }
  for at, number in numbers {
    if at == 0 {
      text.add("{number}")
    } else if numbers[at - 1] != number - 1 {
      text.add(", {number}")
    } else if numbers.get(at + 1) != number + 1 {
      text.add("-{number}")
    }
  }

  text
}

fn itineraries(story: Story, names: Names) -> Text {
  var sharers = Map<List<Contact>, List<Int>>()
  for at, trail in story.trails { sharers.get_or_insert(trail.itinerary, []).push(at + 1) }

  var text = ""
  for legs, numbers in sharers {
    title = if story.made.is_cut() {
      "Itinerary of {describe_pieces(numbers)}"
    } else {
      "Itinerary"
    }

    text.add(section(title, legs.map(leg => leg_row(leg, names))))
  }

  text
}

// Within a minute, pieces whose lines are all the same share them.
fn history_rows(story: Story, names: Names) -> List<List<Text>> {
  if not story.made.is_cut() {
    return story.trails[0].records.map(record => history_row(record, names))
  }

  var sharers = Map<(Time, List<Text>), List<Int>>()
  for at, trail in story.trails {
    for minute in trail.records.chunks_by(record => record.time) {
      lines = minute.map(record => describe_happening(record.happening, names))
      sharers.get_or_insert((minute[0].time, lines), []).push(at + 1)
    }
  }

  var rows = List<List<Text>>()
  for group in sharers.entry_list().sorted_by(group => (group.key.0, group.value[0])) {
    (time, lines) = group.key
    for line in lines {
      rows.push([format_time(time), describe_pieces(group.value), line])
    }
  }

  rows
}

fn section(title: Str, rows: [List<Text>]) -> Text {
  if rows.is_empty() { return "" }
  var text = "  {title}\n"
  for line in unicode.format_table(rows, []).lines() { text.add("    {line}\n") }
  text
}

fn leg_row(leg: Contact, names: Names) -> List<Text> {
  [
    "{format_time(leg.departs)} - {format_time(leg.arrives)}",
    "{leg.medium.name} {names.contact(leg.id)}",
    "{names.node(leg.from)} to {names.node(leg.to)}",
  ]
}

fn history_row(record: Record, names: Names) -> List<Text> {
  [format_time(record.time), describe_happening(record.happening, names)]
}

fn describe_happening(happening: Happening, names: Names) -> Text {
  match happening {
    :logged(at, event) => "{names.node(at)} {describe_event(event, names)}"
    :piece_lost(_, contact) => "The handover on {names.contact(contact.id)} fails"
    :reply_lost(_, contact) => "The reply on {names.contact(contact.id)} is lost"
  }
}

fn describe_event(event: Event, names: Names) -> Text {
  match event {
    :planned(decision) => describe_decision(decision, names)
    :sent(_, contact) => "sends it to {names.node(contact.to)} on {names.contact(contact.id)}"
    :stored(_, contact) => "stores it from {names.contact(contact.id)}"
    :stored_before(_, contact) => {
      "gets it again from {names.contact(contact.id)}, and discards the repeat"
    }
    :delivered(_) => "takes delivery"
    :released(confirmation) => {
      "hears that {names.node(confirmation.holder)} has stored it, and drops its own copy"
    }
    :heard_canceled(contact) => "learns that {names.contact(contact)} is canceled"
    :heard_reduced(contact, capacity) => {
      "learns that {names.contact(contact)} is reduced to {format_size(capacity)}"
    }
  }
}

fn describe_decision(decision: Decision, names: Names) -> Text {
  because = match decision.cause {
    :new_scan | :plan_departed => ""
    :canceled(contact) => "knows that {names.contact(contact.id)} is canceled, and "
    :full(contact) => "has no room on {names.contact(contact.id)}, and "
    :better_route => "sees a better route, and "
    :reshared => "reshares its room, and "
    :unconfirmed(contact) => "has no confirmation of {names.contact(contact.id)}, and "
    :no_way_back(contact) => "can't get a confirmation of {names.contact(contact.id)}, and "
    :cannot_wait(contact) => "can't wait for a confirmation of {names.contact(contact.id)}, and "
  }

  purpose = if decision.is_spare { " for a spare copy" } else { "" }
  route = decision.route else return "{because}has no route{purpose}"
  legs = route.legs.map(leg => names.contact(leg.id)).join(" > ")
  warning = if route.arrives() > decision.piece.scan.deadline { " (too late)" } else { "" }
  "{because}plans {legs}{purpose}, to arrive at {format_time(route.arrives())}{warning}"
}
