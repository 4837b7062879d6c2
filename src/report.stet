// Tells what became of each scan: its itinerary, its changes of plan and whether it was in time.
import unicode
import ./network { Happening, Holding, Outcome, Record }
import ./node { Event }
import ./planner { Cause, Decision }
import ./scenario { Names, Scenario, Submission }
import ./timetable { Contact, NodeId, PieceId, Scan }
import ./units { Time, format_delay, format_size, format_time }

pub data Report { text: Text, missed_deadlines: Int }

type Verdict = on_time(Time) | late(Time) | undelivered

// All that's known about one scan.
type Story {
  made: Submission,
  records: List<Record> = [],
  delivered_at: Time? = none,
  itinerary: List<Contact> = [],
  holders: List<NodeId> = [],
}

fn Story.verdict(self) -> Verdict {
  time = @delivered_at else return :undelivered
  if time <= @made.scan.deadline { :on_time(time) } else { :late(time) }
}

// When these records say that the scan was delivered. If several did, the last would count.
spec fn delivery_time(records: [Record], id: PieceId) -> Time? {
  last = try records.last()
  if last.happening is :logged(_, :delivered(held)) and held.piece.id == id { return last.time }
  delivery_time(records[..records.size - 1], id)
}

spec fn is_in_time(delivered_at: Time?, scan: Scan) -> Bool {
  delivered_at is some(time) and time <= scan.deadline
}

// A scan's history has its plans, losses and discarded repeats until it's delivered. A verbose one
// has everything.
pub fn write(scenario: Scenario, outcome: Outcome, is_verbose: Bool) -> Report {
  require every at, made in scenario.submissions { made.pieces[0].id == PieceId(at) }

  // The exit code comes from this count.
  claim result.missed_deadlines == scenario.submissions.count(
    made => not is_in_time(delivery_time(outcome.records, made.pieces[0].id), made.scan)
  )

  stories = gather(scenario, outcome, is_verbose)
  var text = ""
  for story in stories { text.add("{tell(story, scenario)}\n") }

  notices = outcome.records.filter(record => record.happening is :logged(_, :heard_canceled(_)))
  if is_verbose and not notices.is_empty() {
    rows = notices.map(record => history_row(record, scenario))
    text.add("Cancellations\n{section("History", rows)}\n")
  }

  late = stories.count(story => story.verdict() is :late(_))
  undelivered = stories.count(story => story.verdict() is :undelivered)
  on_time = stories.size - late - undelivered
  text.add(
    "{stories.size.with_noun("scan")}: {on_time.with_commas()} on time, {late.with_commas()} late, "
  )
  text.add("{undelivered.with_commas()} not delivered\n")
  Report { text, missed_deadlines: late + undelivered }
}

// Each scan has its own story, which says when it was delivered.
spec fn are_stories_of(stories: [Story], submissions: [Submission], records: [Record]) -> Bool {
  stories.size == submissions.size and every at, story in stories {
    story.made == submissions[at] and story.delivered_at == delivery_time(records, PieceId(at))
  }
}

fn gather(scenario: Scenario, outcome: Outcome, is_verbose: Bool) -> List<Story> {
  claim are_stories_of(result, scenario.submissions, outcome.records)

  var stories = scenario.submissions.map(made => Story { made })
  for at, record in outcome.records {
    invariant are_stories_of(stories, scenario.submissions, outcome.records[..at])

    edit story = stories[Int(subject(record.happening) else continue)]
    if record.happening is :logged(_, :delivered(held)) {
      story.delivered_at = record.time
      story.itinerary = held.itinerary
    }

    is_routine =
      record.happening is :logged(_, event) and event is not :planned(_) | :stored_before(_, _)
    if is_verbose or (story.delivered_at is none and not is_routine) { story.records.push(record) }
  }

  // An undelivered scan's itinerary is that of the copy that got furthest.
  for holding in outcome.holdings {
    edit story = stories[Int(holding.held.piece.id)]
    story.holders.push(holding.node)
    if story.delivered_at is none and holding.held.hops() > story.itinerary.size {
      story.itinerary = holding.held.itinerary
    }
  }

  stories
}

fn subject(happening: Happening) -> PieceId? {
  match happening {
    :logged(_, :planned(decision)) => decision.piece
    :logged(_, :delivered(held)) => held.piece.id
    :logged(_, :sent(id, _) | :stored(id, _) | :stored_before(id, _)) => id
    :logged(_, :released(confirmation)) => confirmation.piece
    :logged(_, :heard_canceled(_)) => none
    :piece_lost(id, _) | :reply_lost(id, _) => id
  }
}

fn tell(story: Story, scenario: Scenario) -> Text {
  names = scenario.names
  scan = story.made.scan
  var text = "{names.scan(scan.id)}: {format_size(scan.size)}, ready at "
  text.add("{names.node(story.made.origin)} at {format_time(story.made.ready)}, ")
  text.add("due by {format_time(scan.deadline)}\n")
  text.add("  {describe_verdict(story, names)}\n")
  text.add(section("Itinerary", story.itinerary.map(leg => leg_row(leg, names))))
  text.add(section("History", story.records.map(record => history_row(record, scenario))))
  text
}

fn describe_verdict(story: Story, names: Names) -> Text {
  claim result.starts_with("MISSED DEADLINE") == not is_in_time(story.delivered_at, story.made.scan)

  match story.verdict() {
    :on_time(time) => "Delivered on time, at {format_time(time)}"
    :late(time) => {
      delay = format_delay(time - story.made.scan.deadline)
      "MISSED DEADLINE: delivered {delay} late, at {format_time(time)}"
    }
    :undelivered => {
      if story.holders.is_empty() { panic("the copy that has gone furthest is never dropped") }
      holders = story.holders.map(id => names.node(id)).join(", ")
      "MISSED DEADLINE: not delivered, and still held at {holders}"
    }
  }
}

fn section(title: Str, rows: [List<Text>]) -> Text {
  if rows.is_empty() { return "" }
  var text = "  {title}\n"
  for line in unicode.format_table(rows, []).lines() { text.add("    {line}\n") }
  text
}

fn leg_row(leg: Contact, names: Names) -> List<Text> {
  [
    "{format_time(leg.departs)} - {format_time(leg.arrives)}",
    "{leg.medium.name} {names.contact(leg.id)}",
    "{names.node(leg.from)} to {names.node(leg.to)}",
  ]
}

fn history_row(record: Record, scenario: Scenario) -> List<Text> {
  names = scenario.names
  sentence = match record.happening {
    :logged(at, event) => "{names.node(at)} {describe_event(event, scenario)}"
    :piece_lost(_, contact) => "The handover on {names.contact(contact.id)} fails"
    :reply_lost(_, contact) => "The reply on {names.contact(contact.id)} is lost"
  }

  [format_time(record.time), sentence]
}

fn describe_event(event: Event, scenario: Scenario) -> Text {
  names = scenario.names
  match event {
    :planned(decision) => {
      describe_decision(decision, scenario.submissions[Int(decision.piece)].scan, names)
    }
    :sent(_, contact) => "sends it to {names.node(contact.to)} on {names.contact(contact.id)}"
    :stored(_, contact) => "stores it from {names.contact(contact.id)}"
    :stored_before(_, contact) => {
      "gets it again from {names.contact(contact.id)}, and discards the repeat"
    }
    :delivered(_) => "takes delivery"
    :released(confirmation) => {
      "hears that {names.node(confirmation.holder)} has stored it, and drops its own copy"
    }
    :heard_canceled(contact) => "learns that {names.contact(contact)} is canceled"
  }
}

fn describe_decision(decision: Decision, scan: Scan, names: Names) -> Text {
  because = match decision.cause {
    :new_scan => ""
    :canceled(contact) => "knows that {names.contact(contact.id)} is canceled, and "
    :full(contact) => "has no room on {names.contact(contact.id)}, and "
    :better_route => "sees a better route, and "
    :unconfirmed(contact) => "has no confirmation of {names.contact(contact.id)}, and "
    :no_way_back(contact) => "can't get a confirmation of {names.contact(contact.id)}, and "
    :cannot_wait(contact) => "can't wait for a confirmation of {names.contact(contact.id)}, and "
  }

  purpose = if decision.is_spare { " for a spare copy" } else { "" }
  route = decision.route else return "{because}has no route{purpose}"
  legs = route.legs.map(leg => names.contact(leg.id)).join(" > ")
  warning = if route.arrives() > scan.deadline { " (too late)" } else { "" }
  "{because}plans {legs}{purpose}, to arrive at {format_time(route.arrives())}{warning}"
}
