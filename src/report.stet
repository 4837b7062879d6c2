// Tells what became of each scan: its itinerary, its changes of plan and whether it was in time.
import unicode
import ./network { Happening, Holding, Outcome, Record }
import ./planner { Cause, Decision }
import ./scenario { Names, Scenario, Submission }
import ./timetable { Contact, NodeId, Scan, ScanId }
import ./units { Time, format_delay, format_size, format_time }

pub data Report { text: Text, missed_deadlines: Int }

type Verdict = on_time(Time) | late(Time) | undelivered

// All that's known about one scan.
type Story {
  made: Submission,
  records: List<Record> = [],
  delivered_at: Time? = none,
  itinerary: List<Contact> = [],
  holders: List<NodeId> = [],
}

fn Story.verdict(self) -> Verdict {
  time = @delivered_at else return :undelivered
  if time <= @made.scan.deadline { :on_time(time) } else { :late(time) }
}

pub fn write(scenario: Scenario, outcome: Outcome) -> Report {
  stories = gather(scenario, outcome)
  var text = ""
  for story in stories { text.add("{tell(story, scenario.names)}\n") }

  late = stories.count(story => story.verdict() is :late(_))
  undelivered = stories.count(story => story.verdict() is :undelivered)
  on_time = stories.size - late - undelivered
  text.add("{stories.size.with_noun("scan")}: {on_time} on time, {late} late, ")
  text.add("{undelivered} not delivered\n")
  Report { text, missed_deadlines: late + undelivered }
}

fn gather(scenario: Scenario, outcome: Outcome) -> List<Story> {
  var stories = scenario.submissions.map(made => Story { made })
  for record in outcome.records {
    edit story = stories[Int(subject(record.happening) else continue)]
    if record.happening is :logged(_, :delivered(held)) {
      story.delivered_at = record.time
      story.itinerary = held.itinerary
    } else if story.delivered_at is none {
      story.records.push(record)
    }
  }

  // An undelivered scan's itinerary is that of the copy that got furthest.
  for holding in outcome.holdings {
    edit story = stories[Int(holding.held.scan.id)]
    story.holders.push(holding.node)
    if story.delivered_at is none and holding.held.hops() > story.itinerary.size {
      story.itinerary = holding.held.itinerary
    }
  }

  stories
}

// The scan whose plans this happening explains.
fn subject(happening: Happening) -> ScanId? {
  match happening {
    :logged(_, :planned(decision)) => decision.scan
    :logged(_, :delivered(held)) => held.scan.id
    :logged(_, _) => none
    :scan_lost(id, _) | :reply_lost(id, _) => id
  }
}

fn tell(story: Story, names: Names) -> Text {
  scan = story.made.scan
  var text = "{names.scan(scan.id)}: {format_size(scan.size)}, ready at "
  text.add("{names.node(story.made.origin)} at {format_time(story.made.ready)}, ")
  text.add("due by {format_time(scan.deadline)}\n")
  text.add("  {describe_verdict(story, names)}\n")
  text.add(section("Itinerary", story.itinerary.map(leg => leg_row(leg, names))))
  text.add(section("History", story.records.map(record => history_row(record, scan, names))))
  text
}

fn describe_verdict(story: Story, names: Names) -> Text {
  match story.verdict() {
    :on_time(time) => "Delivered on time, at {format_time(time)}"
    :late(time) => {
      delay = format_delay(time - story.made.scan.deadline)
      "MISSED DEADLINE: delivered {delay} late, at {format_time(time)}"
    }
    :undelivered => {
      if story.holders.is_empty() { panic("the copy that has gone furthest is never dropped") }
      holders = story.holders.map(id => names.node(id)).join(", ")
      "MISSED DEADLINE: not delivered, and still held at {holders}"
    }
  }
}

fn section(title: Str, rows: [List<Text>]) -> Text {
  if rows.is_empty() { return "" }
  var text = "  {title}\n"
  for line in unicode.format_table(rows, []).lines() { text.add("    {line}\n") }
  text
}

fn leg_row(leg: Contact, names: Names) -> List<Text> {
  [
    "{format_time(leg.departs)} - {format_time(leg.arrives)}",
    "{leg.medium.name} {names.contact(leg.id)}",
    "{names.node(leg.from)} to {names.node(leg.to)}",
  ]
}

fn history_row(record: Record, scan: Scan, names: Names) -> List<Text> {
  sentence = match record.happening {
    :logged(at, :planned(decision)) => "{names.node(at)} {describe_decision(decision, scan, names)}"
    :logged(_, _) => panic("a history has only plans and losses")
    :scan_lost(_, contact) => "The handover on {names.contact(contact.id)} fails"
    :reply_lost(_, contact) => "The reply on {names.contact(contact.id)} is lost"
  }

  [format_time(record.time), sentence]
}

fn describe_decision(decision: Decision, scan: Scan, names: Names) -> Text {
  because = match decision.cause {
    :new_scan => ""
    :canceled(contact) => "knows that {names.contact(contact.id)} is canceled, and "
    :full(contact) => "has no room on {names.contact(contact.id)}, and "
    :better_route => "sees a better route, and "
    :unconfirmed(contact) => "has no confirmation of {names.contact(contact.id)}, and "
    :no_way_back(contact) => "can't get a confirmation of {names.contact(contact.id)}, and "
  }

  purpose = if decision.cause is :no_way_back(_) { " for a spare copy" } else { "" }
  route = decision.route else return "{because}has no route{purpose}"
  legs = route.legs.map(leg => names.contact(leg.id)).join(" > ")
  warning = if route.arrives() > scan.deadline { " (too late)" } else { "" }
  "{because}plans {legs}{purpose}, to arrive at {format_time(route.arrives())}{warning}"
}
