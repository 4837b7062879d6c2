import ./network
import ./samples { busy_world }

test "a scan is marked as missed unless the office had it by its deadline" (
  seed: u32,
  is_verbose: Bool,
) {
  world = busy_world(seed)
  outcome = network.run(world)
  report = write(world, outcome, is_verbose)
  paragraphs = report.text.split_text("\n\n").list()
  var missed = 0
  for at, made in world.submissions {
    was_in_time = outcome.records.any(
      record => record.time <= made.scan.deadline
        and record.happening is :logged(_, :delivered(held))
        and held.piece.scan == made.scan
    )

    expect paragraphs[at].starts_with("S{at}: ")
    expect paragraphs[at].contains("MISSED DEADLINE") == not was_in_time
    if not was_in_time { missed += 1 }
  }

  expect report.missed_deadlines == missed

  delivered = outcome.records.count(record => record.happening is :logged(_, :delivered(_)))
  total = world.submissions.size
  (on_time, undelivered) = (total - missed, total - delivered)
  expect report.text.ends_with(
    ": {on_time} on time, {delivered - on_time} late, {undelivered} not delivered\n"
  )
}

// The names of the contacts in a scan's itinerary.
fn printed_legs(paragraph: Str) -> List<Text> {
  paragraph.lines().filter_map(line => match line.words().list()[..] {
    [_, "-", _, _, name, ..] => Text(name)
    else => none
  })
}

test "an itinerary is the delivered copy's, or else that of a copy with most hops" (seed: u32) {
  world = busy_world(seed)
  outcome = network.run(world)
  paragraphs = write(world, outcome, is_verbose: false).text.split_text("\n\n").list()
  for at, made in world.submissions {
    delivered = outcome.records.filter_map(
      record => if record.happening is :logged(_, :delivered(held))
          and held.piece.scan == made.scan {
        held
      } else {
        none
      }
    )

    left = outcome.holdings
      .filter(holding => holding.held.piece.scan == made.scan)
      .map(holding => holding.held)

    furthest = left.filter(held => left.all(other => other.itinerary.size <= held.itinerary.size))
    expected = if delivered.is_empty() { furthest } else { delivered }
    expect expected.any(
      held => held.itinerary.map(leg => Text(world.names.contact(leg.id)))
        == printed_legs(paragraphs[at])
    )
  }
}

test "a history has a scan's plans, losses and repeats until it's delivered" (seed: u32) {
  world = busy_world(seed)
  outcome = network.run(world)
  for story in gather(world, outcome, is_verbose: false) {
    id = story.made.pieces[0].id
    var expected = List<Record>()
    for record in outcome.records {
      match record.happening {
        :logged(_, :delivered(held)) if held.piece.id == id => break
        :logged(_, :planned(decision)) if decision.piece.id == id => expected.push(record)
        :piece_lost(scan, _) | :reply_lost(scan, _) if scan == id => expected.push(record)
        :logged(_, :stored_before(scan, _)) if scan == id => expected.push(record)
        else => {}
      }
    }

    expect story.trails[0].records == expected
  }
}

// spares.tests checks which plans are for spares.
test "a plan is said to be for a spare copy just if it is" (seed: u32) {
  world = busy_world(seed)
  for record in network.run(world).records {
    if record.happening is :logged(_, :planned(decision)) {
      expect history_row(record, world.names)[1].contains("for a spare copy") == decision.is_spare
    }
  }
}

test "a history accounts for each handover that wasn't stored, until the delivery" (seed: u32) {
  world = busy_world(seed)
  outcome = network.run(world)
  for story in gather(world, outcome, is_verbose: false) {
    for record in outcome.records {
      :logged(_, :sent(id, contact)) = record.happening else continue
      if id != story.made.pieces[0].id { continue }
      if story.trails[0].delivered_at is some(time) and time <= contact.arrives { continue }
      was_stored = outcome.records.has(Record {
        time: contact.arrives,
        happening: :logged(contact.to, :stored(id, contact)),
      })

      is_explained = story.trails[0].records.any(line => match line.happening {
        :piece_lost(_, by) | :logged(_, :stored_before(_, by)) => by == contact
        else => false
      })

      expect was_stored != is_explained
    }
  }
}

test describe_pieces {
  [2]                         => "piece 2"
  [1, 2]                      => "pieces 1-2"
  [1, 3, 4]                   => "pieces 1, 3-4"
  [1, 2, 3, 5, 7, 8, 9, 1000] => "pieces 1-3, 5, 7-9, 1000"
}
