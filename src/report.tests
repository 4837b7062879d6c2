import ./network
import ./samples { busy_world, cut_world, each_world }

// The office had a copy of each of the scan's pieces by this time.
fn had_all(outcome: Outcome, made: Submission, time: Time) -> Bool {
  made.pieces.all(
    piece => outcome.records.any(
      record => record.time <= time
        and record.happening is :logged(_, :delivered(held))
        and held.piece == piece
    )
  )
}

test "a scan is marked as missed unless the office had all of it by its deadline" (
  seed: u32,
  is_verbose: Bool,
) {
  world = each_world(seed)
  outcome = network.run(world)
  report = write(world, outcome, is_verbose)
  paragraphs = report.text.split_text("\n\n").list()
  var missed = 0, delivered = 0
  for at, made in world.submissions {
    was_in_time = had_all(outcome, made, made.scan.deadline)
    expect paragraphs[at].starts_with("S{at}: ")
    expect paragraphs[at].contains("MISSED DEADLINE") == not was_in_time
    if not was_in_time { missed += 1 }

    verdict = paragraphs[at].lines()[1]
    if outcome.records.first_where(record => had_all(outcome, made, record.time)) is some(last) {
      expect verdict.ends_with(", at {format_time(last.time)}")
      delivered += 1
    } else {
      expect verdict.contains("not delivered")
    }
  }

  expect report.missed_deadlines == missed

  total = world.submissions.size
  (on_time, undelivered) = (total - missed, total - delivered)
  expect report.text.ends_with(
    ": {on_time} on time, {delivered - on_time} late, {undelivered} not delivered\n"
  )
}

// The numbers in a text such as "pieces 1, 3-4".
fn numbers_in(label: Str) -> List<Int> {
  var numbers = List<Int>()
  for run in label.replace(",", "").words().list()[1..] {
    (first, last) = run.cut('-')
    (some(low), some(high)) = (first.to_int(), (last else first).to_int()) else panic("not a range")
    for number in low..=high { numbers.push(number) }
  }

  numbers
}

test "a cut scan's history gives each piece its own lines, in order" (seed: u32, is_verbose: Bool) {
  world = cut_world(seed)
  for story in gather(world, network.run(world), is_verbose) {
    if not story.made.is_cut() { continue }
    rows = history_rows(story, world.names)
    expect rows.map(row => (copy row[0], numbers_in(row[1])[0])).is_sorted()
    for at, trail in story.trails {
      expect rows
          .filter(row => numbers_in(row[1]).has(at + 1))
          .map(row => [row[0], row[2]].map(cell => Text(cell)))
        == trail.records.map(record => history_row(record, world.names))
    }

    // No two groups in a minute have the same lines.
    groups = rows.chunks_by(row => copy row[..2]).map(group => group.map(row => row[0] + row[2]))
    expect Set.of(groups).size == groups.size
  }
}

// The names of the contacts in a scan's itinerary.
fn printed_legs(paragraph: Str) -> List<Text> {
  paragraph.lines().filter_map(line => match line.words().list()[..] {
    [_, "-", _, _, name, ..] => Text(name)
    else => none
  })
}

test "an itinerary is the delivered copy's, or else that of a copy with most hops" (seed: u32) {
  world = busy_world(seed)
  outcome = network.run(world)
  paragraphs = write(world, outcome, is_verbose: false).text.split_text("\n\n").list()
  for at, made in world.submissions {
    delivered = outcome.records.filter_map(
      record => if record.happening is :logged(_, :delivered(held))
          and held.piece.scan == made.scan {
        held
      } else {
        none
      }
    )

    left = outcome.holdings
      .filter(holding => holding.held.piece.scan == made.scan)
      .map(holding => holding.held)

    furthest = left.filter(held => left.all(other => other.itinerary.size <= held.itinerary.size))
    expected = if delivered.is_empty() { furthest } else { delivered }
    expect expected.any(
      held => held.itinerary.map(leg => Text(world.names.contact(leg.id)))
        == printed_legs(paragraphs[at])
    )
  }
}

test "a history has a piece's plans, losses and repeats until it's delivered" (seed: u32) {
  world = each_world(seed)
  outcome = network.run(world)
  for id, trail in follow_pieces(outcome, is_verbose: false) {
    var expected = List<Record>()
    for record in outcome.records {
      match record.happening {
        :logged(_, :delivered(held)) if held.piece.id == id => break
        :logged(_, :planned(decision)) if decision.piece.id == id => expected.push(record)
        :piece_lost(piece, _) | :reply_lost(piece, _) if piece == id => expected.push(record)
        :logged(_, :stored_before(piece, _)) if piece == id => expected.push(record)
        else => {}
      }
    }

    expect trail.records == expected
  }
}

// copy_model.tests checks which plans are for spares.
test "a plan is said to be for a spare copy just if it is" (seed: u32) {
  world = busy_world(seed)
  for record in network.run(world).records {
    if record.happening is :logged(_, :planned(decision)) {
      expect history_row(record, world.names)[1].contains("for a spare copy") == decision.is_spare
    }
  }
}

test "a history accounts for each handover that wasn't stored, until the delivery" (seed: u32) {
  world = each_world(seed)
  outcome = network.run(world)
  for piece, trail in follow_pieces(outcome, is_verbose: false) {
    for record in outcome.records {
      :logged(_, :sent(id, contact)) = record.happening else continue
      if id != piece { continue }
      if trail.delivered_at is some(time) and time <= contact.arrives { continue }
      was_stored = outcome.records.has(Record {
        time: contact.arrives,
        happening: :logged(contact.to, :stored(id, contact)),
      })

      is_explained = trail.records.any(line => match line.happening {
        :piece_lost(_, by) | :logged(_, :stored_before(_, by)) => by == contact
        else => false
      })

      expect was_stored != is_explained
    }
  }
}

test describe_pieces {
  [2]                         => "piece 2"
  [1, 2]                      => "pieces 1-2"
  [1, 3, 4]                   => "pieces 1, 3-4"
  [1, 2, 3, 5, 7, 8, 9, 1000] => "pieces 1-3, 5, 7-9, 1000"
}
