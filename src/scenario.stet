// Reads a scenario: the nodes, their timetable, the scans and what will go wrong.
import random
import ./timetable { Contact, ContactId, Medium, NodeId, Piece, PieceId, Scan, ScanId }
import ./units { ByteCount, Time, format_size, format_time, parse_size, parse_time }

// A scan and the pieces that it travels in, with where and when it's made.
pub data Submission { scan: Scan, pieces: List<Piece>, origin: NodeId, ready: Time }
  where not pieces.is_empty()

pub fn Submission.is_cut(self) -> Bool { @pieces.size > 1 }

const max_pieces = 1000

// A cancellation is posted at one node, from which the news has to travel.
pub data Notice { contact: ContactId, node: NodeId, time: Time }

// A contact can carry only this much. Its sender finds out at `time`, and no other node does.
pub data Reduction { contact: Contact, time: Time, capacity: ByteCount }
  where time <= contact.departs and capacity < contact.capacity

pub type Fault =
  | canceled(ContactId)
  | cargo_lost(ContactId)
  | scan_lost(ContactId, ScanId)
  | piece_lost(ContactId, PieceId)
  | reply_lost(ContactId)

// Each id is a position in its list of names, and in `contacts` or `submissions`.
pub data Names { nodes: List<Text>, contacts: List<Text>, scans: List<Text> }

pub fn Names.node(self, id: NodeId) -> Str { @nodes[Int(id)] }
pub fn Names.contact(self, id: ContactId) -> Str { @contacts[Int(id)] }
pub fn Names.scan(self, id: ScanId) -> Str { @scans[Int(id)] }

pub data Scenario {
  names: Names,
  office: NodeId,
  contacts: List<Contact>,
  submissions: List<Submission>,
  notices: List<Notice>,
  reductions: List<Reduction> = [],
  faults: Set<Fault>,
}

pub type Percent = Int where 0 <= it <= 100

// Each contact loses its cargo with this chance, and so does each radio window its reply.
pub fn Scenario.add_random_losses(edit self, chance: Percent, seed: Int) {
  var rng = random.new(seed)
  for contact in @contacts {
    if rng.below(100) < chance { _ = @faults.add(:cargo_lost(contact.id)) }
    if contact.medium is :radio and rng.below(100) < chance {
      _ = @faults.add(:reply_lost(contact.id))
    }
  }
}

pub data ScenarioError { line_number: Int?, message: Text }

// Lines may come in any order, so they're read in passes: a name is declared in an earlier pass
// than any that uses it.
table Keyword | word: Str    | pass: Int | usage: Str {
  office      | "office"     | 0         | "NODE"
  relay       | "relay"      | 0         | "NODE..."
  split       | "split"      | 0         | "SIZE"
  ferry       | "ferry"      | 1         | "NAME FROM TO DEPARTS ARRIVES CAPACITY"
  radio       | "radio"      | 1         | "NAME FROM TO OPENS CLOSES CAPACITY"
  scan        | "scan"       | 1         | "NAME NODE READY DEADLINE SIZE"
  cancel      | "cancel"     | 2         | "CONTACT [NODE TIME]"
  reduce      | "reduce"     | 2         | "CONTACT TIME CAPACITY"
  lose        | "lose"       | 2         | "CONTACT [SCAN [PIECE]]"
  lose_reply  | "lose-reply" | 2         | "RADIO"
}

type Line { number: Int, keyword: Keyword, fields: List<Text> }

// What's wrong with a line.
type Mistake { message: Text }

// The names of one kind of thing, numbered as they're declared.
type Register { kind: Text, positions: Map<Text, Int> = Map() }

fn Register.declare(edit self, name: Str) -> Int {
  if @positions.has(name) {
    fail Mistake { message: "there's already a {@kind} named {name}" }
  }

  position = @positions.size
  @positions[name] = position
  position
}

fn Register.find(self, name: Str) -> Int {
  @positions.get(name) else fail Mistake { message: "there's no {@kind} named {name}" }
}

type Draft {
  node_names: Register = Register { kind: "node" },
  contact_names: Register = Register { kind: "contact" },
  scan_names: Register = Register { kind: "scan" },
  office: NodeId? = none,
  piece_size: ByteCount? = none,
  piece_count: Int = 0,
  contacts: List<Contact> = [],
  submissions: List<Submission> = [],
  notices: List<Notice> = [],
  reductions: Map<ContactId, Reduction> = Map(),
  faults: Set<Fault> = Set(),
}

pub fn parse(text: Str) -> Scenario {
  var draft = Draft {}
  for line in read_lines(text).sorted_by(line => line.keyword.pass) {
    draft.add(line.keyword, line.fields) catch mistake {
      fail ScenarioError { line_number: line.number, message: mistake.message }
    }
  }

  office = draft.office else fail ScenarioError { line_number: none, message: "there's no office" }
  Scenario {
    names: Names {
      nodes: draft.node_names.positions.keys(),
      contacts: draft.contact_names.positions.keys(),
      scans: draft.scan_names.positions.keys(),
    },
    office,
    contacts: draft.contacts,
    submissions: draft.submissions,
    notices: draft.notices,
    reductions: draft.reductions.values(),
    faults: draft.faults,
  }
}

fn read_lines(text: Str) -> List<Line> {
  var lines = List<Line>()
  lf_text = text.replace("\r\n", "\n").replace("\r", "\n")
  for index, line in lf_text.trim_prefix("\u{feff}").lines() {
    number = index + 1
    words = line.cut('#').0.words().map(word => Text(word))
    first = words.first() else continue

    // Names are printed in the report, where these could take over a terminal.
    if words.any(word => word.char_list().any(char => char.is_unsafe_to_print())) {
      fail ScenarioError { line_number: number, message: "there's a control character" }
    }

    keyword = Keyword.all.first_where(keyword => keyword.word == first) else {
      known = Keyword.all.map(keyword => keyword.word).join(", ")
      fail ScenarioError { line_number: number, message: "expected one of {known}, not {first}" }
    }

    lines.push(Line { number, keyword, fields: words[1..] })
  }

  lines
}

fn Draft.add(edit self, keyword: Keyword, fields: [Text]) {
  match (keyword, fields) {
    (:office, [name]) => {
      if @office is not none { fail Mistake { message: "there's already an office" } }
      @office = NodeId(@node_names.declare(name))
    }
    (:relay, [_, ..]) => for name in fields { _ = @node_names.declare(name) }
    (:split, [size]) => {
      if @piece_size is not none { fail Mistake { message: "there's already a split" } }
      @piece_size = read_size(size)
      if @piece_size == 0 { fail Mistake { message: "a piece can't be empty" } }
    }
    (:ferry, [_, _, _, _, _, _]) => @add_contact(:ferry, fields)
    (:radio, [_, _, _, _, _, _]) => @add_contact(:radio, fields)
    (:scan, [name, node, ready, deadline, size]) => {
      id = ScanId(@scan_names.declare(name))
      scan = Scan { id, size: read_size(size), deadline: read_time(deadline) }
      if scan.size == 0 { fail Mistake { message: "a scan can't be empty" } }
      pieces = @cut(scan)
      @submissions.push(Submission { scan, pieces, origin: @node(node), ready: read_time(ready) })
    }
    (:cancel, [name]) => _ = @faults.add(:canceled(@contact(name)))
    (:cancel, [name, node, time]) => {
      contact = @contact(name)
      _ = @faults.add(:canceled(contact))
      @notices.push(Notice { contact, node: @node(node), time: read_time(time) })
    }
    (:reduce, [name, time, size]) => @add_reduction(name, read_time(time), read_size(size))
    (:lose, [name]) => _ = @faults.add(:cargo_lost(@contact(name)))
    (:lose, [name, scan]) => {
      _ = @faults.add(:scan_lost(@contact(name), ScanId(@scan_names.find(scan))))
    }
    (:lose, [name, scan, number]) => {
      _ = @faults.add(:piece_lost(@contact(name), @piece(scan, number)))
    }
    (:lose_reply, [name]) => {
      contact = @contact(name)
      if @contacts[Int(contact)].medium is not :radio {
        fail Mistake { message: "only a radio window has a reply, and {name} is a ferry" }
      }

      _ = @faults.add(:reply_lost(contact))
    }
    else => fail Mistake { message: "expected {keyword.word} {keyword.usage}" }
  }
}

fn Draft.cut(edit self, scan: Scan) -> List<Piece> {
  size = @piece_size else scan.size
  if scan.size.ceil_div(size) > max_pieces {
    fail Mistake { message: "a scan can't have over {max_pieces.with_commas()} pieces" }
  }

  pieces = scan.cut(size, PieceId(@piece_count))
  @piece_count += pieces.size
  pieces
}

fn Draft.add_contact(edit self, medium: Medium, fields: [Text]) {
  require fields.size == 6

  id = ContactId(@contact_names.declare(fields[0]))
  (from, to) = (@node(fields[1]), @node(fields[2]))
  (departs, arrives) = (read_time(fields[3]), read_time(fields[4]))
  if from == to {
    fail Mistake { message: "a contact has to join two different nodes" }
  }

  if arrives <= departs {
    fail Mistake { message: "a contact has to end after it starts (01:00+1 is on the next day)" }
  }

  @contacts.push(Contact { id, medium, from, to, departs, arrives, capacity: read_size(fields[5]) })
}

fn Draft.add_reduction(edit self, name: Str, time: Time, capacity: ByteCount) {
  contact = @contacts[Int(@contact(name))]
  if @reductions.has(contact.id) { fail Mistake { message: "{name} is already reduced" } }
  if time > contact.departs {
    fail Mistake { message: "{name} can't be reduced after {format_time(contact.departs)}" }
  }

  if capacity >= contact.capacity {
    fail Mistake {
      message: "{name} has to be reduced to less than {format_size(contact.capacity)}",
    }
  }

  @reductions[contact.id] = Reduction { contact, time, capacity }
}

fn Draft.node(self, name: Str) -> NodeId { NodeId(@node_names.find(name)) }

fn Draft.contact(self, name: Str) -> ContactId { ContactId(@contact_names.find(name)) }

fn Draft.piece(self, scan: Str, number: Str) -> PieceId {
  made = @submissions[@scan_names.find(scan)]
  if not made.is_cut() {
    fail Mistake { message: "{scan} travels whole, so it has no pieces" }
  }

  if number.parse_digits(10) is some(position) and 1 <= position <= made.pieces.size {
    return made.pieces[Int(position) - 1].id
  }

  fail Mistake { message: "expected a piece from 1 to {made.pieces.size}, not {number}" }
}

fn read_time(text: Str) -> Time {
  parse_time(text) else fail Mistake { message: "expected a time such as 08:30+1, not {text}" }
}

fn read_size(text: Str) -> ByteCount {
  parse_size(text) else fail Mistake { message: "expected a size such as 400kB, not {text}" }
}
