// Plays generated scripts, and judges each transcript by its text alone, against a plain map.
import random
import ./helpers { link_line, link_word, names, pick, transcript_of, words_of }
import ./network { Link }

const all_offices: List<Text> = ["oslo", "Oslo", "lima", "rome", "kyiv", "bern", "doha"]

// `up` is here twice to offset the three kinds of outage, so that more edits complete, and fewer
// commands are just refused behind one that's in progress.
const link_choices: List<Link> = [:up, :up, :down, :slow, :read_only]

type OfficeCount = Size where 1 <= it <= 7
type Rate = Int where 0 <= it <= 60

type Action =
  | add(u8)
  | delete(u8)
  | lookup(u8)
  | list
  | set_link(office: u8, link: u8)
  | compare(u8?)
  | repair(u8?)
  | peer_repair(office: u8, source: u8)

type Actions = List<Action> where it.size <= 40

data Clause { version: Int = 0, wording: Text? = none }
type Library = Map<Text, Clause>

// The version of the names just above each of `names`, and of those at the start, under "".
type Gaps = Map<Text, Int>

// An edit in progress, and what it will make of the library.
data Pending {
  title: Text,
  name: Text,
  is_deletion: Bool,
  write: Text,
  library: Library,
  gaps: Gaps,
}

type Model {
  offices: List<Text>,
  links: Map<Text, Link>,
  library: Library = Map.of(names, name => (name, Clause {})),
  gaps: Gaps = Map.of([""] + names, name => (name, 0)),
  edits: Int = 0,
  pending: Pending? = none,
  directories: Map<Text, List<Text>>,  // The words of each office's line in `show`.
}

fn Clause.cell(self) -> Text {
  "{if @wording is none { "gap" } else { "entry" }}:v{@version}"
}

fn Model.is_majority(self, offices: [Text]) -> Bool { offices.size > @offices.size / 2 }
fn Model.writable(self) -> List<Text> { @offices.filter(office => @links[office] is :up) }

fn Model.readable(self) -> List<Text> {
  @offices.filter(office => @links[office] is :up | :read_only)
}

fn in_words(offices: [Text]) -> Text {
  var text = if offices.is_empty() { "no office" } else { "" }
  for at, office in offices {
    if at > 0 {
      text.add(if at == offices.size - 1 { " and " } else { ", " })
    }

    text.add(office)
  }

  text
}

fn Model.too_few(self, offices: [Text]) -> Text {
  "{in_words(offices)} replied, which isn't a majority of {@offices.size}"
}

fn Model.see_offices(edit self, lines: [Text]) {
  expect lines.size == @offices.size
  for at, office in @offices {
    words = words_of(lines[at])
    expect words[0] == office and words[1] == link_word(@links[office])
    @directories[office] = words[2..]
  }
}

// What `show` had at this office for a name, or for "(start)" or "(end)".
fn Model.shown(self, office: Text, name: Text) -> Text {
  var gap = ""
  for word in @directories[office] {
    (entry, some(version)) = word.cut(':') else {
      gap = "gap:{word.trim_chars(ascii_set("()"))}"
      continue
    }

    if name == "(end)" { continue }
    if entry == name { return "entry:{version}" }
    if name == "(start)" or entry > name { break }
  }

  gap
}

// Checks a table of votes, and returns the name and the verdict of each row.
fn Model.check_table(self, lines: [Text], is_read: Bool) -> List<(Text, Text)> {
  expect words_of(lines[0]) == @offices
  var rows = List<(Text, Text)>()
  for line in lines[1..] {
    words = words_of(line.replace("gap v", "gap:v").replace("entry v", "entry:v"))
    name = words[0]
    is_edge = name is "(start)" | "(end)"
    cells = words[if is_edge { 1 } else { 2 }..]
    votes = cells.filter(cell => cell != "-")
    expect cells.size == @offices.size and @is_majority(votes)

    // A deletion's votes are from before it wrote, so `show` no longer has them.
    for at, office in @offices {
      if is_read and cells[at] != "-" {
        expect @readable().has(office) and cells[at] == @shown(office, name)
      }
    }

    if not is_edge {
      newest = votes.max_by(cell => cell.cut('v').1?.to_int() else -1) else panic("a majority")
      expect newest == @library[name].cell()
        or (is_read and @pending is some(next) and newest == next.library[name].cell())
      expect words[1] == if newest.starts_with("entry") { "live" } else { "absent" }
    }

    rows.push((name, if is_edge { "" } else { words[1] }))
  }

  listed = rows.map(row => row.0)
  expect listed == (["(start)"] + names + ["(end)"]).filter(name => listed.has(name))
  rows
}

fn live_names(library: Library) -> List<Text> {
  names.filter(name => library[name].wording is not none)
}

fn Model.allowed(self) -> List<Library> { [@library, @pending?.library else @library] }

fn Model.check_read(self, name: Text?, lines: [Text]) {
  if not @is_majority(@readable()) {
    expect lines == ["no answer: {@too_few(@readable())}"]
    return
  }

  rows = @check_table(lines[1..], is_read: true)
  if name is some(asked) {
    expect rows.size == 1 and rows[0].0 == asked
    expect @allowed().any(library => match library[asked] {
      Clause { version, wording: some(wording) } =>
        lines[0] == "{asked} is live at v{version}: {wording}" and rows[0].1 == "live"
      Clause { version, wording: none } =>
        lines[0] == "{asked} is absent at v{version}" and rows[0].1 == "absent"
    })
  } else {
    live = rows.filter(row => row.1 == "live").map(row => row.0)
    expect @allowed().any(library => live_names(library) == live)
    expect rows.last()?.0 == "(end)"
    expect lines[0] == match live {
      [] => "0 clauses"
      [only] => "1 clause: {only}"
      else => "{live.size} clauses: {live.join(" ")}"
    }
  }
}

fn Model.neighbors(self, name: Text) -> (Text?, Text?) {
  live = live_names(@library)
  (live.filter(other => other < name).last(), live.filter(other => other > name).first())
}

fn Model.check_edit(edit self, name: Text, wording: Text?, lines: [Text]) {
  if @pending is some(pending) {
    expect lines == ["refused: {pending.title} is still in progress"]
    return
  }

  @edits += 1
  is_deletion = wording is none
  (below, above) = @neighbors(name)
  var library = @library
  for other in names {
    is_in_gap = (below else "") < other and (above is not some(high) or other < high)
    if other == name or (is_deletion and is_in_gap) {
      library[other] = Clause { version: @edits, wording }
    }
  }

  var gaps = @gaps
  for other in [""] + names {
    is_in_gap = (below else "") <= other and (above is not some(high) or other < high)
    if is_deletion and is_in_gap { gaps[other] = @edits }
  }

  title = "v{@edits} ({if is_deletion { "delete" } else { "add" }} {name})"
  gap = "a gap from {below else "the start"} to {above else "the end"}"
  write = if is_deletion { gap } else { "the entry" }
  @pending = Pending { title, name, is_deletion, write, library, gaps }
  named = @check_status(lines)
  if @pending is not none {
    expect named == if lines[0].contains("looking") { @readable() } else { @writable() }
  }
}

// Checks what's said of the edit in progress, and returns the offices that are named.
fn Model.check_status(edit self, lines: [Text]) -> List<Text> {
  pending = copy @pending else {
    expect lines.is_empty()
    return []
  }

  words = words_of(lines[0].replace(",", ""))
  named = @offices.filter(office => words.has(office))
  if lines[0].contains("looking") {
    expect pending.is_deletion and not @is_majority(named) and not @is_majority(@readable())
    expect lines == ["{pending.title} is in progress: looking for neighbors, but {@too_few(named)}"]
    return named
  }

  for office in named {
    for name, clause in pending.library {
      if clause.version == @edits { expect @shown(office, name) == clause.cell() }
    }
  }

  confirmed = "{in_words(named)} confirmed {pending.write}"
  if not @is_majority(named) {
    expect lines == ["{pending.title} is in progress: {confirmed}"]
    expect @writable().all(office => named.has(office))
    return named
  }

  expect lines[0] == "{pending.title} is complete: {confirmed}"
  if pending.is_deletion { @check_search(pending.name, lines[1..]) } else { expect lines.size == 1 }
  @library = pending.library
  @gaps = pending.gaps
  @pending = none
  named
}

fn Model.check_search(self, name: Text, lines: [Text]) {
  was_absent = @library[name].wording is none
  expect lines[0] == "the votes before it wrote:"
  expect (lines.last() == "{name} was already absent") == was_absent

  rows = @check_table(lines[1..lines.size - Int(was_absent)], is_read: false)
  (below, above) = @neighbors(name)
  expect rows.first()?.0 == (below else "(start)") and rows.last()?.0 == (above else "(end)")
  expect was_absent or rows.has((name, "live"))
}

// What `show` would have for an office that had missed no edit.
fn Model.full_directory(self) -> List<Text> {
  var words: List<Text> = ["(v{@gaps[""]})"]
  for name in live_names(@library) {
    words.append(["{name}:v{@library[name].version}", "(v{@gaps[name]})"])
  }

  words
}

fn Model.differences(self, office: Text) -> List<List<Text>> {
  var rows = List<List<Text>>()
  for name in names {
    (held, current) = (@shown(office, name), @library[name].cell())
    kind = match (held.starts_with("entry"), current.starts_with("entry")) {
      (false, true) => "missing"
      (true, true) if held != current => "outdated"
      (true, false) => "retired"
      else => continue
    }

    rows.push([name, kind, held.replace(":", " "), current.replace(":", " ")])
  }

  rows
}

fn Model.how_behind(self, office: Text) -> List<Text> {
  rows = @differences(office)
  if rows.is_empty() { return ["{office} is behind v{@edits}: only gaps differ"] }

  kinds = ["missing", "outdated", "retired"]
  counts = kinds.map(kind => "{rows.count(row => row[1] == kind)} {kind}").join(", ")
  ["{office} is behind v{@edits}: {counts}", "{office} majority"] + rows.map(row => row.join(" "))
}

// The report on one office, without its padding.
fn Model.checkup(edit self, office: Text, is_repair: Bool) -> List<Text> {
  if not @readable().has(office) { return ["{office} didn't reply"] }
  if @directories[office] == @full_directory() { return ["{office} is up to date at v{@edits}"] }

  lines = @how_behind(office)
  if not is_repair { return lines }
  if not @writable().has(office) { return lines + ["{office} didn't confirm the repair"] }

  @directories[office] = @full_directory()
  lines + ["{office} is repaired to v{@edits}"]
}

fn Model.checkups(edit self, chosen: u8?, is_repair: Bool) -> List<Text> {
  if @pending is some(pending) { return ["refused: {pending.title} is still in progress"] }
  if not @is_majority(@readable()) { return ["no answer: {@too_few(@readable())}"] }

  taken: List<Text> = if chosen is some(number) { [pick(@offices, number)] } else { @offices }
  taken.flat_map(office => @checkup(office, is_repair))
}

fn Model.shown_version(self, office: Text, name: Text) -> Int {
  @shown(office, name).cut('v').1?.to_int() else panic("a cell has a version")
}

// A name with "+" after it is in the gap just above that name.
fn Model.has_newer(self, office: Text, source: Text) -> Bool {
  probes = ["(start)"] + names + names.map(name => "{name}+")
  probes.any(name => @shown_version(office, name) > @shown_version(source, name))
}

fn Model.peer_repair(edit self, office: Text, source: Text) -> Text {
  if @pending is some(pending) { return "refused: {pending.title} is still in progress" }
  if not @readable().has(source) { return "{source} didn't reply" }
  if not @readable().has(office) { return "{office} didn't reply" }
  if @directories[office] == @directories[source] { return "{office} already matches {source}" }
  if @has_newer(office, source) { return "{office} has something newer than {source}" }
  if not @writable().has(office) { return "{office} didn't confirm the repair" }

  @directories[office] = @directories[source]
  "{office} now matches {source}"
}

// There have to be at least two offices.
fn pick_two(offices: [Text], first: u8, second: u8) -> (Text, Text) {
  office = pick(offices, first)
  (office, pick(offices.filter(other => other != office), second))
}

fn line_for(action: Action, at: Int, offices: [Text]) -> Text {
  match action {
    :add(name) => "add {pick(names, name)} Wording #{at}, in FULL."
    :delete(name) => "delete {pick(names, name)}"
    :lookup(name) => "lookup {pick(names, name)}"
    :list => "list"
    :set_link(office, link) => link_line(pick(link_choices, link), pick(offices, office))
    :compare(none) => "compare"
    :compare(some(office)) => "compare {pick(offices, office)}"
    :repair(none) => "repair"
    :repair(some(office)) => "repair {pick(offices, office)}"
    :peer_repair(first, second) => {
      (office, source) = pick_two(offices, first, second)
      "repair {office} from {source}"
    }
  }
}

// Each command is followed by `show`, which its votes and confirmations have to agree with.
fn check_script(office_count: Size, faults: Faults, drawn: [Action]) {
  // A lone office has no other to be repaired from, and the parser would refuse the script.
  actions = drawn.filter(action => office_count > 1 or action is not :peer_repair(_, _))
  offices = copy all_offices[..office_count]
  var text = "offices {offices.join(" ")}\n"
  for at, action in actions { text.add("{line_for(action, at, offices)}\nshow\n") }

  output = "\n{transcript_of(text, faults)}"
  (body, some(summary)) = output.cut_text("\n\n") else panic("a summary follows a blank line")
  blocks = body.split_text("\n> ").map(block => block.lines().map(line => "{line}"))[1..]
  expect blocks.size == 2 * actions.size

  var model = Model {
    offices,
    links: Map.of(offices, office => (office, Link.up)),
    directories: Map.of(offices, office => (office, words_of("(v0)"))),
  }

  for at, action in actions {
    (block, shown) = (blocks[2 * at], blocks[2 * at + 1])
    expect block[0] == line_for(action, at, offices) and shown[0] == "show"
    if action is :set_link(office, link) {
      model.links[pick(offices, office)] = pick(link_choices, link)
    }

    var predicted = copy model
    model.see_offices(shown[1..])
    match action {
      :add(name) => model.check_edit(pick(names, name), "Wording #{at}, in FULL.", block[1..])
      :delete(name) => model.check_edit(pick(names, name), none, block[1..])
      :lookup(name) => model.check_read(pick(names, name), block[1..])
      :list => model.check_read(none, block[1..])
      :set_link(_, _) => _ = model.check_status(block[1..])
      :compare(chosen) | :repair(chosen) => {
        lines = predicted.checkups(chosen, is_repair: action is :repair(_))
        expect block[1..].map(line => words_of(line).join(" ")) == lines
        expect model.directories == predicted.directories
      }
      :peer_repair(first, second) => {
        (office, source) = pick_two(offices, first, second)
        expect block[1..] == [predicted.peer_repair(office, source)]
        expect model.directories == predicted.directories
      }
    }
  }

  closing = summary.lines().map(line => "{line}")
  _ = model.check_status(closing[..closing.size - 1])
  expect closing[closing.size - 1].starts_with("messages: ")
}

test "a transcript agrees with a plain map, and with each office's own directory" (
  office_count: OfficeCount,
  seed: Int,
  loss: Rate,
  repeats: Rate,
  actions: Actions,
) {
  check_script(office_count, Faults { seed, loss, repeats }, actions)
}

// Generated lists are short, so they seldom leave ghosts and then read them.
test "so does a long one, with any number of offices" {
  office_count = Size(each(1..=7))
  var rng = random.new(office_count), actions = List<Action>()
  for _ in 0..480 {
    (first, second) = (u8(rng.below(256)), u8(rng.below(256)))

    // A quarter of the comparisons and repairs name no office, so that both forms are tried.
    takes_all = second < 256 / 4
    chosen: u8? = if takes_all { none } else { first }
    kinds = [
      Action.add(first),
      :delete(first),
      :lookup(first),
      :list,
      :set_link(first, second),
      :compare(chosen),
      :repair(chosen),
      :peer_repair(first, second),
    ]
    actions.push(kinds[rng.below(kinds.size)])
  }

  check_script(office_count, Faults { loss: 20, repeats: 20 }, actions)
}
