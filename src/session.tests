// Plays generated scripts, and judges each transcript by its text alone, against a plain map.
import random
import unicode
import ./network { Link }

// In byte order. Some differ only by case, and one is also a command.
const names: List<Text> = ["Indemnity", "Z", "indemnity", "indemnity-2", "list", "préavis"]
const all_offices: List<Text> = ["oslo", "Oslo", "lima", "rome", "kyiv", "bern", "doha"]
const link_words: List<Text> = ["up", "up", "down", "slow", "read-only"]

type OfficeCount = Size where 1 <= it <= 7
type Rate = Int where 0 <= it <= 60

type Action =
  | add(u8)
  | delete(u8)
  | lookup(u8)
  | list
  | set_link(office: u8, link: u8)
  | compare(u8?)
  | repair(u8?)
  | peer_repair(office: u8, source: u8)

type Actions = List<Action> where it.size <= 40

fn pick(choices: [Text], number: u8) -> Text { choices[Int(number) % choices.size] }
fn words_of(line: Str) -> List<Text> { line.words().map(word => "{word}") }

data Clause { version: Int = 0, wording: Text? = none }
type Library = Map<Text, Clause>

// The version of the names just above each of `names`, and of those at the start, under "".
type Gaps = Map<Text, Int>

// An edit in progress, and what it will make of the library.
data Pending {
  title: Text,
  name: Text,
  is_deletion: Bool,
  write: Text,
  library: Library,
  gaps: Gaps,
}

type Model {
  offices: List<Text>,
  links: Map<Text, Text>,
  library: Library = Map.of(names, name => (name, Clause {})),
  gaps: Gaps = Map.of([""] + names, name => (name, 0)),
  edits: Int = 0,
  pending: Pending? = none,
  directories: Map<Text, List<Text>>,  // The words of each office's line in `show`.
}

fn Clause.cell(self) -> Text {
  "{if @wording is none { "gap" } else { "entry" }}:v{@version}"
}

fn Model.is_majority(self, offices: [Text]) -> Bool { offices.size > @offices.size / 2 }
fn Model.writable(self) -> List<Text> { @offices.filter(office => @links[office] == "up") }

fn Model.readable(self) -> List<Text> {
  @offices.filter(office => @links[office] is "up" | "read-only")
}

fn in_words(offices: [Text]) -> Text {
  var text = if offices.is_empty() { "no office" } else { "" }
  for at, office in offices {
    if at > 0 {
      text.add(if at == offices.size - 1 { " and " } else { ", " })
    }

    text.add(office)
  }

  text
}

fn Model.too_few(self, offices: [Text]) -> Text {
  "{in_words(offices)} replied, which isn't a majority of {@offices.size}"
}

fn Model.see_offices(edit self, lines: [Text]) {
  expect lines.size == @offices.size
  for at, office in @offices {
    words = words_of(lines[at])
    expect words[0] == office and words[1] == @links[office]
    @directories[office] = words[2..]
  }
}

// What `show` had at this office for a name, or for "(start)" or "(end)".
fn Model.shown(self, office: Text, name: Text) -> Text {
  var gap = ""
  for word in @directories[office] {
    (entry, some(version)) = word.cut(':') else {
      gap = "gap:{word.trim_chars(ascii_set("()"))}"
      continue
    }

    if name == "(end)" { continue }
    if entry == name { return "entry:{version}" }
    if name == "(start)" or entry > name { break }
  }

  gap
}

// Checks a table of votes, and returns the name and the verdict of each row.
fn Model.check_table(self, lines: [Text], is_read: Bool) -> List<(Text, Text)> {
  expect words_of(lines[0]) == @offices
  var rows = List<(Text, Text)>()
  for line in lines[1..] {
    words = words_of(line.replace("gap v", "gap:v").replace("entry v", "entry:v"))
    name = words[0]
    is_edge = name is "(start)" | "(end)"
    cells = words[if is_edge { 1 } else { 2 }..]
    votes = cells.filter(cell => cell != "-")
    expect cells.size == @offices.size and @is_majority(votes)

    // A deletion's votes are from before it wrote, so `show` no longer has them.
    for at, office in @offices {
      if is_read and cells[at] != "-" {
        expect @readable().has(office) and cells[at] == @shown(office, name)
      }
    }

    if not is_edge {
      newest = votes.max_by(cell => cell.cut('v').1?.to_int() else -1) else panic("a majority")
      expect newest == @library[name].cell()
        or (is_read and @pending is some(next) and newest == next.library[name].cell())
      expect words[1] == if newest.starts_with("entry") { "live" } else { "absent" }
    }

    rows.push((name, if is_edge { "" } else { words[1] }))
  }

  listed = rows.map(row => row.0)
  expect listed == (["(start)"] + names + ["(end)"]).filter(name => listed.has(name))
  rows
}

fn live_names(library: Library) -> List<Text> {
  names.filter(name => library[name].wording is not none)
}

fn Model.allowed(self) -> List<Library> { [@library, @pending?.library else @library] }

fn Model.check_read(self, name: Text?, lines: [Text]) {
  if not @is_majority(@readable()) {
    expect lines == ["no answer: {@too_few(@readable())}"]
    return
  }

  rows = @check_table(lines[1..], is_read: true)
  if name is some(asked) {
    expect rows.size == 1 and rows[0].0 == asked
    expect @allowed().any(library => match library[asked] {
      Clause { version, wording: some(wording) } =>
        lines[0] == "{asked} is live at v{version}: {wording}" and rows[0].1 == "live"
      Clause { version, wording: none } =>
        lines[0] == "{asked} is absent at v{version}" and rows[0].1 == "absent"
    })
  } else {
    live = rows.filter(row => row.1 == "live").map(row => row.0)
    expect @allowed().any(library => live_names(library) == live)
    expect rows.last()?.0 == "(end)"
    expect lines[0] == match live {
      [] => "0 clauses"
      [only] => "1 clause: {only}"
      else => "{live.size} clauses: {live.join(" ")}"
    }
  }
}

fn Model.neighbors(self, name: Text) -> (Text?, Text?) {
  live = live_names(@library)
  (live.filter(other => other < name).last(), live.filter(other => other > name).first())
}

fn Model.check_edit(edit self, name: Text, wording: Text?, lines: [Text]) {
  if @pending is some(pending) {
    expect lines == ["refused: {pending.title} is still in progress"]
    return
  }

  @edits += 1
  is_deletion = wording is none
  (below, above) = @neighbors(name)
  var library = @library
  for other in names {
    is_in_gap = (below else "") < other and (above is not some(high) or other < high)
    if other == name or (is_deletion and is_in_gap) {
      library[other] = Clause { version: @edits, wording }
    }
  }

  var gaps = @gaps
  for other in [""] + names {
    is_in_gap = (below else "") <= other and (above is not some(high) or other < high)
    if is_deletion and is_in_gap { gaps[other] = @edits }
  }

  title = "v{@edits} ({if is_deletion { "delete" } else { "add" }} {name})"
  gap = "a gap from {below else "the start"} to {above else "the end"}"
  write = if is_deletion { gap } else { "the entry" }
  @pending = Pending { title, name, is_deletion, write, library, gaps }
  named = @check_status(lines)
  if @pending is not none {
    expect named == if lines[0].contains("looking") { @readable() } else { @writable() }
  }
}

// Checks what's said of the edit in progress, and returns the offices that are named.
fn Model.check_status(edit self, lines: [Text]) -> List<Text> {
  pending = copy @pending else {
    expect lines.is_empty()
    return []
  }

  words = words_of(lines[0].replace(",", ""))
  named = @offices.filter(office => words.has(office))
  if lines[0].contains("looking") {
    expect pending.is_deletion and not @is_majority(named) and not @is_majority(@readable())
    expect lines == ["{pending.title} is in progress: looking for neighbors, but {@too_few(named)}"]
    return named
  }

  for office in named {
    for name, clause in pending.library {
      if clause.version == @edits { expect @shown(office, name) == clause.cell() }
    }
  }

  confirmed = "{in_words(named)} confirmed {pending.write}"
  if not @is_majority(named) {
    expect lines == ["{pending.title} is in progress: {confirmed}"]
    expect @writable().all(office => named.has(office))
    return named
  }

  expect lines[0] == "{pending.title} is complete: {confirmed}"
  if pending.is_deletion { @check_search(pending.name, lines[1..]) } else { expect lines.size == 1 }
  @library = pending.library
  @gaps = pending.gaps
  @pending = none
  named
}

fn Model.check_search(self, name: Text, lines: [Text]) {
  was_absent = @library[name].wording is none
  expect lines[0] == "the votes before it wrote:"
  expect (lines.last() == "{name} was already absent") == was_absent

  rows = @check_table(lines[1..lines.size - Int(was_absent)], is_read: false)
  (below, above) = @neighbors(name)
  expect rows.first()?.0 == (below else "(start)") and rows.last()?.0 == (above else "(end)")
  expect was_absent or rows.has((name, "live"))
}

// What `show` would have for an office that had missed no edit.
fn Model.full_directory(self) -> List<Text> {
  var words: List<Text> = ["(v{@gaps[""]})"]
  for name in live_names(@library) {
    words.append(["{name}:v{@library[name].version}", "(v{@gaps[name]})"])
  }

  words
}

fn Model.differences(self, office: Text) -> List<List<Text>> {
  var rows = List<List<Text>>()
  for name in names {
    (held, current) = (@shown(office, name), @library[name].cell())
    kind = match (held.starts_with("entry"), current.starts_with("entry")) {
      (false, true) => "missing"
      (true, true) if held != current => "outdated"
      (true, false) => "retired"
      else => continue
    }

    rows.push([name, kind, held.replace(":", " "), current.replace(":", " ")])
  }

  rows
}

fn Model.how_behind(self, office: Text) -> List<Text> {
  rows = @differences(office)
  if rows.is_empty() { return ["{office} is behind v{@edits}: only gaps differ"] }

  kinds = ["missing", "outdated", "retired"]
  counts = kinds.map(kind => "{rows.count(row => row[1] == kind)} {kind}").join(", ")
  ["{office} is behind v{@edits}: {counts}", "{office} majority"] + rows.map(row => row.join(" "))
}

// The report on one office, without its padding.
fn Model.checkup(edit self, office: Text, is_repair: Bool) -> List<Text> {
  if not @readable().has(office) { return ["{office} didn't reply"] }
  if @directories[office] == @full_directory() { return ["{office} is up to date at v{@edits}"] }

  lines = @how_behind(office)
  if not is_repair { return lines }
  if not @writable().has(office) { return lines + ["{office} didn't confirm the repair"] }

  @directories[office] = @full_directory()
  lines + ["{office} is repaired to v{@edits}"]
}

fn Model.checkups(edit self, chosen: u8?, is_repair: Bool) -> List<Text> {
  if @pending is some(pending) { return ["refused: {pending.title} is still in progress"] }
  if not @is_majority(@readable()) { return ["no answer: {@too_few(@readable())}"] }

  taken: List<Text> = if chosen is some(number) { [pick(@offices, number)] } else { @offices }
  taken.flat_map(office => @checkup(office, is_repair))
}

fn Model.shown_version(self, office: Text, name: Text) -> Int {
  @shown(office, name).cut('v').1?.to_int() else panic("a cell has a version")
}

// A name with "+" after it is in the gap just above that name.
fn Model.has_newer(self, office: Text, source: Text) -> Bool {
  probes = ["(start)"] + names + names.map(name => "{name}+")
  probes.any(name => @shown_version(office, name) > @shown_version(source, name))
}

fn Model.peer_repair(edit self, office: Text, source: Text) -> Text {
  if @pending is some(pending) { return "refused: {pending.title} is still in progress" }
  if not @readable().has(source) { return "{source} didn't reply" }
  if not @readable().has(office) { return "{office} didn't reply" }
  if @directories[office] == @directories[source] { return "{office} already matches {source}" }
  if @has_newer(office, source) { return "{office} has something newer than {source}" }
  if not @writable().has(office) { return "{office} didn't confirm the repair" }

  @directories[office] = @directories[source]
  "{office} now matches {source}"
}

// There have to be at least two offices.
fn pick_two(offices: [Text], first: u8, second: u8) -> (Text, Text) {
  office = pick(offices, first)
  (office, pick(offices.filter(other => other != office), second))
}

fn transcript(text: Str, faults: Faults = Faults {}) -> Text {
  var bytes = List<u8>()
  play(script.parse(text), faults, piece => bytes.extend(piece))
  bytes.utf8_lossy()
}

fn line_for(action: Action, at: Int, offices: [Text]) -> Text {
  match action {
    :add(name) => "add {pick(names, name)} Wording #{at}, in FULL."
    :delete(name) => "delete {pick(names, name)}"
    :lookup(name) => "lookup {pick(names, name)}"
    :list => "list"
    :set_link(office, link) => "{pick(link_words, link)} {pick(offices, office)}"
    :compare(none) => "compare"
    :compare(some(office)) => "compare {pick(offices, office)}"
    :repair(none) => "repair"
    :repair(some(office)) => "repair {pick(offices, office)}"
    :peer_repair(first, second) => {
      (office, source) = pick_two(offices, first, second)
      "repair {office} from {source}"
    }
  }
}

// Each command is followed by `show`, which its votes and confirmations have to agree with.
fn check_script(office_count: Size, faults: Faults, drawn: [Action]) {
  // A lone office has no other to be repaired from, and the parser would refuse the script.
  actions = drawn.filter(action => office_count > 1 or action is not :peer_repair(_, _))
  offices = copy all_offices[..office_count]
  var text = "offices {offices.join(" ")}\n"
  for at, action in actions { text.add("{line_for(action, at, offices)}\nshow\n") }

  output = "\n{transcript(text, faults)}"
  (body, some(summary)) = output.cut_text("\n\n") else panic("a summary follows a blank line")
  blocks = body.split_text("\n> ").map(block => block.lines().map(line => "{line}"))[1..]
  expect blocks.size == 2 * actions.size

  var model = Model {
    offices,
    links: Map.of(offices, office => (office, "up")),
    directories: Map.of(offices, office => (office, words_of("(v0)"))),
  }

  for at, action in actions {
    (block, shown) = (blocks[2 * at], blocks[2 * at + 1])
    expect block[0] == line_for(action, at, offices) and shown[0] == "show"
    if action is :set_link(office, link) {
      model.links[pick(offices, office)] = pick(link_words, link)
    }

    var predicted = copy model
    model.see_offices(shown[1..])
    match action {
      :add(name) => model.check_edit(pick(names, name), "Wording #{at}, in FULL.", block[1..])
      :delete(name) => model.check_edit(pick(names, name), none, block[1..])
      :lookup(name) => model.check_read(pick(names, name), block[1..])
      :list => model.check_read(none, block[1..])
      :set_link(_, _) => _ = model.check_status(block[1..])
      :compare(chosen) | :repair(chosen) => {
        lines = predicted.checkups(chosen, is_repair: action is :repair(_))
        expect block[1..].map(line => words_of(line).join(" ")) == lines
        expect model.directories == predicted.directories
      }
      :peer_repair(first, second) => {
        (office, source) = pick_two(offices, first, second)
        expect block[1..] == [predicted.peer_repair(office, source)]
        expect model.directories == predicted.directories
      }
    }
  }

  closing = summary.lines().map(line => "{line}")
  _ = model.check_status(closing[..closing.size - 1])
  expect closing[closing.size - 1].starts_with("messages: ")
}

test "a transcript agrees with a plain map, and with each office's own directory" (
  office_count: OfficeCount,
  seed: Int,
  loss: Rate,
  repeats: Rate,
  actions: Actions,
) {
  check_script(office_count, Faults { seed, loss, repeats }, actions)
}

// Generated lists are short, so they seldom leave ghosts and then read them.
test "so does a long one, with any number of offices" {
  office_count = Size(each(1..=7))
  var rng = random.new(office_count), actions = List<Action>()
  for _ in 0..480 {
    (first, second) = (u8(rng.below(256)), u8(rng.below(256)))
    chosen: u8? = if second < 64 { none } else { first }
    kinds = [
      Action.add(first),
      :delete(first),
      :lookup(first),
      :list,
      :set_link(first, second),
      :compare(chosen),
      :repair(chosen),
      :peer_repair(first, second),
    ]
    actions.push(kinds[rng.below(kinds.size)])
  }

  check_script(office_count, Faults { loss: 20, repeats: 20 }, actions)
}

type FewTimes = Size where it <= 6

// Four of the seven offices are up and nothing is lost by chance, so each command asks every office
// just once, and each request that arrives is answered.
test "the summary counts every request and reply of the run" (
  links: [Link; 3],
  additions: FewTimes,
  lookups: FewTimes,
  ends_with_outage: Bool,
) {
  var text = "offices {all_offices.join(" ")}\n"
  for id, link in links {
    text.add("{link.name.replace("_", "-")} {all_offices[id]}\n")
  }

  text.add("add m x\n".repeat(additions) + "lookup m\n".repeat(lookups))
  if ends_with_outage { text.add("down {all_offices[0]}\n") }

  requests = additions + lookups
  var arrived = 4 * requests, lost = 0, held = 0
  for id, link in links {
    match link {
      :up => arrived += requests
      :down => lost += requests
      :slow => if id == 0 and ends_with_outage { lost += requests } else { held += requests }
      :read_only => {
        arrived += lookups
        lost += additions
      }
    }
  }

  expect transcript(text).lines().last()
    == "messages: {2 * arrived} delivered, 0 repeated, {lost} lost, {held} still held"
}

// The delivered, repeated, lost and held messages.
fn counts_after(text: Str, faults: Faults) -> List<Int> {
  last = copy transcript(text, faults).lines().last() else panic("there's a summary")
  last.words().filter_map(word => word.to_int())
}

// London and Paris are up to date, and Tokyo missed the one clause, so a listing takes two polls.
test "a comparison or a repair sends a listing's messages, and each of its own just once" (
  seed: Int,
  link: Link,
  goal: Goal,
  takes_all: Bool,
) {
  start = "down tokyo\nadd m x\n{link.name.replace("_", "-")} tokyo\n"
  var counts = counts_after("{start}list", Faults { seed })
  if takes_all { counts[0] += 4 }
  writes = Int(goal is :repair)
  match link {
    :up => counts[0] += 2 + 2 * writes
    :down => counts[2] += 1
    :slow => counts[3] += 1
    :read_only => {
      counts[0] += 2
      counts[2] += writes
    }
  }

  command = if takes_all { "{goal.name}" } else { "{goal.name} tokyo" }
  expect counts_after(start + command, Faults { seed }) == counts
}

fn link_line(link: Link, office: Str) -> Text { "{link.name.replace("_", "-")} {office}\n" }

// Tokyo is behind Paris, or ahead of it, or neither.
test "a repair from another office sends each message once, and mending a link sends no more" {
  (source_link, link) = (each(Link.all), each(Link.all))
  outage = each("down tokyo", "down paris", "down london")
  start = "{outage}\nadd m x\n" + link_line(source_link, "paris") + link_line(link, "tokyo")
  var counts = counts_after(start, Faults {})
  for asked in [source_link, link] {
    match asked {
      :up | :read_only => counts[0] += 2
      :down => counts[2] += 1
      :slow => counts[3] += 1
    }

    if asked is :down | :slow { break }
  }

  if source_link is :up | :read_only and outage != "down london" {
    if link is :up { counts[0] += 2 }
    if link is :read_only { counts[2] += 1 }
  }

  repaired = "{start}repair tokyo from paris\n"
  expect counts_after(repaired, Faults {}) == counts
  expect counts_after("{repaired}up paris\nup tokyo", Faults {})
    == [counts[0] + 2 * counts[3], 0, counts[2], 0]
}

// Each edit needs both of the offices that are up, so no loss changes who holds it.
test "a repair from another office undoes no edit, on any network" (faults: Faults) {
  (edits, answer) = each(
    ("down paris\nadd fee Old.", "live at v1: Old."),
    ("down tokyo\nadd fee Old.\nup tokyo\ndown paris\nadd fee New.", "live at v2: New."),
    ("down tokyo\nadd fee Old.\nup tokyo\ndown paris\ndelete fee", "absent at v2"),
    ("down paris\ndelete fee", "absent at v1"),
  )

  // Paris may also have a later edit that Tokyo lacks, so that neither has all that the other does.
  later = each("", "down tokyo\nadd venue Here.\nup tokyo\n")
  text = "{edits}\nup paris\n{later}down london\nrepair tokyo from paris\nlookup fee"
  expect transcript(text, faults)
    .contains("\ntokyo has something newer than paris\n> lookup fee\nfee is {answer}\n")
}

test "mending the link cures any repair that wasn't confirmed, and none that has something newer" (
  faults: Faults,
  edits: [(u8, Bool, u8); 3],
) {
  var text = ""
  for (name, is_deletion, missed_by) in edits {
    office = pick(["london", "paris", "tokyo"], missed_by)
    line = line_for(if is_deletion { :delete(name) } else { :add(name) }, 0, [])
    text.add("down {office}\n{line}\nup {office}\n")
  }

  text.add("read-only tokyo\nrepair tokyo from paris\nup tokyo\nrepair tokyo from paris")
  output = transcript(text, faults)
  [first, second] =
    output.lines().filter(line => line.starts_with("tokyo ")) else panic("two reports")
  expect second
    == if first == "tokyo didn't confirm the repair" { "tokyo now matches paris" } else { first }
}

test "a retired clause is only copied to an office that missed its deletion too" {
  start = "offices a b c d e\ndown e\nadd fee Old.\ndown d\ndelete fee\nup d\nup e\n"
  output = transcript("{start}repair e from d\nrepair a from d\ndown b\ndown c\nlookup fee")
  expect output.contains("\ne now matches d\n> repair a from d\na has something newer than d\n")
  expect output.contains("\nfee is absent at v2\n")
}

test "names that differ by case are different clauses" {
  output = transcript("add Fee A\nadd fee b\ndelete Fee\nlookup Fee\nlookup fee\nlist")
  expect output.contains("\n> lookup Fee\nFee is absent at v3\n")
  expect output.contains("\n> lookup fee\nfee is live at v2: b\n")
  expect output.contains("\n> list\n1 clause: fee\n")
}

test "an empty library is listed as empty" {
  expect transcript(each("list", "add m x\ndelete m\nlist")).contains("> list\n0 clauses\n")
}

test "among five offices, all three that confirm are named, and the gap has its version" {
  output = transcript("offices a b c d e\ndown b\ndown d\nadd m x\ndelete m\nlookup m")
  expect output.contains("\nv1 (add m) is complete: a, c and e confirmed the entry\n")
  expect output.contains("\nm is absent at v2\n")
}

test "a deleted name can't reappear in a table as another that differs by a direction mark" {
  expect transcript(
    "offices a\nadd fee Old.\nadd fee\u{200e} Other.\ndelete fee\nlist\nshow"
  ) fails script.Invalid { line_number: 3, problem: :char_in_name('\u{200e}') }
}

// The words of a transcript at one office, in which one name is a clause, a wording and a gap's
// end.
fn words_about(office: Str, name: Str) -> List<Text> {
  commands = [
    "offices {office}",
    "add {name} {name}",
    "lookup {name}",
    "list",
    "show",
    "delete {name}0",
  ]
  words_of(transcript(commands.join("\n")))
}

// Apart from padding, a transcript depends on a name only by printing it, exactly as it was typed.
fn check_spelling(name: Str) {
  office = name.replace("#", "-")  // An office's name can't have a #.
  expect words_about(office, name) == words_about("OFFICE", "NAME").map(word => {
    if word == "OFFICE" { office } else { word.replace("NAME", name) }
  })
}

fn is_accepted(name: Str) -> Bool {
  _ = script.parse("lookup {name}") catch _ { return false }
  true
}

test "any name is refused, or else spelled as typed on every line" (text: Text) {
  for name in text.words() {
    if is_accepted(name) { check_spelling(name) }
  }
}

// Generated text seldom has these, so each is tried at both ends of a name, and in the middle.
test "one with characters that can't be seen is refused" {
  for code in 0..=0x10ffff {
    c = Char.of(u32(code)) else continue
    is_unseen = c.is_unsafe_to_print() or unicode.category(c).label is "Cf" | "Zs"
    if is_unseen and not "{c}".is_blank() { expect not is_accepted("{c}a{c}b{c}") }
  }
}

test "every character that a name may have is printed as typed" {
  var allowed = List<Text>()
  for code in 0..=0x10ffff {
    c = Char.of(u32(code)) else continue
    if not c.is_space() and is_accepted("{c}") { allowed.push("{c}") }
  }

  // The hyphens keep neighbors from composing.
  expect allowed.size > 150_000
  for batch in allowed.chunks(100) { check_spelling(batch.join("-")) }
}
