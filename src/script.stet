// Reads a script, which has one command on each line.
import unicode
import ./checkup { Goal }
import ./editor { Edit }
import ./grammar {
  are_distinct, are_unbroken, commands_in, is_name, is_name_char, is_office_name, is_unbroken,
  spells, spells_script,
}
import ./messages { OfficeId }
import ./network { Link }
import ./reader { Query }
import ./proofs/scripts { can_follow, later_lines_only_add, the_next_command_is_valid }

pub type Command =
  | change(Edit)
  | ask(Query)
  | set_link(OfficeId, Link)
  | show
  | checkup(Goal, OfficeId?)  // With no office, it takes them all.
  | peer_repair(OfficeId, source: OfficeId)

pub data Step { text: Text, command: Command }
pub data Script { offices: List<Text>, steps: List<Step> }

pub spec fn Command.fits(self, office_count: Size) -> Bool {
  match self {
    :set_link(office, _) | :checkup(_, some(office)) => office < office_count
    :peer_repair(office, source) => office < office_count and source < office_count
    :change(_) | :ask(_) | :show | :checkup(_, none) => true
  }
}

pub type Problem =
  | unknown_command(Text)
  | usage(Text)
  | unknown_office(Text)
  | repeated_office(Text)
  | hash_in_office
  | own_source(Text)
  | late_offices
  | char_in_name(Char)
  | uncomposed_name(Text)
  | stray_break(Char)

pub data Invalid { line_number: Size, problem: Problem }

const default_offices: List<Text> = ["london", "paris", "tokyo"]

pub fn Invalid.message(self) -> Text {
  reason = match @problem {
    :unknown_command(word) => "there's no command called {word}"
    :usage(form) => "expected `{form}`"
    :unknown_office(name) => "there's no office called {name}"
    :repeated_office(name) => "two offices are called {name}"
    :hash_in_office => "an office's name can't contain #"
    :own_source(name) => "{name} can't be repaired from itself"
    :late_offices => "`offices` can only be the first command"
    :char_in_name(c) => "a name can't contain {code_point(c)}"
    :uncomposed_name(name) => "the name {name} isn't in Unicode's composed form (NFC)"
    :stray_break(c) => "{code_point(c)} breaks the line, which may only end with LF or CR LF"
  }

  "line {@line_number}: {reason}"
}

fn code_point(c: Char) -> Text { "U+{Int(c).hex(4).upper_ascii()}" }

pub fn parse(text: Str) -> Script {
  claim if succeeds { spells_script(commands_in(text.lines()), result) }

  // No command is read as part of the line before it.
  claim if succeeds { are_unbroken(text.lines()) }

  // Only a text that spells no script is refused.
  claim every meant: Script {
    if are_unbroken(text.lines()) and spells_script(commands_in(text.lines()), meant) { succeeds }
  }

  var script = Script { offices: default_offices, steps: [] }, is_first = true
  lines = text.lines()
  for at, line in lines {
    invariant is_first == commands_in(lines[..at]).is_empty()
    invariant spells_script(commands_in(lines[..at]), script)
    invariant are_unbroken(lines[..at])

    if stray_break_in(line) is some(c) {
      fail Invalid { line_number: at + 1, problem: :stray_break(c) }
    }

    // `words` also splits at CR and form feeds, but the line has none.
    words: List<Text> = line.words().map(word => "{word}")
    if words.is_empty() or words[0].starts_with("#") { continue }

    prove commands_in(lines[..at + 1]) == commands_in(lines[..at]) + [words]
    proof later_lines_only_add(lines, at + 1)
    proof the_next_command_is_valid(commands_in(lines[..at]), script, words, commands_in(lines))
    script.add_line(words, is_first) catch problem { fail Invalid { line_number: at + 1, problem } }
    is_first = false
  }

  script
}

fn stray_break_in(line: Str) -> Char? {
  claim (result is none) == is_unbroken(line)

  line.chars.first_where(c => {
    c is '\n' | '\u{b}' | '\u{c}' | '\r' | '\u{85}' | '\u{2028}' | '\u{2029}'
  })
}

fn Script.add_line(edit self, words: [Text], is_first: Bool) {
  require not words.is_empty()
  claim if can_follow(words, is_first, old @offices) { succeeds }

  if words[0] == "offices" {
    if not is_first { fail Problem.late_offices }
    @offices = parse_offices(words[1..])
  } else {
    command = parse_command(words[0], words[1..], @offices)
    @steps.push(Step { text: words.join(" "), command })
  }
}

fn parse_offices(names: [Text]) -> List<Text> {
  claim succeeds
    == (names.size > 0 and are_distinct(names) and every name in names { is_office_name(name) })
  claim if succeeds { result == names }

  if names.is_empty() { fail Problem.usage("offices NAME...") }
  for at, name in names {
    check_name(name)
    if name.has('#') { fail Problem.hash_in_office }
    if names[..at].has(name) { fail Problem.repeated_office(name) }
  }

  copy names
}

fn parse_command(verb: Str, operands: [Text], offices: [Text]) -> Command {
  claim if succeeds { spells([verb] + operands, result, offices) }
  claim every meant: Command {
    if spells([verb] + operands, meant, offices) { succeeds }
  }

  match verb {
    "add" => parse_add(operands)
    "delete" => :change(:delete(one_name(operands, "delete NAME")))
    "lookup" => :ask(:lookup(one_name(operands, "lookup NAME")))
    "list" => if operands.is_empty() { :ask(:listing) } else { fail Problem.usage("list") }
    "show" => if operands.is_empty() { :show } else { fail Problem.usage("show") }
    "compare" => :checkup(:compare, optional_office(operands, "compare [OFFICE]", offices))
    "repair" => parse_repair(operands, offices)
    "up" => :set_link(one_office(operands, "up OFFICE", offices), :up)
    "down" => :set_link(one_office(operands, "down OFFICE", offices), :down)
    "slow" => :set_link(one_office(operands, "slow OFFICE", offices), :slow)
    "read-only" => :set_link(one_office(operands, "read-only OFFICE", offices), :read_only)
    else => fail Problem.unknown_command(verb)
  }
}

fn parse_add(operands: [Text]) -> Command {
  form = "add NAME WORDING"
  name = first_name(operands, form)
  if operands.size == 1 { fail Problem.usage(form) }
  :change(:add(name, operands[1..].join(" ")))
}

fn parse_repair(operands: [Text], offices: [Text]) -> Command {
  form = "repair [OFFICE [from OTHER]]"
  if operands is not [_, "from", ..] {
    return :checkup(:repair, optional_office(operands, form, offices))
  }

  (name, other) = (first_name(operands, form), one_name(operands[2..], form))
  (office, source) = (office_named(name, offices), office_named(other, offices))
  if name == other { fail Problem.own_source(name) }
  :peer_repair(office, source)
}

// A name is checked before the words after it are counted, since a no-break space in it can make a
// word seem to be missing. `form` is the usage to report if there are too few or too many.
fn first_name(words: [Text], form: Str) -> Str {
  [name, ..] = words else fail Problem.usage(form)
  check_name(name)
  name
}

fn one_name(words: [Text], form: Str) -> Str {
  name = first_name(words, form)
  if words.size > 1 { fail Problem.usage(form) }
  name
}

fn one_office(words: [Text], form: Str, offices: [Text]) -> OfficeId {
  office_named(one_name(words, form), offices)
}

fn optional_office(words: [Text], form: Str, offices: [Text]) -> OfficeId? {
  if words.is_empty() { none } else { one_office(words, form, offices) }
}

fn office_named(name: Str, offices: [Text]) -> OfficeId {
  offices.find(name) else fail Problem.unknown_office(name)
}

// Names are compared byte by byte, so one with a hidden difference would miss its clause.
fn check_name(name: Str) {
  claim succeeds == is_name(name)

  for c in name.char_list() {
    if not is_visible(c) { fail Problem.char_in_name(c) }
  }

  if unicode.nfc(name) != name { fail Problem.uncomposed_name(name) }
}

fn is_visible(c: Char) -> Bool {
  claim result == is_name_char(c)

  unicode.is_printable(c) and c != ' ' and not unicode.is_default_ignorable(c)
}
