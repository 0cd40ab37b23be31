import unicode

fn command_of(line: Str) -> Command { parse(line).steps[0].command }

test command_of {
  "add notice 30 days, see #4" => :change(:add("notice", "30 days, see #4"))
  " add\tnotice  30   days "   => :change(:add("notice", "30 days"))
  "delete préavis"             => :change(:delete("préavis"))
  "lookup notice"              => :ask(:lookup("notice"))
  "add Fee In FULL"            => :change(:add("Fee", "In FULL"))
  "delete Fee"                 => :change(:delete("Fee"))
  "lookup Fee"                 => :ask(:lookup("Fee"))
  "add fee Pay. # note"        => :change(:add("fee", "Pay. # note"))
  "add late fee Pay."          => :change(:add("late", "fee Pay."))
  "delete client\u{2019}s"     => :change(:delete("client\u{2019}s"))
  "delete \u{fb01}ne"          => :change(:delete("\u{fb01}ne"))
  "delete >"                   => :change(:delete(">"))
  "list"                       => :ask(:listing)
  "show"                       => :show
  "compare"                    => :checkup(:compare, none)
  "compare paris"              => :checkup(:compare, 1)
  "repair"                     => :checkup(:repair, none)
  "repair tokyo"               => :checkup(:repair, 2)
  "repair tokyo from paris"    => :peer_repair(2, 1)
  "up london"                  => :set_link(0, :up)
  "down paris"                 => :set_link(1, :down)
  "slow tokyo"                 => :set_link(2, :slow)
  "read-only tokyo"            => :set_link(2, :read_only)
}

test "a script may name its offices, after any comments and blank lines" {
  expect parse("# Two offices\r\n\r\noffices oslo rome\r\n  # Rome fails\r\ndown  rome") == Script {
    offices: ["oslo", "rome"],
    steps: [Step { text: "down rome", command: :set_link(1, :down) }],
  }
}

fn complaint(text: Str) -> Text {
  _ = parse(text) catch invalid { return invalid.message() }
  "accepted"
}

test complaint {
  ""                             => "accepted"
  "\n# note\nremove x"           => "line 3: there's no command called remove"
  "add notice"                   => "line 1: expected `add NAME WORDING`"
  "delete"                       => "line 1: expected `delete NAME`"
  "lookup force majeure"         => "line 1: expected `lookup NAME`"
  "list all"                     => "line 1: expected `list`"
  "down paris tokyo"             => "line 1: expected `down OFFICE`"
  "offices oslo\nup london"      => "line 2: there's no office called london"
  "down Paris"                   => "line 1: there's no office called Paris"
  "compare paris tokyo"          => "line 1: expected `compare [OFFICE]`"
  "compare berlin"               => "line 1: there's no office called berlin"
  "offices"                      => "line 1: expected `offices NAME...`"
  "add fee\u{a0}Pay."            => "line 1: a name can't contain U+00A0"
  "add notice 30\u{c}days\rlist" => break_complaint(1, "U+000C")
  "offices a b a"                => "line 1: two offices are called a"
  "offices a#b"                  => "line 1: an office's name can't contain #"
  "offices a # a \u{a0}"         => "line 1: an office's name can't contain #"
  "offices a a #"                => "line 1: two offices are called a"
  "offices #\u{a0}"              => "line 1: a name can't contain U+00A0"
  "down paris#"                  => "line 1: there's no office called paris#"
  "repair tokyo from #"          => "line 1: there's no office called #"
  "list\noffices a"              => "line 2: `offices` can only be the first command"
  "offices a\noffices b"         => "line 2: `offices` can only be the first command"
}

test "each command on a link takes one office" {
  verb = each("up", "down", "slow", "read-only")
  expect complaint(verb) == "line 1: expected `{verb} OFFICE`"
}

test "a repair from another office takes two different ones, around the word from" {
  usage = "expected `repair [OFFICE [from OTHER]]`"
  (line, reason) = each(
    ("repair tokyo from", usage),
    ("repair from paris", usage),
    ("repair tokyo From paris", usage),
    ("repair tokyo from paris london", usage),
    ("compare tokyo from paris", "expected `compare [OFFICE]`"),
    ("repair from", "there's no office called from"),
    ("repair berlin from rome", "there's no office called berlin"),
    ("repair berlin from berlin", "there's no office called berlin"),
    ("repair paris from paris", "paris can't be repaired from itself"),
  )
  expect complaint(line) == "line 1: {reason}"
}

test "an office may be called from" {
  expect command_of("offices a from\nrepair from") == :checkup(:repair, 1)
  expect command_of("offices a from\nrepair from from a") == :peer_repair(1, 0)
  expect command_of("offices a from\nrepair a from from") == :peer_repair(0, 1)
}

test "no word of a comment becomes an office, wherever the comment starts" (comment: Text) {
  line = "offices oslo rome"
  for at in 0..=line.size {
    script = parse("{line[..at]}#{comment.replace("\n", " ")} {line[at..]}") catch _ { continue }
    expect at == 0 and script.offices == default_offices
  }
}

// Every place where a script has a name.
const naming_lines: List<Text> = [
  "offices NAME b",
  "offices b NAME",
  "add NAME",
  "add NAME x",
  "delete NAME",
  "delete NAME now",
  "lookup NAME",
  "lookup NAME now",
  "compare NAME",
  "compare NAME paris",
  "repair NAME",
  "repair NAME paris",
  "repair NAME from",
  "repair NAME from paris",
  "repair NAME from \u{200b}",
  "repair paris from NAME",
  "repair berlin from NAME",
  "repair paris from NAME now",
  "up NAME",
  "up NAME now",
  "down NAME",
  "slow NAME",
  "read-only NAME",
]

test "a name is held to the same rules in every command" {
  line = each(naming_lines)
  (name, reason) = each(
    ("\u{feff}a", "a name can't contain U+FEFF"),
    ("a\u{0}b", "a name can't contain U+0000"),
    ("london\u{a0}", "a name can't contain U+00A0"),
    ("a\u{e0001}\u{ad}", "a name can't contain U+E0001"),
    ("e\u{301}\u{fe0f}", "a name can't contain U+FE0F"),
    ("e\u{301}", "the name e\u{301} isn't in Unicode's composed form (NFC)"),
    ("#e\u{301}", "the name #e\u{301} isn't in Unicode's composed form (NFC)"),
    ("\u{212b}", "the name \u{212b} isn't in Unicode's composed form (NFC)"),
    ("q\u{307}\u{323}", "the name q\u{307}\u{323} isn't in Unicode's composed form (NFC)"),
  )
  expect complaint("# note\n{line.replace("NAME", name)}\nnonsense") == "line 2: {reason}"
}

test "a word that's out of place isn't held to the rules on names" {
  (line, form) = each(
    ("list", "list"),
    ("show", "show"),
    ("delete fee", "delete NAME"),
    ("slow berlin", "slow OFFICE"),
    ("compare tokyo from", "compare [OFFICE]"),
    ("repair tokyo to", "repair [OFFICE [from OTHER]]"),
    ("repair berlin from rome", "repair [OFFICE [from OTHER]]"),
  )
  expect complaint("{line} \u{a0}") == "line 1: expected `{form}`"
}

// The name that a script retires, if it's accepted.
fn retired_by(name: Str) -> Text? {
  script = parse("delete {name}") catch _ { return none }
  [Step { command: :change(:delete(retired)), .. }] = script.steps else panic("not one deletion")
  retired
}

test "no accepted name has a space, a control character or an ignorable one" {
  for code in 0..=0x10ffff {
    c = Char.of(u32(code)) else continue
    if c.is_space() or c.is_unsafe_to_print() or unicode.is_default_ignorable(c) {
      expect retired_by("a{c}b") is none
    }
  }
}

test "a symbol that's drawn blank is allowed in a name" {
  name = each("fee\u{2800}", "fee\u{1d159}")
  expect retired_by(name) == name
}

// These compose, decompose and change places in various ways.
const accents: List<Text> = [
  "e",
  "\u{e9}",
  "\u{301}",
  "\u{323}",
  "\u{212b}",
  "\u{c5}",
  "\u{1100}",
  "\u{1161}",
  "\u{958}",
]

test "of the ways to type one name, just the composed one is accepted" (picks: List<u8>) {
  typed = "a" + picks.map(pick => accents[Int(pick) % accents.size]).join("")
  composed = unicode.nfc(typed)
  for name in [typed, composed, unicode.nfd(typed)] {
    expect retired_by(name) == if name == composed { name } else { none }
  }
}

const stray_breaks: List<(Text, Text)> = [
  ("\r", "U+000D"),
  ("\u{b}", "U+000B"),
  ("\u{c}", "U+000C"),
  ("\u{85}", "U+0085"),
  ("\u{2028}", "U+2028"),
  ("\u{2029}", "U+2029"),
]

fn break_complaint(line_number: Int, code: Str) -> Text {
  "line {line_number}: {code} breaks the line, which may only end with LF or CR LF"
}

test "a stray line break is refused wherever it stands, ahead of the line's other mistakes" {
  (stray, code) = each(stray_breaks)
  line = each("", " ", "# note", "add m two words", "offices a a", "delete \u{a0}", "nonsense")
  for at in 0..=line.size {
    if not line.is_boundary(at) { continue }
    broken = "{line[..at]}{stray}{line[at..]}"
    expect complaint(broken) == break_complaint(1, code)
    expect complaint("\u{feff}\r\n{broken}\r\nnonsense") == break_complaint(2, code)
  }
}

test "the first stray break on the first bad line is the one that's reported" {
  (first, code) = each(stray_breaks)
  (second, _) = each(stray_breaks)
  expect complaint("list\n# a{first}b{second}c\n{second}") == break_complaint(2, code)
  expect complaint("nonsense\n{first}") == "line 1: there's no command called nonsense"
}

test "only LF starts a new command, and only spaces and tabs separate words" {
  for code in 0..=0x10ffff {
    c = Char.of(u32(code)) else continue
    read = parse("add m x{c}list").steps.map(step => step.command) catch _ { [] }
    expect read == match c {
      '\n' => [:change(:add("m", "x")), :ask(:listing)]
      ' ' | '\t' => [:change(:add("m", "x list"))]
      _ if stray_breaks.any(stray => stray.0 == "{c}") => []
      else => [:change(:add("m", "x{c}list"))]
    }
  }
}
