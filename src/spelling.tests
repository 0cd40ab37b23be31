// A name is either a mistake in the script, or is used and printed exactly as it was typed.
import unicode
import ./helpers { transcript_of, words_of }
import ./script

test "names that differ by case are different clauses" {
  output = transcript_of("add Fee A\nadd fee b\ndelete Fee\nlookup Fee\nlookup fee\nlist")
  expect output.contains("\n> lookup Fee\nFee is absent at v3\n")
  expect output.contains("\n> lookup fee\nfee is live at v2: b\n")
  expect output.contains("\n> list\n1 clause: fee\n")
}

test "a deleted name can't reappear in a table as another that differs by a direction mark" {
  expect transcript_of(
    "offices a\nadd fee Old.\nadd fee\u{200e} Other.\ndelete fee\nlist\nshow"
  ) fails script.Invalid { line_number: 3, problem: :char_in_name('\u{200e}') }
}

// The words of a transcript at one office, in which one name is a clause, a wording and a gap's
// end.
fn words_about(office: Str, name: Str) -> List<Text> {
  commands = [
    "offices {office}",
    "add {name} {name}",
    "lookup {name}",
    "list",
    "show",
    "delete {name}0",
  ]
  words_of(transcript_of(commands.join("\n")))
}

// Apart from padding, a transcript depends on a name only by printing it, exactly as it was typed.
fn check_spelling(name: Str) {
  office = name.replace("#", "-")  // An office's name can't have a #.
  expect words_about(office, name) == words_about("OFFICE", "NAME").map(word => {
    if word == "OFFICE" { office } else { word.replace("NAME", name) }
  })
}

fn is_accepted(name: Str) -> Bool {
  _ = script.parse("lookup {name}") catch _ { return false }
  true
}

test "any name is refused, or else spelled as typed on every line" (text: Text) {
  for name in text.words() {
    if is_accepted(name) { check_spelling(name) }
  }
}

// Generated text seldom has these, so each is tried at both ends of a name, and in the middle.
test "one with characters that can't be seen is refused" {
  for code in 0..=0x10ffff {
    c = Char.of(u32(code)) else continue
    is_unseen = c.is_unsafe_to_print() or unicode.category(c).label is "Cf" | "Zs"
    if is_unseen and not "{c}".is_blank() { expect not is_accepted("{c}a{c}b{c}") }
  }
}

test "every character that a name may have is printed as typed" {
  var allowed = List<Text>()
  for code in 0..=0x10ffff {
    c = Char.of(u32(code)) else continue
    if not c.is_space() and is_accepted("{c}") { allowed.push("{c}") }
  }

  // The hyphens keep neighbors from composing.
  expect allowed.size > 150_000
  for batch in allowed.chunks(100) { check_spelling(batch.join("-")) }
}
