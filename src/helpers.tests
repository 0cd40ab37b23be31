// What the tests of several modules share.
import ./directory { Entry, Version }
import ./network { Faults, Link }
import ./script
import ./session

// Names for clauses, in byte order. Some differ only by case, and one is also a command.
pub const names: List<Text> = ["Indemnity", "Z", "indemnity", "indemnity-2", "list", "préavis"]

pub fn pick<T: Copy>(choices: [T], number: u8) -> T { choices[Int(number) % choices.size] }
pub fn words_of(line: Str) -> List<Text> { line.words().map(word => "{word}") }

pub fn entry_of(name: Str, version: Version) -> Entry {
  Entry { name, wording: Frozen.of("on {name}"), version }
}

pub fn link_word(link: Link) -> Text { link.name.replace("_", "-") }
pub fn link_line(link: Link, office: Str) -> Text { "{link_word(link)} {office}" }

pub fn transcript_of(text: Str, faults: Faults = Faults {}) -> Text {
  var bytes = List<u8>()
  session.play(script.parse(text), faults, piece => bytes.extend(piece))
  bytes.utf8_lossy()
}
