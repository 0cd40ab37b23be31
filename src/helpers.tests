// What the tests of several modules share.
import ./network { Faults }
import ./script
import ./session

// Names for clauses, in byte order. Some differ only by case, and one is also a command.
pub const names: List<Text> = ["Indemnity", "Z", "indemnity", "indemnity-2", "list", "préavis"]

pub fn pick(choices: [Text], number: u8) -> Text { choices[Int(number) % choices.size] }
pub fn words_of(line: Str) -> List<Text> { line.words().map(word => "{word}") }

pub fn transcript_of(text: Str, faults: Faults = Faults {}) -> Text {
  var bytes = List<u8>()
  session.play(script.parse(text), faults, piece => bytes.extend(piece))
  bytes.utf8_lossy()
}
