// Why the parser accepts every valid script, though it looks at one line at a time.
import ../grammar { commands_in, is_office_name, spells, spells_script }
import ../script { Command, Script }

pub proof fn later_lines_only_add(lines: [Str], count: Int) {
  require 0 <= count <= lines.size
  claim commands_in(lines[..count]).is_prefix_of(commands_in(lines))

  if count < lines.size { later_lines_only_add(lines[..lines.size - 1], count) }
}

pub spec fn can_follow(words: [[u8]], is_first: Bool, offices: [Text]) -> Bool {
  if words.size > 0 and words[0] == "offices" {
    is_first and words.size > 1 and every j in 1..words.size {
      is_office_name(words[j]) and every i in 1..j { words[i] != words[j] }
    }
  } else {
    any command: Command { spells(words, command, offices) }
  }
}

// If the whole text spells a script, each command is valid for the offices that were read before
// it.
pub proof fn the_next_command_is_valid(
  done: [[[u8]]],
  so_far: Script,
  words: [[u8]],
  all: [[[u8]]],
) {
  require spells_script(done, so_far), (done + [words]).is_prefix_of(all)
  claim every meant: Script {
    if spells_script(all, meant) { can_follow(words, done.is_empty(), so_far.offices) }
  }
}
