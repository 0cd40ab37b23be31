// What a script's text means. Only claims use this, and it shares no code with the parser.
import unicode
import ./script { Command, Script, Step }

// Nothing that would be shown as a line break is left inside the line.
pub spec fn is_unbroken(line: Str) -> Bool {
  every c in line.char_list() { c is not '\n'..='\r' | '\u{85}' | '\u{2028}' | '\u{2029}' }
}

pub spec fn are_unbroken(lines: [Str]) -> Bool {
  every line in lines { is_unbroken(line) }
}

// The words of each line, leaving out blank lines and comments.
pub spec fn commands_in(lines: [Str]) -> [[[u8]]] {
  last = lines.last() else return []
  words = last.word_list()
  earlier = commands_in(lines[..lines.size - 1])
  if words.is_empty() or words[0].starts_with("#") { earlier } else { earlier + [words] }
}

// A letter, a mark, a number, a punctuation character or a symbol, unless it's ignorable.
pub spec fn is_name_char(c: Char) -> Bool {
  unicode.category(c).label[0] is 'L' | 'M' | 'N' | 'P' | 'S'
    and not unicode.is_default_ignorable(c)
}

pub spec fn is_name(word: Str) -> Bool {
  (every c in word.chars { is_name_char(c) }) and word == unicode.nfc_spec(word)
}

// Every word after `offices` names one, so this leaves no way to start a comment on that line.
pub spec fn is_office_name(word: Str) -> Bool { is_name(word) and not word.has('#') }

spec fn has_valid_name(command: Command, offices: [Text]) -> Bool {
  match command {
    :change(:add(name, _)) | :change(:delete(name)) | :ask(:lookup(name)) => is_name(name)
    :set_link(office, _) | :checkup(_, some(office)) =>
      office < offices.size and is_name(offices[office])
    :peer_repair(office, source) => every id in [office, source] {
      id < offices.size and is_name(offices[id])
    }
    :ask(:listing) | :show | :checkup(_, none) => true
  }
}

// Names are taken byte for byte, so case matters.
pub spec fn spells(words: [[u8]], command: Command, offices: [Text]) -> Bool {
  has_valid_name(command, offices) and match command {
    :change(:add(name, wording)) =>
      words.size > 2 and words[0] == "add" and words[1] == name and wording == words[2..].join(" ")
    :change(:delete(name)) => words.size == 2 and words[0] == "delete" and words[1] == name
    :ask(:lookup(name)) => words.size == 2 and words[0] == "lookup" and words[1] == name
    :ask(:listing) => words.size == 1 and words[0] == "list"
    :show => words.size == 1 and words[0] == "show"
    :set_link(office, link) => words.size == 2
      and office < offices.size
      and words[1] == offices[office]
      and match link {
        :up => words[0] == "up"
        :down => words[0] == "down"
        :slow => words[0] == "slow"
        :read_only => words[0] == "read-only"
      }
    :checkup(goal, chosen) => words.size > 0 and words[0] == goal.name and match chosen {
      some(office) => words.size == 2 and office < offices.size and words[1] == offices[office]
      none => words.size == 1
    }
    :peer_repair(office, source) => words.size == 4
      and words[0] == "repair"
      and offices.get(office) == words[1]
      and words[2] == "from"
      and offices.get(source) == words[3]
      and words[1] != words[3]
  }
}

pub spec fn spells_step(words: [[u8]], step: Step, offices: [Text]) -> Bool {
  spells(words, step.command, offices) and step.text == words.join(" ")
}

pub spec fn are_distinct(offices: [Text]) -> Bool {
  every j in 0..offices.size {
    every i in 0..j { offices[i] != offices[j] }
  }
}

// The script has a step for each command, in order, apart from a first one that names the offices.
pub spec fn spells_script(commands: [[[u8]]], script: Script) -> Bool {
  names_offices = commands.size > 0 and commands[0].size > 0 and commands[0][0] == "offices"
  first = if names_offices { 1 } else { 0 }
  has_offices = if names_offices {
    script.offices == commands[0][1..]
  } else {
    script.offices == ["london", "paris", "tokyo"]
  }

  has_offices
    and script.offices.size > 0
    and are_distinct(script.offices)
    and (every office in script.offices { is_office_name(office) })
    and script.steps.size == commands.size - first
    and every at, step in script.steps { spells_step(commands[first + at], step, script.offices) }
}
