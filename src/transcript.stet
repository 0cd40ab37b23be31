// What a transcript has to say. Only claims use this, and it shares no code with the report.
import ./editor { Edit }
import ./reader { Answer, Query }

pub spec fn states_answer(line: [u8], query: Query, answer: Answer) -> Bool {
  match (query, answer) {
    (:lookup(name), :clause(vote)) => if vote.wording is some(wording) {
      line == "{name} is live at v{vote.version}: {wording}"
    } else {
      line == "{name} is absent at v{vote.version}"
    }
    (:listing, :names(names)) => if names.size == 0 {
      line == "0 clauses"
    } else if names.size == 1 {
      line == "1 clause: {names[0]}"
    } else {
      line == decimal_with_commas(names.size) + " clauses: " + names.join(" ")
    }
    else => false
  }
}

pub spec fn title_of(version: Int, change: Edit) -> [u8] {
  match change {
    :add(name, _) => "v" + signed_decimal(version) + " (add " + name + ")"
    :delete(name) => "v" + signed_decimal(version) + " (delete " + name + ")"
  }
}

pub spec fn those_of(offices: [Text], is_chosen: [Bool]) -> [Text] {
  last = offices.last() else return []
  earlier = those_of(offices[..offices.size - 1], is_chosen)
  if is_chosen.get(offices.size - 1) == true { earlier + [last] } else { earlier }
}

// As in "london, paris and tokyo".
pub spec fn in_words(names: [Text]) -> [u8] {
  last = names.last() else return "no office"
  if names.size == 1 { last } else { names[..names.size - 1].join(", ") + " and " + last }
}

pub spec fn confirmation(offices: [Text], stored_by: [Bool]) -> [u8] {
  in_words(those_of(offices, stored_by)) + " confirmed "
}
