// What a transcript has to say. Only claims use this, and it shares no code with the report.
import ./editor { Edit }
import ./history { is_right }
import ./network { Traffic, can_read, can_write }
import ./reader { Answer, Query }
import ./script { Command }
import ./simulation { Simulation }

// The command did what it says and nothing more to the edits and the links, and the first of the
// lines that follow it is true. This leaves out the tables of votes, and what `show` prints.
pub spec fn is_true_report(
  lines: [Text],
  command: Command,
  offices: [Text],
  before: Simulation,
  after: Simulation,
) -> Bool {
  was_editing = before.completed() < before.edits().size
  has_edits = if command is :change(change) and not was_editing {
    after.edits() == before.edits() + [change]
  } else {
    after.edits() == before.edits()
  }

  has_links = if command is :set_link(office, link) {
    office < before.network.links.size
      and after.network.links == before.network.links.with_item_at(office, link)
  } else {
    after.network.links == before.network.links
  }

  // An edit only completes in a command that reports on it.
  none_completed = after.completed() == before.completed()
  has_edits and has_links and match command {
    :ask(query) => none_completed and is_true_reading(lines, query, before)
    :change(_) if was_editing => none_completed
      and lines.size == 1
      and lines[0] == "refused: " + latest_title(before) + " is still in progress"
    :change(_) => is_true_status(lines, offices, after)
    :set_link(_, _) => if was_editing {
      is_true_status(lines, offices, after)
    } else {
      lines.is_empty()
    }
    :show | :check(_, _) => none_completed
  }
}

spec fn is_true_reading(lines: [Text], query: Query, before: Simulation) -> Bool {
  line = lines.first() else return false
  is_answered = any answer: Answer {
    is_right(before.edits(), before.completed(), query, answer)
      and states_answer(line, query, answer)
  }

  is_answered or (line.starts_with("no answer: ") and not can_read(before.network.links))
}

// The latest edit is called complete only if it is, and then the offices that are named are a
// majority, and have all stored it.
pub spec fn is_true_status(lines: [Text], offices: [Text], now: Simulation) -> Bool {
  line = lines.first() else return false
  if now.completed() < now.edits().size {
    return line.starts_with(latest_title(now) + " is in progress: ")
      and not can_write(now.network.links)
  }

  stored_by = now.cluster.past.quorums.last() else return false
  line.starts_with(latest_title(now) + " is complete: " + confirmation(offices, stored_by))
    and 2 * those_of(offices, stored_by).size > offices.size
    and every office, has_stored in stored_by {
      not has_stored or now.cluster.past.has_stored(office, now.completed())
    }
}

spec fn latest_title(now: Simulation) -> [u8] {
  change = now.edits().last() else return ""
  title_of(now.edits().size, change)
}

pub spec fn states_answer(line: [u8], query: Query, answer: Answer) -> Bool {
  match (query, answer) {
    (:lookup(name), :clause(vote)) => if vote.wording is some(wording) {
      line == "{name} is live at v{vote.version}: {wording}"
    } else {
      line == "{name} is absent at v{vote.version}"
    }
    (:listing, :names(names)) => if names.size == 0 {
      line == "0 clauses"
    } else if names.size == 1 {
      line == "1 clause: {names[0]}"
    } else {
      line == decimal_with_commas(names.size) + " clauses: " + names.join(" ")
    }
    else => false
  }
}

pub spec fn states_counts(line: [u8], traffic: Traffic, held: Int) -> Bool {
  line
    == "messages: "
      + (signed_decimal(traffic.delivered) + " delivered, ")
      + (signed_decimal(traffic.repeated) + " repeated, ")
      + (signed_decimal(traffic.lost) + " lost, ")
      + (signed_decimal(held) + " still held")
}

pub spec fn title_of(version: Int, change: Edit) -> [u8] {
  match change {
    :add(name, _) => "v" + signed_decimal(version) + " (add " + name + ")"
    :delete(name) => "v" + signed_decimal(version) + " (delete " + name + ")"
  }
}

pub spec fn those_of(offices: [Text], is_chosen: [Bool]) -> [Text] {
  claim if offices.size <= is_chosen.size {
    result.size == is_chosen[..offices.size].count(chosen => chosen)
  }

  last = offices.last() else return []
  earlier = those_of(offices[..offices.size - 1], is_chosen)
  if is_chosen.get(offices.size - 1) == true { earlier + [last] } else { earlier }
}

// As in "london, paris and tokyo".
pub spec fn in_words(names: [Text]) -> [u8] {
  last = names.last() else return "no office"
  if names.size == 1 { last } else { names[..names.size - 1].join(", ") + " and " + last }
}

pub spec fn confirmation(offices: [Text], stored_by: [Bool]) -> [u8] {
  in_words(those_of(offices, stored_by)) + " confirmed "
}
