// What a transcript has to say. Only claims use this, and it shares no code with the report.
//
// The names say what each function judges:
// - `is_true_…` judges one command's lines, against the simulation that it ran on.
// - `is_right_…` judges a result, however it's worded.
// - `states_…` judges whether lines put a result into words.
import ./checkup { Checkup, Goal }
import ./comparison { Difference }
import ./directory { Directory }
import ./editor { Edit }
import ./history { are_differences, is_right, is_up_to_date, would_lower }
import ./messages { OfficeId }
import ./network { Link, Traffic, can_read, can_write }
import ./reader { Answer, Query }
import ./script { Command }
import ./simulation { Simulation }

// The command did what it says and nothing more to the edits and the links, and the first of the
// lines that follow it is true. This leaves out the tables of votes, and what `show` prints.
pub spec fn is_true_report(
  lines: [Text],
  command: Command,
  offices: [Text],
  before: Simulation,
  after: Simulation,
) -> Bool {
  was_editing = before.completed() < before.edits().size
  has_edits = if command is :change(change) and not was_editing {
    after.edits() == before.edits() + [change]
  } else {
    after.edits() == before.edits()
  }

  has_links = if command is :set_link(office, link) {
    office < before.network.links.size
      and after.network.links == before.network.links.with_item_at(office, link)
  } else {
    after.network.links == before.network.links
  }

  // An edit only completes in a command that reports on it.
  none_completed = after.completed() == before.completed()
  has_edits and has_links and match command {
    :ask(query) => none_completed and is_true_reading(lines, query, before)
    :change(_) | :checkup(_, _) | :peer_repair(_, _) if was_editing => none_completed
      and identical(after.network, before.network)
      and lines.size == 1
      and lines[0] == "refused: " + latest_title(before) + " is still in progress"
    :change(_) => is_true_status(lines, offices, after)
    :set_link(_, _) => if was_editing {
      is_true_status(lines, offices, after)
    } else {
      lines.is_empty()
    }
    :show => none_completed
    :checkup(goal, chosen) =>
      none_completed and is_true_checkup_report(lines, goal, chosen, offices, before, after)
    :peer_repair(office, source) =>
      none_completed and is_true_peer_repair_report(lines, office, source, offices, before, after)
  }
}

spec fn is_true_reading(lines: [Text], query: Query, before: Simulation) -> Bool {
  line = lines.first() else return false
  is_answered = any answer: Answer {
    is_right(before.edits(), before.completed(), query, answer)
      and states_answer(line, query, answer)
  }

  is_answered or (line.starts_with("no answer: ") and not can_read(before.network.links))
}

// All of `compare [OFFICE]` or `repair [OFFICE]`. Either no majority can be read and no office
// changes, or the lines have a part for each office, in order.
pub spec fn is_true_checkup_report(
  lines: [Text],
  goal: Goal,
  chosen: OfficeId?,
  offices: [Text],
  before: Simulation,
  after: Simulation,
) -> Bool {
  opaque
  is_unanswered = lines.size == 1
    and lines[0].starts_with("no answer: ")
    and not can_read(before.network.links)
    and after.cluster.offices == before.cluster.offices

  is_unanswered or any reports: List<List<Text>> {
    lines == reports.flat_map(report => report)
      and reports.size == offices.size
      and every id, report in reports {
        reports_or_skips_office(report, id, goal, chosen, offices, before, after)
      }
  }
}

// One office's part. If the command names another, the part is empty and this one is left alone.
pub spec fn reports_or_skips_office(
  lines: [Text],
  id: Int,
  goal: Goal,
  chosen: OfficeId?,
  offices: [Text],
  before: Simulation,
  after: Simulation,
) -> Bool {
  offices.get(id) is some(name)
    and before.network.links.get(id) is some(link)
    and before.cluster.offices.get(id) is some(was)
    and after.cluster.offices.get(id) is some(now)
    and if chosen is some(other) and other != id {
      lines.is_empty() and now == was
    } else {
      states_a_right_checkup(lines, name, goal, link, before.edits(), was.directory, now.directory)
    }
}

// The part for an office that the command takes. It had `held` before the command, and has `now`.
pub spec fn states_a_right_checkup(
  lines: [Text],
  office: Text,
  goal: Goal,
  link: Link,
  edits: [Edit],
  held: Directory,
  now: Directory,
) -> Bool {
  opaque
  any checkup: Checkup {
    is_right_checkup(checkup, goal, link, edits, held, now)
      and states_checkup(lines, checkup, office, edits.size)
  }
}

// An office only changes by a repair that's confirmed, and is then up to date.
pub spec fn is_right_checkup(
  checkup: Checkup,
  goal: Goal,
  link: Link,
  edits: [Edit],
  held: Directory,
  now: Directory,
) -> Bool {
  opaque
  (checkup is :no_reply) == (link is :down | :slow) and match checkup {
    :no_reply => now == held
    :up_to_date => now == held and is_up_to_date(edits, now)
    :behind(differences, repair) => is_behind(edits, held, differences) and match repair {
      :not_asked => goal is :compare and now == held
      :confirmed => goal is :repair and link is :up and is_up_to_date(edits, now)
      :unconfirmed => goal is :repair and link is :read_only and now == held
    }
  }
}

spec fn is_behind(edits: [Edit], held: Directory, differences: [Difference]) -> Bool {
  are_differences(edits, held, differences)
    and any library: Directory { is_up_to_date(edits, library) and held != library }
}

// The one line says what became of the office, and no other office changes.
pub spec fn is_true_peer_repair_report(
  lines: [Text],
  office: OfficeId,
  source: OfficeId,
  offices: [Text],
  before: Simulation,
  after: Simulation,
) -> Bool {
  [line] = lines else return false
  (some(name), some(source_name)) = (offices.get(office), offices.get(source)) else return false
  held = before.cluster.offices.get(office)?.directory else return false
  now = after.cluster.offices.get(office)?.directory else return false
  offered = after.cluster.offices.get(source)?.directory else return false
  links = before.network.links
  keeps_others = every id, other in after.cluster.offices {
    id == office or before.cluster.offices.get(id) == other
  }

  keeps_others
    and if links.get(source) is some(:down | :slow) {
      line == source_name + " didn't reply" and now == held
    } else if links.get(office) is some(:down | :slow) {
      line == name + " didn't reply" and now == held
    } else if held == offered {
      line == name + " already matches " + source_name and now == offered
    } else if would_lower(offered, held) {
      line == name + " has something newer than " + source_name and now == held
    } else if links.get(office) == :read_only {
      line == name + " didn't confirm the repair" and now == held
    } else {
      line == name + " now matches " + source_name and now == offered
    }
}

// The latest edit is called complete only if it is, and then the offices that are named are a
// majority, and have all stored it.
pub spec fn is_true_status(lines: [Text], offices: [Text], now: Simulation) -> Bool {
  line = lines.first() else return false
  if now.completed() < now.edits().size {
    return line.starts_with(latest_title(now) + " is in progress: ")
      and not can_write(now.network.links)
  }

  stored_by = now.cluster.past.quorums.last() else return false
  line.starts_with(latest_title(now) + " is complete: " + confirmation(offices, stored_by))
    and 2 * those_of(offices, stored_by).size > offices.size
    and every office, has_stored in stored_by {
      not has_stored or now.cluster.past.has_stored(office, now.completed())
    }
}

spec fn latest_title(now: Simulation) -> [u8] {
  change = now.edits().last() else return ""
  title_of(now.edits().size, change)
}

pub spec fn states_answer(line: [u8], query: Query, answer: Answer) -> Bool {
  match (query, answer) {
    (:lookup(name), :clause(vote)) => if vote.wording is some(wording) {
      line == "{name} is live at v{vote.version}: {wording}"
    } else {
      line == "{name} is absent at v{vote.version}"
    }
    (:listing, :names(names)) => if names.size == 0 {
      line == "0 clauses"
    } else if names.size == 1 {
      line == "1 clause: {names[0]}"
    } else {
      line == decimal_with_commas(names.size) + " clauses: " + names.join(" ")
    }
    else => false
  }
}

// This leaves out the table, which comes between the first line and that about a repair.
pub spec fn states_checkup(lines: [Text], checkup: Checkup, office: Text, version: Int) -> Bool {
  opaque
  first = lines.first() else return false
  last = lines[lines.size - 1]
  match checkup {
    :no_reply => lines.size == 1 and first == office + " didn't reply"
    :up_to_date =>
      lines.size == 1 and first == office + " is up to date at v" + signed_decimal(version)
    :behind(differences, repair) => {
      first == office + " is behind v" + signed_decimal(version) + ": " + tally_of(differences)
        and match repair {
          :not_asked => true
          :confirmed => last == office + " is repaired to v" + signed_decimal(version)
          :unconfirmed => last == office + " didn't confirm the repair"
        }
    }
  }
}

pub spec fn tally_of(rows: [Difference]) -> [u8] {
  if rows.is_empty() { return "only gaps differ" }
  (signed_decimal(rows.count(row => row.kind is :missing)) + " missing, ")
    + (signed_decimal(rows.count(row => row.kind is :outdated)) + " outdated, ")
    + (signed_decimal(rows.count(row => row.kind is :retired)) + " retired")
}

pub spec fn states_counts(line: [u8], traffic: Traffic, held: Int) -> Bool {
  line
    == "messages: "
      + (signed_decimal(traffic.delivered) + " delivered, ")
      + (signed_decimal(traffic.repeated) + " repeated, ")
      + (signed_decimal(traffic.lost) + " lost, ")
      + (signed_decimal(held) + " still held")
}

pub spec fn title_of(version: Int, change: Edit) -> [u8] {
  match change {
    :add(name, _) => "v" + signed_decimal(version) + " (add " + name + ")"
    :delete(name) => "v" + signed_decimal(version) + " (delete " + name + ")"
  }
}

pub spec fn those_of(offices: [Text], is_chosen: [Bool]) -> [Text] {
  claim if offices.size <= is_chosen.size {
    result.size == is_chosen[..offices.size].count(chosen => chosen)
  }

  last = offices.last() else return []
  earlier = those_of(offices[..offices.size - 1], is_chosen)
  if is_chosen.get(offices.size - 1) == true { earlier + [last] } else { earlier }
}

// As in "london, paris and tokyo".
pub spec fn in_words(names: [Text]) -> [u8] {
  last = names.last() else return "no office"
  if names.size == 1 { last } else { names[..names.size - 1].join(", ") + " and " + last }
}

pub spec fn confirmation(offices: [Text], stored_by: [Bool]) -> [u8] {
  in_words(those_of(offices, stored_by)) + " confirmed "
}
