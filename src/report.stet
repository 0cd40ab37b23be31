// Describes what happened, with the versions behind it. Each function returns lines of text.
import unicode
import ./checkup { Checkup }
import ./comparison { Difference }
import ./directory { Directory, Gap, Name, Version, Vote }
import ./editor { Edit, Job }
import ./messages { OfficeId, Write }
import ./network { Link, Traffic }
import ./peer_repair { PeerRepair }
import ./poll { Poll }
import ./simulation { Reading, Simulation }
import ./transcript {
  confirmation, in_words, states_answer, states_checkup, states_counts, tally_of, those_of,
  title_of,
}

pub fn of_reading(reading: Reading, offices: [Text]) -> List<Text> {
  proved require reading.reader.poll.replies.size == offices.size
  proved require if reading.answer is some(answer) {
    (reading.reader.query is :listing) == (answer is :names(_))
  }

  claim result.size > 0
    and if reading.answer is some(answer) {
      states_answer(result[0], reading.reader.query, answer)
    } else {
      result.size == 1 and result[0].starts_with("no answer: ")
    }

  reader = reading.reader
  match (reader.query, reading.answer) {
    (_, none) => ["no answer: {replies_so_far(reader.poll, offices)}"]
    (:lookup(name), some(:clause(vote))) => {
      verdict = if vote.wording is some(wording) {
        "live at v{vote.version}: {wording}"
      } else {
        "absent at v{vote.version}"
      }

      ["{name} is {verdict}"] + vote_table([name_row(reader.poll, name)], offices)
    }
    (:listing, some(:names(names))) => {
      count = names.size.with_noun("clause", "clauses")
      headline = if names.is_empty() { count } else { "{count}: {names.join(" ")}" }
      [headline] + vote_table(reader.decided.map(poll => search_row(poll)), offices)
    }
    else => never
  }
}

pub fn of_complete_edit(job: Job, offices: [Text]) -> List<Text> {
  proved require job.stage is :writing(_, _), job.stage.office_count() == offices.size
  claim result.size > 0
    and job.stage is :writing(_, stored_by)
    and result[0].starts_with(
      title_of(job.version, job.change) + " is complete: " + confirmation(offices, stored_by)
    )

  headline = "{title(job)} is complete: {state_of(job, offices)}"
  :delete(name) = job.change else return [headline]

  // The two searches are shown as one table, in order of name.
  below = job.decided.filter(poll => poll.side is :below).reversed()
  above = job.decided.filter(poll => poll.side is :above)
  var lines: List<Text> = [headline, "the votes before it wrote:"]
  lines.append(vote_table((below + above).map(poll => search_row(poll)), offices))
  if job.decided[0].winner(name).wording is none { lines.push("{name} was already absent") }
  lines
}

pub fn of_edit_in_progress(job: Job, offices: [Text]) -> Text {
  proved require job.stage.office_count() == offices.size
  claim result.starts_with(title_of(job.version, job.change) + " is in progress: ")

  "{title(job)} is in progress: {state_of(job, offices)}"
}

pub fn of_refusal(in_progress: Job) -> Text {
  claim result
    == "refused: " + title_of(in_progress.version, in_progress.change) + " is still in progress"

  "refused: {title(in_progress)} is still in progress"
}

pub fn of_checkup(checkup: Checkup, office: Text, version: Version) -> List<Text> {
  claim states_checkup(result, checkup, office, version)

  match checkup {
    :no_reply => ["{office} didn't reply"]
    :up_to_date => ["{office} is up to date at v{version}"]
    :behind(differences, repair) => {
      var lines: List<Text> = ["{office} is behind v{version}: {tally(differences)}"]
      if not differences.is_empty() {
        lines.append(vote_table(differences.map(difference_row), [office, "majority"]))
      }

      match repair {
        :not_asked => {}
        :confirmed => lines.push("{office} is repaired to v{version}")
        :unconfirmed => lines.push("{office} didn't confirm the repair")
      }

      lines
    }
  }
}

pub fn of_peer_repair(
  repair: PeerRepair,
  office: OfficeId,
  source: OfficeId,
  offices: [Text],
) -> Text {
  proved require office < offices.size, source < offices.size
  proved require if repair is :no_reply(silent) { silent < offices.size }

  match repair {
    :no_reply(silent) => "{offices[silent]} didn't reply"
    :already_matches => "{offices[office]} already matches {offices[source]}"
    :has_newer => "{offices[office]} has something newer than {offices[source]}"
    :now_matches => "{offices[office]} now matches {offices[source]}"
    :unconfirmed => "{offices[office]} didn't confirm the repair"
  }
}

pub fn of_offices(simulation: Simulation, offices: [Text]) -> List<Text> {
  proved require simulation.office_count() == offices.size

  var rows = List<List<Text>>()
  for id, office in simulation.cluster.offices {
    rows.push([offices[id], link_word(simulation.network.links[id]), contents(office.directory)])
  }

  indented_table(rows)
}

pub fn of_traffic(traffic: Traffic, held: i128) -> Text {
  claim states_counts(result, traffic, held)

  "messages: {traffic.delivered} delivered, {traffic.repeated} repeated, "
    + "{traffic.lost} lost, {held} still held"
}

fn title(job: Job) -> Text {
  claim result == title_of(job.version, job.change)

  match job.change {
    :add(name, _) => "v{job.version} (add {name})"
    :delete(name) => "v{job.version} (delete {name})"
  }
}

fn state_of(job: Job, offices: [Text]) -> Text {
  proved require job.stage.office_count() == offices.size
  claim if job.stage is :writing(_, stored_by) {
    result.starts_with(confirmation(offices, stored_by))
  }

  match job.stage {
    :finding_above(poll) | :finding_below(poll, _) => {
      "looking for neighbors, but {replies_so_far(poll, offices)}"
    }
    :writing(write, stored_by) => "{chosen(offices, stored_by)} confirmed {written(write)}"
  }
}

fn replies_so_far(poll: Poll, offices: [Text]) -> Text {
  proved require poll.replies.size == offices.size

  replied = chosen(offices, poll.replies.map(reply => reply is not none))
  "{replied} replied, which isn't a majority of {offices.size}"
}

fn chosen(offices: [Text], is_chosen: [Bool]) -> Text {
  proved require is_chosen.size == offices.size
  claim result == in_words(those_of(offices, is_chosen))

  var names = List<Text>()
  for id, name in offices {
    invariant names == those_of(offices[..id], is_chosen)

    if is_chosen[id] { names.push(name) }
  }

  match names {
    [] => "no office"
    [only] => only
    else => "{names[..names.size - 1].join(", ")} and {names[names.size - 1]}"
  }
}

fn written(write: Write) -> Text {
  :gap(gap) = write else return "the entry"
  low = gap.below?.name else "the start"
  high = gap.above?.name else "the end"
  "a gap from {low} to {high}"
}

fn tally(differences: [Difference]) -> Text {
  claim result == tally_of(differences)

  if differences.is_empty() { return "only gaps differ" }

  missing = differences.count(difference => difference.kind is :missing)
  outdated = differences.count(difference => difference.kind is :outdated)
  retired = differences.count(difference => difference.kind is :retired)
  "{missing} missing, {outdated} outdated, {retired} retired"
}

// A row of a table of votes has a name, the verdict on it, and then a cell for each office.
fn name_row(poll: Poll, name: Name) -> List<Text> {
  proved require poll.speaks_for(name)

  verdict = if poll.winner(name).wording is none { "absent" } else { "live" }
  [name, verdict] + cells(poll, gap => vote_cell(gap, name))
}

fn search_row(poll: Poll) -> List<Text> {
  match poll.nearest() {
    :live(entry) => name_row(poll, entry.name)
    :ghost(name) => name_row(poll, name)
    :end => {
      edge = if poll.side is :below { "(start)" } else { "(end)" }
      ["{edge}", ""] + cells(poll, gap => "gap v{gap.version}")
    }
  }
}

fn difference_row(difference: Difference) -> List<Text> {
  Difference { name, kind, held, current } = difference
  [name, kind.name, vote_text(held), vote_text(current)]
}

inline fn cells(poll: Poll, describe: fn(Gap) -> Text) -> List<Text> {
  poll.replies.map(reply => if reply is some(gap) { describe(gap) } else { "-" })
}

fn vote_cell(gap: Gap, name: Name) -> Text {
  proved require gap.vote(name) is not none

  vote_text(gap.vote(name) else never)
}

fn vote_text(vote: Vote) -> Text {
  if vote.wording is none { "gap v{vote.version}" } else { "entry v{vote.version}" }
}

fn vote_table(rows: [List<Text>], offices: [Text]) -> List<Text> {
  margin: List<Text> = ["", ""]
  indented_table([margin + offices] + rows)
}

fn indented_table(rows: [List<Text>]) -> List<Text> {
  unicode.format_table(rows, []).lines().map(line => "  {line}")
}

fn contents(directory: Directory) -> Text {
  var text = "(v{directory.gap_versions[0]})"
  for at, entry in directory.entries {
    text.add(" {entry.name}:v{entry.version} (v{directory.gap_versions[at + 1]})")
  }

  text
}

table link_word(link: Link) -> Text {
  :up        => "up"
  :down      => "down"
  :slow      => "slow"
  :read_only => "read-only"
}
