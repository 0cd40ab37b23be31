// Plays a script on a new simulation, and writes the transcript.
import printf
import ./checkup { Goal, check_office }
import ./editor { Job }
import ./messages { OfficeId }
import ./network { Faults }
import ./peer_repair { repair_from_peer }
import ./report
import ./script { Command, Script }
import ./simulation { Simulation }
import ./snapshot { Snapshot }
import ./transcript {
  states_a_right_checkup, reports_or_skips_office, is_true_report, states_counts,
}

pub fn play<E>(script: Script, faults: Faults, write: fn([u8]) fails E) {
  proved require every step in script.steps { step.command.fits(script.offices.size) }

  // Each step is run in turn on one simulation, which nothing else changes.
  claim Simulation.new.calls.size <= 1
  claim never uses Simulation.make_edit except [run]
  claim never uses Simulation.set_link except [run]
  claim never uses check_offices except [run]
  claim never uses repair_from_peer except [run]
  claim never uses Simulation.repair except [check_offices, repair_from_peer]
  claim before run(_, command, offices) {
    script.steps.get(run.calls.size)?.command == command and offices == script.offices
  }

  // Each starts from what the one before it left.
  claim before run(given, _, _) {
    if run.calls.size == 0 {
      last Simulation.new returned fresh and identical(given, fresh)
    } else {
      last run(left, _, _) returned _ and identical(given, left)
    }
  }

  // The summary is of what the last one left.
  claim before summary(given, _) {
    run.calls.size == script.steps.size
      and if run.calls.size == 0 {
        last Simulation.new returned fresh and identical(given, fresh)
      } else {
        last run(left, _, _) returned _ and identical(given, left)
      }
  }

  // Each is printed with its report before the next is run, and the summary comes last.
  claim before print(lines, _) {
    if script.steps.get(print.calls.size) is some(step) {
      run.calls.size == print.calls.size + 1
        and last run returned reported
        and lines.first() == "> {step.text}"
        and lines[1..] == reported
    } else {
      last summary returned closing and lines == closing
    }
  }

  claim if succeeds { print.calls.size == script.steps.size + 1 }

  var simulation = Simulation.new(script.offices.size, faults)
  for step in script.steps {
    // A simulation holds a Job, so `Job is EditedInPlace` in editor.stet covers it too. That rule
    // against copying makes the compiler warn of edits to a value that's never stored.
    // allow(lost-edit): this simulation isn't a copy, and it ends with the run.
    print(["> {step.text}"] + run(edit simulation, step.command, script.offices), write)
  }

  print(summary(simulation, script.offices), write)
}

fn run(edit simulation: Simulation, command: Command, offices: [Text]) -> List<Text> {
  proved require simulation.office_count() == offices.size, command.fits(offices.size)
  proved require simulation.is_idle()
  claim is_true_report(result, command, offices, old simulation, simulation)
  claim simulation.is_idle()

  if needs_edits_complete(command) and simulation.cluster.editor.job is some(in_progress) {
    return [report.of_refusal(in_progress)]
  }

  match command {
    :change(change) => {
      // This only fails behind an edit in progress, which was ruled out above.
      completed = simulation.make_edit(change) catch _ { never }
      edit_status(completed, simulation, offices)
    }
    :set_link(office, link) => edit_status(simulation.set_link(office, link), simulation, offices)
    :ask(query) => report.of_reading(simulation.ask(query), offices)
    :show => report.of_offices(simulation, offices)
    :checkup(goal, chosen) => check_offices(edit simulation, goal, chosen, offices)
    :peer_repair(office, source) => {
      repair = repair_from_peer(edit simulation, office, source)
      [report.of_peer_repair(repair, office, source, offices)]
    }
  }
}

// A write that's half done could mislead a deletion's search or a comparison, or be spread by a
// repair. So these commands are refused while an edit is in progress.
fn needs_edits_complete(command: Command) -> Bool {
  match command {
    :change(_) | :checkup(_, _) | :peer_repair(_, _) => true
    :ask(_) | :set_link(_, _) | :show => false
  }
}

// One listing reads the library, however many offices are then compared with it.
fn check_offices(
  edit simulation: Simulation,
  goal: Goal,
  chosen: OfficeId?,
  offices: [Text],
) -> List<Text> {
  proved require simulation.office_count() == offices.size, simulation.is_idle()
  proved require simulation.cluster.editor.job is none
  claim is_true_report(result, :checkup(goal, chosen), offices, old simulation, simulation)
  claim simulation.is_idle()

  reading = simulation.ask(:listing)
  if reading.answer is none { return report.of_reading(reading, offices) }

  library = Snapshot.of_listing(reading.reader.decided, simulation.cluster.editor.completed)
  var reports = List<List<Text>>()
  for office, name in offices {
    invariant simulation.is_idle(), simulation.edits() == (old simulation).edits()
    invariant simulation.cluster.editor == old simulation.cluster.editor
    invariant reports.size == office, simulation.office_count() == offices.size
    invariant every id, lines in reports {
      reports_or_skips_office(lines, id, goal, chosen, offices, old simulation, simulation)
    }

    invariant every id in office..offices.size {
      simulation.cluster.offices[id] == (old simulation).cluster.offices[id]
    }

    if chosen is none or chosen == office {
      checkup = check_office(edit simulation, office, library, goal)
      reports.push(report.of_checkup(checkup, name, library.version))
      prove states_a_right_checkup(
        reports[office],
        name,
        goal,
        simulation.network.links[office],
        simulation.edits(),
        (old simulation).cluster.offices[office].directory,
        simulation.cluster.offices[office].directory,
      )
    } else {
      reports.push([])
    }
  }

  reports.flat_map(lines => lines)
}

// Describes the edit that has just completed, or else the one in progress, if there is either.
fn edit_status(completed: Job?, simulation: Simulation, offices: [Text]) -> List<Text> {
  proved require simulation.office_count() == offices.size
  proved require if completed is some(job) { simulation.cluster.has_completed(job) }

  if completed is some(job) { return report.of_complete_edit(job, offices) }
  in_progress = simulation.cluster.editor.job else return []
  [report.of_edit_in_progress(in_progress, offices)]
}

fn summary(simulation: Simulation, offices: [Text]) -> List<Text> {
  proved require simulation.office_count() == offices.size

  // No message is still on its way, where the counts would miss it.
  proved require simulation.is_quiet()
  claim result.last() is some(line)
    and states_counts(line, simulation.network.traffic, simulation.network.held_messages().size)

  var lines: List<Text> = [""]
  lines.append(edit_status(none, simulation, offices))
  lines.push(report.of_traffic(simulation.network.traffic, simulation.network.held_count()))
  lines
}

fn print<E>(lines: [Text], write: fn([u8]) fails E) {
  write(lines.map(line => "{printf.replace_control_chars(line)}\n").join(""))
}
