// clauses [SCRIPT] [--seed N] [--loss PERCENT] [--repeats PERCENT]
import cli
import io
import system
import ./counts
import ./network { Faults, Percent }
import ./script
import ./session

// Simulates a replicated clause library, and shows the versions behind each answer. It reads
// SCRIPT, or else standard input, which has one of these commands on each line:
//
//   offices NAME...    name the offices, as the first command (default: london paris tokyo)
//   add NAME WORDING   add a clause, or replace its wording
//   delete NAME        retire a clause
//   lookup NAME        ask a majority for a clause
//   list               ask a majority for the live names
//   show               print each office's own directory
//   compare [OFFICE]   say how an office, or each office, differs from the majority
//   repair [OFFICE]    do that, and then bring it up to date
//   repair OFFICE from OTHER   give it a copy of OTHER, unless it has something newer
//   down OFFICE        lose its messages
//   slow OFFICE        hold its messages back
//   read-only OFFICE   lose the writes that are sent to it
//   up OFFICE          mend it
data Options {
  script: cli.File?,
  seed: Int = 1,         // decides the order of messages, and which are lost or repeated
  loss: Percent = 0,     // lose this share of messages
  repeats: Percent = 0,  // deliver this share of messages again
}

Options is cli.Cli {
  script as "SCRIPT", loss as "--loss PERCENT", repeats as "--repeats PERCENT"
}

fn report_error(exit_code: u8, message: Str) -> u8 {
  io.report(exit_code, "clauses: {system.unquoted_line(message)}")
}

fn main() -> u8 {
  claim never panics except [counts.one_more]

  // What's played is what the input spells.
  claim before session.play(played, _, _) {
    any script.parse(text) returned parsed {
      parsed == played and any io.Reader.read_all returned input { input == text }
    }
  }

  // Every valid script is played.
  claim after io.Reader.read_all returned input { input.utf8() is none or script.parse called }
  claim after script.parse(_) returned parsed { session.play(parsed, _, _) called }

  options = cli.read<Options>("clauses") catch e { return cli.report(e) }
  input = io.reader_or_stdin(options.script?.path()).read_all() catch e {
    return report_error(2, "{e}")
  }

  text = input.utf8() else return report_error(1, "the script isn't UTF-8")
  parsed = script.parse(text) catch invalid { return report_error(1, invalid.message()) }
  faults = Faults { seed: options.seed, loss: options.loss, repeats: options.repeats }
  io.with_stdout(write => session.play(parsed, faults, write)) catch e {
    return report_error(3, "the output is incomplete: {e}")
  }

  0
}
