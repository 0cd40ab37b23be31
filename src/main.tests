// These tests run the real main on a simulated machine.
import server/scenarios { CommandResult, run_command, start_command, write_file }

const ghost: [u8] = embed "../examples/ghost.txt"
const ghost_output: [u8] = embed "../examples/ghost.out"
const retirement: [u8] = embed "../examples/retirement.txt"
const retirement_output: [u8] = embed "../examples/retirement.out"
const half_done: [u8] = embed "../examples/half-done.txt"
const half_done_output: [u8] = embed "../examples/half-done.out"
const repair: [u8] = embed "../examples/repair.txt"
const repair_output: [u8] = embed "../examples/repair.out"

fn with_tool(scene: fn()) {
  scenarios.run(main, autostart: false, files: [("script", "add m On m.\nlookup m\n")], scene)
}

fn expect_output(input: Str, output: Str) {
  with_tool(() => {
    expect run_command("", input: input) == CommandResult { stdout: output }
  })
}

// The script is the commands that the transcript echoes, after any line that names the offices.
fn expect_transcript(output: Str, first_line: Str = "") {
  commands = output.lines().filter_map(line => line.strip_prefix("> "))
  expect_output("{first_line}\n{commands.join("\n")}", "{output}\n")
}

fn expect_error(args: Str, input: Str, exit_code: u8, complaint: Str) {
  with_tool(() => {
    expect run_command(args, input: input)
      == CommandResult { exit_code, stderr: "clauses: {complaint}\n" }
  })
}

// The script has a mistake, so none of it is run.
fn expect_mistake(input: Str, complaint: Str) { expect_error("", input, 1, complaint) }

// ---- The examples, the options and the exit codes ----

test "the examples print their transcripts" with scenarios {
  (input, output) = each(
    (ghost, ghost_output),
    (retirement, retirement_output),
    (half_done, half_done_output),
    (repair, repair_output),
  )
  expect_output(input.utf8_lossy(), output.utf8_lossy())
}

test "a bad network changes the traffic, but not the answers" (seed: u16) with scenarios {
  with_tool(() => {
    output =
      run_command("--seed {seed} --loss 60 --repeats 60", input: retirement.utf8_lossy()).stdout
    expect output.contains("\nindemnity is absent at v4\n")
    expect output.contains("\n2 clauses: arbitration notice\n")
    expect not output.contains(" 0 repeated")
  })
}

test "each option reaches the network" with scenarios {
  with_tool(() => {
    plain = run_command("script").stdout
    expect plain.ends_with("messages: 12 delivered, 0 repeated, 0 lost, 0 still held\n")
    expect not run_command("script --loss 90").stdout.contains(" 0 lost")
    expect not run_command("script --repeats 90").stdout.contains(" 0 repeated")
    expect [2, 3, 4].any(seed => run_command("script --seed {seed}").stdout != plain)
  })
}

test "a bad option stops the run" with scenarios {
  input = each("", "list\n")
  expect_error("--loss 100", input, exit_code: 2, complaint: "--loss must be 0 to 99 (see --help)")
}

test "a missing file stops the run" with scenarios {
  expect_error("x", "", exit_code: 2, complaint: "\"x\": no such file or folder")
}

test "a reader that goes away ends the tool with 141" with scenarios {
  with_tool(() => {
    process = start_command("script")
    process.close_output()
    expect process.wait_for_exit(1m) == 141
  })
}

// ---- Mistakes in a script ----

test "a mistake stops the run before any command" with scenarios {
  expect_mistake("add m x\ndown rome", "line 2: there's no office called rome")
}

test "a line break that isn't LF or CR LF stops the run" with scenarios {
  expect_mistake(
    "add fee Pay in full.\rdelete fee\nlookup fee\n",
    "line 1: U+000D breaks the line, which may only end with LF or CR LF",
  )
  expect_mistake(
    "add fee Pay in full.\n# Retire it.\u{b}delete fee\nlookup fee\n",
    "line 2: U+000B breaks the line, which may only end with LF or CR LF",
  )
  expect_mistake(
    "# Retire it.\rdelete fee\r",
    "line 1: U+000D breaks the line, which may only end with LF or CR LF",
  )
}

test "a name that isn't what it looks like stops the run" with scenarios {
  expect_mistake(
    "add fee Pay in full.\ndelete fee\u{a0}\nlookup fee\n",
    "line 2: a name can't contain U+00A0",
  )
  expect_mistake(
    "offices hq\u{200b} annex\nadd fee Pay in full.\n",
    "line 1: a name can't contain U+200B",
  )
  expect_mistake(
    "add pr\u{e9}avis Trente jours.\ndelete pre\u{301}avis\nlist\n",
    "line 2: the name pre\u{301}avis isn't in Unicode's composed form (NFC)",
  )
}

test "offices that are named after another command stop the run" with scenarios {
  expect_mistake(
    "add fee Pay.\n\noffices oslo rome\n",
    "line 3: `offices` can only be the first command",
  )
}

test "a comment after the offices stops the run" with scenarios {
  expect_mistake(
    "offices london paris tokyo # the three main ones\ndown paris\ndown tokyo\nadd fee Pay.\n",
    "line 1: an office's name can't contain #",
  )
  expect_mistake(
    "# Our offices\noffices london paris tokyo# london is the head office\nlist\n",
    "line 2: an office's name can't contain #",
  )
}

test "a repair takes one known office, or none" with scenarios {
  expect_mistake("add fee Pay in full.\nrepair berlin\n", "line 2: there's no office called berlin")
  expect_mistake(
    "compare london\nrepair\nrepair paris tokyo\n",
    "line 3: expected `repair [OFFICE [from OTHER]]`",
  )
}

test "a repair from another office takes two known ones that differ" with scenarios {
  expect_mistake(
    "add fee Pay in full.\nrepair tokyo from tokyo\n",
    "line 2: tokyo can't be repaired from itself",
  )
  expect_mistake(
    "repair tokyo from paris\nrepair tokyo from berlin\n",
    "line 2: there's no office called berlin",
  )
  expect_mistake("repair tokyo to paris\n", "line 1: expected `repair [OFFICE [from OTHER]]`")
}

// ---- Names and wordings ----

test "names may be in any alphabet, and letters that look alike make different ones"
    with scenarios {
  input =
    "offices hq\nadd शुल्क One.\nadd fee Two.\nadd f\u{435}\u{435} Three.\nadd (end) Four.\nshow\n"
  output = """
    > add शुल्क One.
    v1 (add शुल्क) is complete: hq confirmed the entry
    > add fee Two.
    v2 (add fee) is complete: hq confirmed the entry
    > add f\u{435}\u{435} Three.
    v3 (add f\u{435}\u{435}) is complete: hq confirmed the entry
    > add (end) Four.
    v4 (add (end)) is complete: hq confirmed the entry
    > show
      hq  up  (v0) (end):v4 (v0) fee:v2 (v0) f\u{435}\u{435}:v3 (v0) शुल्क:v1 (v0)

    messages: 8 delivered, 0 repeated, 0 lost, 0 still held

    """
  expect_output(input, output)
}

test "a clause's name and its wording may contain #" with scenarios {
  output = """
    > add #4 Pay invoice # 12.
    v1 (add #4) is complete: london confirmed the entry
    > lookup #4
    #4 is live at v1: Pay invoice # 12.
                london
      #4  live  entry v1

    messages: 4 delivered, 0 repeated, 0 lost, 0 still held
    """
  expect_transcript(output, first_line: "offices london")
}

test "a wording is the rest of its line, with single spaces" with scenarios {
  input = "offices hq\nadd late  fee\tPay\u{1b} now.   # note\nlookup late\nlist"
  output = """
    > add late fee Pay\u{fffd} now. # note
    v1 (add late) is complete: hq confirmed the entry
    > lookup late
    late is live at v1: fee Pay\u{fffd} now. # note
                  hq
      late  live  entry v1
    > list
    1 clause: late
                   hq
      late   live  entry v1
      (end)        gap v0

    messages: 8 delivered, 0 repeated, 0 lost, 0 still held

    """
  expect_output(input, output)
}

test "wordings and comments may have what names may not" with scenarios {
  input = "\u{feff}# Pasted\u{200b} from\u{a0}email\r\noffices zürich\r\n"
    + "add §4-préavis 30\u{a0}jours de pre\u{301}avis.\r\n\tlookup\t§4-préavis \r\n"
  output = """
    > add §4-préavis 30\u{a0}jours de pre\u{301}avis.
    v1 (add §4-préavis) is complete: zürich confirmed the entry
    > lookup §4-préavis
    §4-préavis is live at v1: 30\u{a0}jours de pre\u{301}avis.
                        zürich
      §4-préavis  live  entry v1

    messages: 4 delivered, 0 repeated, 0 lost, 0 still held

    """
  expect_output(input, output)
}

test "control characters in a script don't reach the terminal" with scenarios {
  with_tool(() => {
    output = run_command("", input: "add m c\u{1b}d\nlookup m\nlist\nshow").stdout
    expect output.contains("m is live at v1: c\u{fffd}d") and not output.contains("\u{1b}")
  })

  expect_mistake("add a\u{1b}b c", "line 1: a name can't contain U+001B")
}

// ---- Edits, lookups and listings ----

test "a retired clause is left out of a listing, and is live once it's added again" with scenarios {
  output = """
    > down london
    > add fee Pay.
    v1 (add fee) is complete: paris and tokyo confirmed the entry
    > add indemnity Old.
    v2 (add indemnity) is complete: paris and tokyo confirmed the entry
    > add Zone Europe.
    v3 (add Zone) is complete: paris and tokyo confirmed the entry
    > up london
    > down tokyo
    > delete indemnity
    v4 (delete indemnity) is complete: london and paris confirmed a gap from fee to the end
    the votes before it wrote:
                       london  paris     tokyo
      fee        live  gap v0  entry v1  -
      indemnity  live  gap v0  entry v2  -
      (end)            gap v0  gap v0    -
    > up tokyo
    > down paris
    > list
    2 clauses: Zone fee
                         london    paris  tokyo
      Zone       live    gap v0    -      entry v3
      fee        live    entry v1  -      entry v1
      indemnity  absent  gap v4    -      entry v2
      (end)              gap v4    -      gap v0
    > add indemnity New.
    v5 (add indemnity) is complete: london and tokyo confirmed the entry
    > up paris
    > down london
    > lookup indemnity
    indemnity is live at v5: New.
                       london  paris   tokyo
      indemnity  live  -       gap v4  entry v5
    > lookup venue
    venue is absent at v4
                     london  paris   tokyo
      venue  absent  -       gap v4  gap v0

    messages: 56 delivered, 0 repeated, 14 lost, 0 still held
    """
  expect_transcript(output)
}

test "half of four offices isn't a majority" with scenarios {
  output = """
    > down c
    > down d
    > delete fee
    v1 (delete fee) is in progress: looking for neighbors, but a and b replied, which isn't a majority of 4
    > list
    no answer: a and b replied, which isn't a majority of 4
    > up c
    v1 (delete fee) is complete: a, b and c confirmed a gap from the start to the end
    the votes before it wrote:
                 a       b       c       d
      (start)    gap v0  gap v0  gap v0  -
      (end)      gap v0  gap v0  gap v0  -
    fee was already absent
    > list
    0 clauses
               a       b       c       d
      (end)    gap v1  gap v1  gap v1  -

    messages: 28 delivered, 0 repeated, 10 lost, 0 still held
    """
  expect_transcript(output, first_line: "offices a b c d")
}

// ---- An edit in progress ----

test "while a deletion is in progress, a clause may be absent and then live" with scenarios {
  output = """
    > down tokyo
    > add fee Pay.
    v1 (add fee) is complete: london and paris confirmed the entry
    > read-only paris
    > delete fee
    v2 (delete fee) is in progress: london confirmed a gap from the start to the end
    > lookup fee
    fee is absent at v2
                   london  paris     tokyo
      fee  absent  gap v2  entry v1  -
    > read-only tokyo
    v2 (delete fee) is in progress: london confirmed a gap from the start to the end
    > down london
    v2 (delete fee) is in progress: london confirmed a gap from the start to the end
    > lookup fee
    fee is live at v1: Pay.
                 london  paris     tokyo
      fee  live  -       entry v1  gap v0
    > up paris
    v2 (delete fee) is complete: london and paris confirmed a gap from the start to the end
    the votes before it wrote:
                     london    paris     tokyo
      (start)        gap v0    gap v0    -
      fee      live  entry v1  entry v1  -
      (end)          gap v0    gap v0    -
    > lookup fee
    fee is absent at v2
                   london  paris   tokyo
      fee  absent  -       gap v2  gap v0

    messages: 32 delivered, 0 repeated, 18 lost, 0 still held
    """
  expect_transcript(output)
}

test "an edit that never completes is named at the end" with scenarios {
  output = """
    > slow a
    > add m x
    v1 (add m) is in progress: no office confirmed the entry

    v1 (add m) is in progress: no office confirmed the entry
    messages: 0 delivered, 0 repeated, 0 lost, 1 still held
    """
  expect_transcript(output, first_line: "offices a")
}

test "edits are refused behind a deletion that has passed a ghost" with scenarios {
  output = """
    > down london
    > add b Pay.
    v1 (add b) is complete: paris and tokyo confirmed the entry
    > up london
    > down tokyo
    > delete b
    v2 (delete b) is complete: london and paris confirmed a gap from the start to the end
    the votes before it wrote:
                     london  paris     tokyo
      (start)        gap v0  gap v0    -
      b        live  gap v0  entry v1  -
      (end)          gap v0  gap v0    -
    > read-only tokyo
    > down london
    > delete a
    v3 (delete a) is in progress: paris confirmed a gap from the start to the end
    > delete b
    refused: v3 (delete a) is still in progress
    > add c Write.
    refused: v3 (delete a) is still in progress

    v3 (delete a) is in progress: paris confirmed a gap from the start to the end
    messages: 34 delivered, 0 repeated, 10 lost, 0 still held
    """
  expect_transcript(output)
}

test "nothing is compared without a majority, or while an edit is in progress" with scenarios {
  output = """
    > down tokyo
    > add fee Pay in full.
    v1 (add fee) is complete: london and paris confirmed the entry
    > down paris
    > repair london
    no answer: london replied, which isn't a majority of 3
    > add notice Either side may give notice.
    v2 (add notice) is in progress: london confirmed the entry
    > compare london
    refused: v2 (add notice) is still in progress
    > repair
    refused: v2 (add notice) is still in progress
    > up tokyo
    v2 (add notice) is complete: london and tokyo confirmed the entry
    > compare tokyo
    tokyo is behind v2: 1 missing, 0 outdated, 0 retired
                    tokyo   majority
      fee  missing  gap v0  entry v1

    messages: 24 delivered, 0 repeated, 9 lost, 0 still held
    """
  expect_transcript(output)
}

test "no office is copied while an edit is in progress" with scenarios {
  output = """
    > down paris
    > down tokyo
    > add fee Pay in 30 days.
    v1 (add fee) is in progress: london confirmed the entry
    > repair tokyo from london
    refused: v1 (add fee) is still in progress

    v1 (add fee) is in progress: london confirmed the entry
    messages: 2 delivered, 0 repeated, 2 lost, 0 still held
    """
  expect_transcript(output)
}

// ---- Slow links and the summary ----

test "a script with no commands has just a summary" with scenarios {
  expect_output(
    "# Nothing to do yet.\n\n",
    "\nmessages: 0 delivered, 0 repeated, 0 lost, 0 still held\n",
  )
}

test "the summary counts held messages, and not the offices that hold them" with scenarios {
  output = """
    > slow hq
    > add fee Pay in full.
    v1 (add fee) is in progress: no office confirmed the entry
    > lookup fee
    no answer: no office replied, which isn't a majority of 1
    > list
    no answer: no office replied, which isn't a majority of 1

    v1 (add fee) is in progress: no office confirmed the entry
    messages: 0 delivered, 0 repeated, 0 lost, 3 still held
    """
  expect_transcript(output, first_line: "offices hq")
}

test "a slow link's messages arrive if it comes up, and are lost if it goes down" with scenarios {
  input = "slow tokyo\nadd fee Pay.\nup tokyo\nslow paris\nadd notice Write.\ndown paris\nup paris\nshow\n"
  output = """
    > slow tokyo
    > add fee Pay.
    v1 (add fee) is complete: london and paris confirmed the entry
    > up tokyo
    > slow paris
    > add notice Write.
    v2 (add notice) is complete: london and tokyo confirmed the entry
    > down paris
    > up paris
    > show
      london  up  (v0) fee:v1 (v0) notice:v2 (v0)
      paris   up  (v0) fee:v1 (v0)
      tokyo   up  (v0) fee:v1 (v0) notice:v2 (v0)

    messages: 10 delivered, 0 repeated, 1 lost, 0 still held

    """
  with_tool(() => {
    write_file("scripts/slow.txt", input)
    expect run_command("scripts/slow.txt") == CommandResult { stdout: output }
  })
}

test "a slow office's request is held with those of the listings" with scenarios {
  output = """
    > slow tokyo
    > repair london
    london is up to date at v0
    > compare tokyo
    tokyo didn't reply

    messages: 10 delivered, 0 repeated, 0 lost, 3 still held
    """
  expect_transcript(output)
}

// ---- Checkups, which compare with a majority and repair from it ----

test "offices are repaired in order, even when none of the majority has every edit" with scenarios {
  output = """
    > add fee Pay in full.
    v1 (add fee) is complete: london and tokyo confirmed the entry
    > add indemnity The client bears all losses.
    v2 (add indemnity) is complete: london and paris confirmed the entry
    > down tokyo
    > delete indemnity
    v3 (delete indemnity) is complete: london and paris confirmed a gap from fee to the end
    the votes before it wrote:
                       london    paris     tokyo
      fee        live  entry v1  entry v1  -
      indemnity  live  entry v2  entry v2  -
      (end)            gap v0    gap v0    -
    > up tokyo
    > down paris
    > add notice Either side may give notice.
    v4 (add notice) is complete: london and tokyo confirmed the entry
    > up paris
    > down london
    > repair
    london didn't reply
    paris is behind v4: 1 missing, 0 outdated, 0 retired
                       paris   majority
      notice  missing  gap v3  entry v4
    paris is repaired to v4
    tokyo is behind v4: 0 missing, 0 outdated, 1 retired
                          tokyo     majority
      indemnity  retired  entry v2  gap v3
    tokyo is repaired to v4
    > add venue The courts of England.
    v5 (add venue) is complete: paris and tokyo confirmed the entry
    > show
      london  down  (v0) fee:v1 (v3) notice:v4 (v3)
      paris   up    (v0) fee:v1 (v3) notice:v4 (v3) venue:v5 (v3)
      tokyo   up    (v0) fee:v1 (v3) notice:v4 (v3) venue:v5 (v3)

    messages: 60 delivered, 0 repeated, 11 lost, 0 still held
    """
  expect_transcript(output)
}

test "an office may be behind in its gaps alone" with scenarios {
  output = """
    > down tokyo
    > add fee Pay in full.
    v1 (add fee) is complete: london and paris confirmed the entry
    > delete fee
    v2 (delete fee) is complete: london and paris confirmed a gap from the start to the end
    the votes before it wrote:
                     london    paris     tokyo
      (start)        gap v0    gap v0    -
      fee      live  entry v1  entry v1  -
      (end)          gap v0    gap v0    -
    > up tokyo
    > compare
    london is up to date at v2
    paris is up to date at v2
    tokyo is behind v2: only gaps differ
    > show
      london  up  (v2)
      paris   up  (v2)
      tokyo   up  (v0)
    > repair tokyo
    tokyo is behind v2: only gaps differ
    tokyo is repaired to v2
    > show
      london  up  (v2)
      paris   up  (v2)
      tokyo   up  (v2)

    messages: 42 delivered, 0 repeated, 5 lost, 0 still held
    """
  expect_transcript(output)
}

test "an office that can't be repaired doesn't stop the others, and isn't repaired later"
    with scenarios {
  output = """
    > add fee Pay in full.
    v1 (add fee) is complete: oslo, lima and cairo confirmed the entry
    > down lima
    > down bern
    > add fee Pay in full.
    v2 (add fee) is complete: rome, oslo and cairo confirmed the entry
    > add Zone Europe only.
    v3 (add Zone) is complete: rome, oslo and cairo confirmed the entry
    > read-only lima
    > down cairo
    > slow bern
    > repair
    rome is up to date at v3
    oslo is up to date at v3
    lima is behind v3: 1 missing, 1 outdated, 0 retired
                      lima      majority
      Zone  missing   gap v0    entry v3
      fee   outdated  entry v1  entry v2
    lima didn't confirm the repair
    cairo didn't reply
    bern didn't reply
    > up lima
    > up bern
    > show
      rome   up    (v0) Zone:v3 (v0) fee:v2 (v0)
      oslo   up    (v0) Zone:v3 (v0) fee:v2 (v0)
      lima   up    (v0) fee:v1 (v0)
      cairo  down  (v0) Zone:v3 (v0) fee:v2 (v0)
      bern   up    (v0) fee:v1 (v0)

    messages: 54 delivered, 0 repeated, 9 lost, 0 still held
    """
  expect_transcript(output, first_line: "offices rome oslo lima cairo bern")
}

// ---- Peer repairs ----

test "an office is given another's entries, wordings and gaps" with scenarios {
  output = """
    > down london
    > add fee Pay in 30 days.
    v1 (add fee) is complete: paris and tokyo confirmed the entry
    > add indemnity The client bears all losses.
    v2 (add indemnity) is complete: paris and tokyo confirmed the entry
    > up london
    > down tokyo
    > add fee Pay in 14 days.
    v3 (add fee) is complete: london and paris confirmed the entry
    > delete indemnity
    v4 (delete indemnity) is complete: london and paris confirmed a gap from fee to the end
    the votes before it wrote:
                       london    paris     tokyo
      fee        live  entry v3  entry v3  -
      indemnity  live  gap v0    entry v2  -
      (end)            gap v0    gap v0    -
    > add notice Either side may give notice.
    v5 (add notice) is complete: london and paris confirmed the entry
    > up tokyo
    > repair tokyo from paris
    tokyo now matches paris
    > show
      london  up  (v0) fee:v3 (v4) notice:v5 (v4)
      paris   up  (v0) fee:v3 (v4) notice:v5 (v4)
      tokyo   up  (v0) fee:v3 (v4) notice:v5 (v4)
    > repair tokyo from london
    tokyo already matches london
    > down paris
    > lookup indemnity
    indemnity is absent at v4
                         london  paris  tokyo
      indemnity  absent  gap v4  -      gap v4

    messages: 46 delivered, 0 repeated, 9 lost, 0 still held
    """
  expect_transcript(output)
}

test "a repair from another office needs no majority" with scenarios {
  output = """
    > down d
    > down e
    > add fee Pay in 30 days.
    v1 (add fee) is complete: a, b and c confirmed the entry
    > up e
    > down c
    > add notice Either side may give notice.
    v2 (add notice) is complete: a, b and e confirmed the entry
    > up c
    > up d
    > down a
    > down b
    > down e
    > repair d
    no answer: c and d replied, which isn't a majority of 5
    > repair d from c
    d now matches c
    > show
      a  down  (v0) fee:v1 (v0) notice:v2 (v0)
      b  down  (v0) fee:v1 (v0) notice:v2 (v0)
      c  up    (v0) fee:v1 (v0)
      d  up    (v0) fee:v1 (v0)
      e  down  (v0) notice:v2 (v0)

    messages: 22 delivered, 0 repeated, 7 lost, 0 still held
    """
  expect_transcript(output, first_line: "offices a b c d e")
}

test "a repair from another office says which of the two failed, and isn't tried again"
    with scenarios {
  output = """
    > down tokyo
    > add fee Pay in 30 days.
    v1 (add fee) is complete: london and paris confirmed the entry
    > down paris
    > repair tokyo from paris
    paris didn't reply
    > read-only paris
    > repair tokyo from paris
    tokyo didn't reply
    > read-only tokyo
    > repair tokyo from paris
    tokyo didn't confirm the repair
    > up tokyo
    > show
      london  up         (v0) fee:v1 (v0)
      paris   read-only  (v0) fee:v1 (v0)
      tokyo   up         (v0)
    > repair tokyo from paris
    tokyo now matches paris
    > read-only tokyo
    > repair tokyo from paris
    tokyo already matches paris
    > slow london
    > repair tokyo from london
    london didn't reply

    messages: 20 delivered, 0 repeated, 4 lost, 1 still held
    """
  expect_transcript(output)
}

test "a repair from an office that lacks an edit says so, even to a read-only one" with scenarios {
  output = """
    > down paris
    > add fee Pay.
    v1 (add fee) is complete: london and tokyo confirmed the entry
    > up paris
    > repair tokyo from paris
    tokyo has something newer than paris
    > read-only tokyo
    > repair tokyo from paris
    tokyo has something newer than paris
    > read-only paris
    > repair paris from tokyo
    paris didn't confirm the repair
    > down tokyo
    > repair tokyo from paris
    tokyo didn't reply

    messages: 20 delivered, 0 repeated, 4 lost, 0 still held
    """
  expect_transcript(output)
}

test "each of two offices may have something newer than the other" with scenarios {
  output = """
    > down paris
    > add fee Pay.
    v1 (add fee) is complete: london and tokyo confirmed the entry
    > up paris
    > down tokyo
    > add notice Write.
    v2 (add notice) is complete: london and paris confirmed the entry
    > up tokyo
    > repair tokyo from paris
    tokyo has something newer than paris
    > repair paris from tokyo
    paris has something newer than tokyo
    > show
      london  up  (v0) fee:v1 (v0) notice:v2 (v0)
      paris   up  (v0) notice:v2 (v0)
      tokyo   up  (v0) fee:v1 (v0)
    > repair tokyo from london
    tokyo now matches london

    messages: 26 delivered, 0 repeated, 2 lost, 0 still held
    """
  expect_transcript(output)
}

test "a newer gap is something newer too" with scenarios {
  output = """
    > down paris
    > delete fee
    v1 (delete fee) is complete: london and tokyo confirmed a gap from the start to the end
    the votes before it wrote:
                 london  paris  tokyo
      (start)    gap v0  -      gap v0
      (end)      gap v0  -      gap v0
    fee was already absent
    > up paris
    > repair tokyo from paris
    tokyo has something newer than paris
    > repair paris from tokyo
    paris now matches tokyo
    > repair tokyo from paris
    tokyo already matches paris

    messages: 28 delivered, 0 repeated, 3 lost, 0 still held
    """
  expect_transcript(output)
}

test "an office called from is repaired, and copied, like any other" with scenarios {
  output = """
    > down from
    > add fee Pay in 30 days.
    v1 (add fee) is complete: paris and tokyo confirmed the entry
    > delete fee
    v2 (delete fee) is complete: paris and tokyo confirmed a gap from the start to the end
    the votes before it wrote:
                     from  paris     tokyo
      (start)        -     gap v0    gap v0
      fee      live  -     entry v1  entry v1
      (end)          -     gap v0    gap v0
    > up from
    > repair from from paris
    from now matches paris
    > repair tokyo from from
    tokyo already matches from
    > show
      from   up  (v2)
      paris  up  (v2)
      tokyo  up  (v2)

    messages: 30 delivered, 0 repeated, 5 lost, 0 still held
    """
  expect_transcript(output, first_line: "offices from paris tokyo")
}
