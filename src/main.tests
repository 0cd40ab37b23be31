// These tests run the real main on a simulated machine.
import server/scenarios { CommandResult, run_command, start_command }

const retirement: [u8] = embed "../examples/retirement.txt"
const retirement_output: [u8] = embed "../examples/retirement.out"
const half_done: [u8] = embed "../examples/half-done.txt"
const half_done_output: [u8] = embed "../examples/half-done.out"
const repair: [u8] = embed "../examples/repair.txt"
const repair_output: [u8] = embed "../examples/repair.out"

fn with_tool(scene: fn()) {
  scenarios.run(main, autostart: false, files: [("script", "add m On m.\nlookup m\n")], scene)
}

test "the examples print their transcripts" with scenarios {
  (input, output) =
    each((retirement, retirement_output), (half_done, half_done_output), (repair, repair_output))
  with_tool(() => {
    expect run_command("", input: input.utf8_lossy())
      == CommandResult { stdout: output.utf8_lossy() }
  })
}

test "a bad network changes the traffic, but not the answers" (seed: u16) with scenarios {
  with_tool(() => {
    output =
      run_command("--seed {seed} --loss 60 --repeats 60", input: retirement.utf8_lossy()).stdout
    expect output.contains("\nindemnity is absent at v4\n")
    expect output.contains("\n2 clauses: arbitration notice\n")
    expect not output.contains(" 0 repeated")
  })
}

test "each option reaches the network" with scenarios {
  with_tool(() => {
    plain = run_command("script").stdout
    expect plain.ends_with("messages: 12 delivered, 0 repeated, 0 lost, 0 still held\n")
    expect not run_command("script --loss 90").stdout.contains(" 0 lost")
    expect not run_command("script --repeats 90").stdout.contains(" 0 repeated")
    expect [2, 3, 4].any(seed => run_command("script --seed {seed}").stdout != plain)
  })
}

test "an edit that never completes is named at the end" with scenarios {
  with_tool(() => {
    expect run_command("", input: "offices a\nslow a\nadd m x").stdout == """
      > slow a
      > add m x
      v1 (add m) is in progress: no office confirmed the entry

      v1 (add m) is in progress: no office confirmed the entry
      messages: 0 delivered, 0 repeated, 0 lost, 1 still held

      """
  })
}

test "the summary counts held messages, and not the offices that hold them" with scenarios {
  input = "offices hq\nslow hq\nadd fee Pay in full.\nlookup fee\nlist\n"
  output = """
    > slow hq
    > add fee Pay in full.
    v1 (add fee) is in progress: no office confirmed the entry
    > lookup fee
    no answer: no office replied, which isn't a majority of 1
    > list
    no answer: no office replied, which isn't a majority of 1

    v1 (add fee) is in progress: no office confirmed the entry
    messages: 0 delivered, 0 repeated, 0 lost, 3 still held

    """
  with_tool(() => {
    expect run_command("", input: input) == CommandResult { stdout: output }
  })
}

test "control characters in a script don't reach the terminal" with scenarios {
  with_tool(() => {
    output = run_command("", input: "add m c\u{1b}d\nlookup m\nlist\nshow").stdout
    expect output.contains("m is live at v1: c\u{fffd}d") and not output.contains("\u{1b}")
    expect run_command("", input: "add a\u{1b}b c")
      == CommandResult { exit_code: 1, stderr: "clauses: line 1: a name can't contain U+001B\n" }
  })
}

test "a mistake stops the run before any command" with scenarios {
  with_tool(() => {
    expect run_command("", input: "add m x\ndown rome")
      == CommandResult { exit_code: 1, stderr: "clauses: line 2: there's no office called rome\n" }
    expect run_command("x")
      == CommandResult { exit_code: 2, stderr: "clauses: \"x\": no such file or folder\n" }
    expect run_command("--loss 100")
      == CommandResult { exit_code: 2, stderr: "clauses: --loss must be 0 to 99 (see --help)\n" }
  })
}

test "a reader that goes away ends the tool with 141" with scenarios {
  with_tool(() => {
    process = start_command("script")
    process.close_output()
    expect process.wait_for_exit(1m) == 141
  })
}

fn expect_refusal(input: Str, complaint: Str) {
  with_tool(() => {
    expect run_command("", input: input)
      == CommandResult { exit_code: 1, stderr: "clauses: {complaint}\n" }
  })
}

test "a name that isn't what it looks like stops the run" with scenarios {
  expect_refusal(
    "add fee Pay in full.\ndelete fee\u{a0}\nlookup fee\n",
    "line 2: a name can't contain U+00A0",
  )
  expect_refusal(
    "offices hq\u{200b} annex\nadd fee Pay in full.\n",
    "line 1: a name can't contain U+200B",
  )
  expect_refusal(
    "add pr\u{e9}avis Trente jours.\ndelete pre\u{301}avis\nlist\n",
    "line 2: the name pre\u{301}avis isn't in Unicode's composed form (NFC)",
  )
}

test "a line break that isn't LF or CR LF stops the run" with scenarios {
  expect_refusal(
    "add fee Pay in full.\rdelete fee\nlookup fee\n",
    "line 1: U+000D breaks the line, which may only end with LF or CR LF",
  )
  expect_refusal(
    "add fee Pay in full.\n# Retire it.\u{b}delete fee\nlookup fee\n",
    "line 2: U+000B breaks the line, which may only end with LF or CR LF",
  )
  expect_refusal(
    "# Retire it.\rdelete fee\r",
    "line 1: U+000D breaks the line, which may only end with LF or CR LF",
  )
}

test "wordings and comments may have what names may not" with scenarios {
  input = "\u{feff}# Pasted\u{200b} from\u{a0}email\r\noffices zürich\r\n"
    + "add §4-préavis 30\u{a0}jours de pre\u{301}avis.\r\n\tlookup\t§4-préavis \r\n"
  output = """
    > add §4-préavis 30\u{a0}jours de pre\u{301}avis.
    v1 (add §4-préavis) is complete: zürich confirmed the entry
    > lookup §4-préavis
    §4-préavis is live at v1: 30\u{a0}jours de pre\u{301}avis.
                        zürich
      §4-préavis  live  entry v1

    messages: 4 delivered, 0 repeated, 0 lost, 0 still held

    """
  with_tool(() => {
    expect run_command("", input: input) == CommandResult { stdout: output }
  })
}

test "names may be in any alphabet, and letters that look alike make different ones"
    with scenarios {
  input =
    "offices hq\nadd शुल्क One.\nadd fee Two.\nadd f\u{435}\u{435} Three.\nadd (end) Four.\nshow\n"
  output = """
    > add शुल्क One.
    v1 (add शुल्क) is complete: hq confirmed the entry
    > add fee Two.
    v2 (add fee) is complete: hq confirmed the entry
    > add f\u{435}\u{435} Three.
    v3 (add f\u{435}\u{435}) is complete: hq confirmed the entry
    > add (end) Four.
    v4 (add (end)) is complete: hq confirmed the entry
    > show
      hq  up  (v0) (end):v4 (v0) fee:v2 (v0) f\u{435}\u{435}:v3 (v0) शुल्क:v1 (v0)

    messages: 8 delivered, 0 repeated, 0 lost, 0 still held

    """
  with_tool(() => {
    expect run_command("", input: input) == CommandResult { stdout: output }
  })
}
