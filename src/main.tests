// These tests run the real main on a simulated machine.
import server/scenarios { CommandResult, run_command, start_command }

const retirement: [u8] = embed "../examples/retirement.txt"
const retirement_output: [u8] = embed "../examples/retirement.out"
const half_done: [u8] = embed "../examples/half-done.txt"
const half_done_output: [u8] = embed "../examples/half-done.out"

fn with_tool(scene: fn()) {
  scenarios.run(main, autostart: false, files: [("script", "add m On m.\nlookup m\n")], scene)
}

test "the examples print their transcripts" with scenarios {
  (input, output) = each((retirement, retirement_output), (half_done, half_done_output))
  with_tool(() => {
    expect run_command("", input: input.utf8_lossy())
      == CommandResult { stdout: output.utf8_lossy() }
  })
}

test "a bad network changes the traffic, but not the answers" (seed: u16) with scenarios {
  with_tool(() => {
    output =
      run_command("--seed {seed} --loss 60 --repeats 60", input: retirement.utf8_lossy()).stdout
    expect output.contains("\nindemnity is absent at v4\n")
    expect output.contains("\n2 clauses: arbitration notice\n")
    expect not output.contains(" 0 repeated")
  })
}

test "each option reaches the network" with scenarios {
  with_tool(() => {
    plain = run_command("script").stdout
    expect plain.ends_with("messages: 12 delivered, 0 repeated, 0 lost, 0 still held\n")
    expect not run_command("script --loss 90").stdout.contains(" 0 lost")
    expect not run_command("script --repeats 90").stdout.contains(" 0 repeated")
    expect [2, 3, 4].any(seed => run_command("script --seed {seed}").stdout != plain)
  })
}

test "an edit that never completes is named at the end" with scenarios {
  with_tool(() => {
    expect run_command("", input: "offices a\nslow a\nadd m x").stdout == """
      > slow a
      > add m x
      v1 (add m) is in progress: no office confirmed the entry

      v1 (add m) is in progress: no office confirmed the entry
      messages: 0 delivered, 0 repeated, 0 lost, 1 still held

      """
  })
}

test "control characters in a script don't reach the terminal" with scenarios {
  with_tool(() => {
    output = run_command("", input: "add a\u{1b}b c\u{1b}d\nlookup a\u{1b}b\nlist\nshow").stdout
    expect output.contains("a\u{fffd}b is live at v1: c\u{fffd}d") and not output.contains("\u{1b}")
  })
}

test "a mistake stops the run before any command" with scenarios {
  with_tool(() => {
    expect run_command("", input: "add m x\ndown rome")
      == CommandResult { exit_code: 1, stderr: "clauses: line 2: there's no office called rome\n" }
    expect run_command("x")
      == CommandResult { exit_code: 2, stderr: "clauses: \"x\": no such file or folder\n" }
    expect run_command("--loss 100")
      == CommandResult { exit_code: 2, stderr: "clauses: --loss must be 0 to 99 (see --help)\n" }
  })
}

test "a reader that goes away ends the tool with 141" with scenarios {
  with_tool(() => {
    process = start_command("script")
    process.close_output()
    expect process.wait_for_exit(1m) == 141
  })
}
