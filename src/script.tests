fn command_of(line: Str) -> Command { parse(line).steps[0].command }

test command_of {
  "add notice 30 days, see #4"   => :change(:add("notice", "30 days, see #4"))
  " add\tnotice  30   days "     => :change(:add("notice", "30 days"))
  "add notice 30\u{c}days\rlist" => :change(:add("notice", "30 days list"))
  "delete préavis"               => :change(:delete("préavis"))
  "lookup notice"                => :ask(:lookup("notice"))
  "add Fee In FULL"              => :change(:add("Fee", "In FULL"))
  "delete Fee"                   => :change(:delete("Fee"))
  "lookup Fee"                   => :ask(:lookup("Fee"))
  "list"                         => :ask(:listing)
  "show"                         => :show
  "up london"                    => :set_link(0, :up)
  "down paris"                   => :set_link(1, :down)
  "slow tokyo"                   => :set_link(2, :slow)
  "read-only tokyo"              => :set_link(2, :read_only)
}

test "a script may name its offices, after any comments and blank lines" {
  expect parse("# Two offices\r\n\r\noffices oslo rome\r\n  # Rome fails\r\ndown  rome") == Script {
    offices: ["oslo", "rome"],
    steps: [Step { text: "down rome", command: :set_link(1, :down) }],
  }
}

fn complaint(text: Str) -> Text {
  _ = parse(text) catch invalid { return invalid.message() }
  "accepted"
}

test complaint {
  ""                        => "accepted"
  "\n# note\nremove x"      => "line 3: there's no command called remove"
  "add notice"              => "line 1: expected `add NAME WORDING`"
  "delete"                  => "line 1: expected `delete NAME`"
  "lookup force majeure"    => "line 1: expected `lookup NAME`"
  "list all"                => "line 1: expected `list`"
  "down paris tokyo"        => "line 1: expected `down OFFICE`"
  "offices oslo\nup london" => "line 2: there's no office called london"
  "down Paris"              => "line 1: there's no office called Paris"
  "offices"                 => "line 1: expected `offices NAME...`"
  "offices a b a"           => "line 1: two offices are called a"
  "list\noffices a"         => "line 2: `offices` can only be the first command"
  "offices a\noffices b"    => "line 2: `offices` can only be the first command"
}
