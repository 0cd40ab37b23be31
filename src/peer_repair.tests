// A peer repair does no harm, even from an office that's behind.
import ./helpers { names, pick, transcript_of }
import ./network { Faults }

// Each edit needs both of the offices that are up, so no loss changes who holds it.
test "a repair from another office undoes no edit, on any network" (faults: Faults) {
  (edits, answer) = each(
    ("down paris\nadd fee Old.", "live at v1: Old."),
    ("down tokyo\nadd fee Old.\nup tokyo\ndown paris\nadd fee New.", "live at v2: New."),
    ("down tokyo\nadd fee Old.\nup tokyo\ndown paris\ndelete fee", "absent at v2"),
    ("down paris\ndelete fee", "absent at v1"),
  )

  // Paris may also have a later edit that Tokyo lacks, so that neither has all that the other does.
  later = each("", "down tokyo\nadd venue Here.\nup tokyo\n")
  text = "{edits}\nup paris\n{later}down london\nrepair tokyo from paris\nlookup fee"
  expect transcript_of(text, faults)
    .contains("\ntokyo has something newer than paris\n> lookup fee\nfee is {answer}\n")
}

test "mending the link cures any repair that wasn't confirmed, and none that has something newer" (
  faults: Faults,
  edits: [(u8, Bool, u8); 3],
) {
  var text = ""
  for (number, is_deletion, missed_by) in edits {
    office = pick(["london", "paris", "tokyo"], missed_by)
    name = pick(names, number)
    line = if is_deletion { "delete {name}" } else { "add {name} Wording #0, in FULL." }
    text.add("down {office}\n{line}\nup {office}\n")
  }

  text.add("read-only tokyo\nrepair tokyo from paris\nup tokyo\nrepair tokyo from paris")
  output = transcript_of(text, faults)
  [first, second] =
    output.lines().filter(line => line.starts_with("tokyo ")) else panic("two reports")
  expect second
    == if first == "tokyo didn't confirm the repair" { "tokyo now matches paris" } else { first }
}

test "a retired clause is only copied to an office that missed its deletion too" {
  start = "offices a b c d e\ndown e\nadd fee Old.\ndown d\ndelete fee\nup d\nup e\n"
  output = transcript_of("{start}repair e from d\nrepair a from d\ndown b\ndown c\nlookup fee")
  expect output.contains("\ne now matches d\n> repair a from d\na has something newer than d\n")
  expect output.contains("\nfee is absent at v2\n")
}
