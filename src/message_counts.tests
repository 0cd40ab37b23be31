// The summary at the end of a transcript counts just the messages that the commands call for.
import ./checkup { Goal }
import ./helpers { link_line, transcript_of }
import ./network { Faults, Link }

const offices: List<Text> = ["a", "b", "c", "d", "e", "f", "g"]

type FewTimes = Size where it <= 6

data Counts { delivered: Int, repeated: Int, lost: Int, held: Int }

fn counts_after(text: Str, faults: Faults) -> Counts {
  summary = copy transcript_of(text, faults).lines().last() else panic("there's a summary")
  [delivered, repeated, lost, held] =
    summary.words().filter_map(word => word.to_int()) else panic("a summary has four counts")
  Counts { delivered, repeated, lost, held }
}

// Four of the seven offices are up and nothing is lost by chance, so each command asks every office
// just once, and each request that arrives is answered.
test "the summary counts every request and reply of the run" (
  links: [Link; 3],
  additions: FewTimes,
  lookups: FewTimes,
  ends_with_outage: Bool,
) {
  var text = "offices {offices.join(" ")}\n"
  for id, link in links { text.add("{link_line(link, offices[id])}\n") }

  text.add("add m x\n".repeat(additions) + "lookup m\n".repeat(lookups))
  if ends_with_outage { text.add("down {offices[0]}\n") }

  requests = additions + lookups
  var arrived = 4 * requests, lost = 0, held = 0
  for id, link in links {
    match link {
      :up => arrived += requests
      :down => lost += requests
      :slow => if id == 0 and ends_with_outage { lost += requests } else { held += requests }
      :read_only => {
        arrived += lookups
        lost += additions
      }
    }
  }

  expect transcript_of(text).lines().last()
    == "messages: {2 * arrived} delivered, 0 repeated, {lost} lost, {held} still held"
}

// London and Paris are up to date, and Tokyo missed the one clause, so a listing takes two polls.
test "a comparison or a repair sends a listing's messages, and each of its own just once" (
  seed: Int,
  link: Link,
  goal: Goal,
  takes_all: Bool,
) {
  start = "down tokyo\nadd m x\n{link_line(link, "tokyo")}\n"
  var counts = counts_after("{start}list", Faults { seed })
  if takes_all { counts.delivered += 4 }  // London and Paris are each asked, and reply.
  writes = Int(goal is :repair)
  match link {
    :up => counts.delivered += 2 + 2 * writes
    :down => counts.lost += 1
    :slow => counts.held += 1
    :read_only => {
      counts.delivered += 2
      counts.lost += writes
    }
  }

  command = if takes_all { "{goal.name}" } else { "{goal.name} tokyo" }
  expect counts_after(start + command, Faults { seed }) == counts
}

// Tokyo is behind Paris, or ahead of it, or neither.
test "a repair from another office sends each message once, and mending a link sends no more" {
  (source_link, link) = (each(Link.all), each(Link.all))
  outage = each("down tokyo", "down paris", "down london")
  start = "{outage}\nadd m x\n{link_line(source_link, "paris")}\n{link_line(link, "tokyo")}\n"
  var counts = counts_after(start, Faults {})
  for asked in [source_link, link] {
    match asked {
      :up | :read_only => counts.delivered += 2
      :down => counts.lost += 1
      :slow => counts.held += 1
    }

    if asked is :down | :slow { break }
  }

  if source_link is :up | :read_only and outage != "down london" {
    if link is :up { counts.delivered += 2 }
    if link is :read_only { counts.lost += 1 }
  }

  repaired = "{start}repair tokyo from paris\n"
  expect counts_after(repaired, Faults {}) == counts
  expect counts_after("{repaired}up paris\nup tokyo", Faults {}) == Counts {
    delivered: counts.delivered + 2 * counts.held,
    repeated: 0,
    lost: counts.lost,
    held: 0,
  }
}
