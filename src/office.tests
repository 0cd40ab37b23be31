import ./directory { Entry, Gap }
import ./snapshot { Snapshot }

fn addition(version: Version) -> Request {
  :store(:entry(Entry { name: "m", wording: Frozen.of("x"), version }))
}

fn empty_gap(version: Version) -> Gap { Gap { below: none, version, above: none } }

test "an office replies with the gap that a deletion left" {
  var office = Office.new()
  expect office.handle(addition(1)) == :stored
  expect office.handle(:store(:gap(empty_gap(2)))) == :stored
  expect office.handle(:gap_at(:before("m"))) == :gap(empty_gap(2))
}

test "a late addition doesn't undo a deletion" {
  var office = Office.new()
  _ = office.handle(:store(:gap(empty_gap(2))))
  expect office.handle(addition(1)) is none
  expect office.directory.entries.is_empty()
}

test "a late deletion doesn't undo an addition" {
  var office = Office.new()
  _ = office.handle(addition(3))
  expect office.handle(:store(:gap(empty_gap(2)))) is none
  expect office.directory.entries.size == 1
}

test "a repeated write is acknowledged again, in case the first reply was lost" {
  var office = Office.new()
  _ = office.handle(addition(1))
  expect office.handle(addition(1)) == :stored
  expect office.directory.entries.size == 1
}

fn empty_library(version: Version) -> Snapshot {
  var directory = Directory.new()
  directory.widen(empty_gap(version))
  Snapshot { version, directory }
}

test "a repair may be repeated, and a late addition doesn't undo it" {
  var office = Office.new()
  _ = office.handle(addition(1))
  for _ in 0..2 { expect office.handle(:repair(empty_library(3))) == :stored }
  expect office.handle(addition(2)) is none
  expect office.directory == empty_library(3).directory
}

test "a late repair doesn't undo an addition" {
  var office = Office.new()
  _ = office.handle(addition(3))
  expect office.handle(:repair(empty_library(2))) == :declined
  expect office.directory.entries.size == 1
}

test "a repair that lacks an edit which the office has stored isn't taken, however recent it is" {
  var office = Office.new(), directory = Directory.new()
  _ = office.handle(each(addition(1), :store(:gap(empty_gap(1)))))
  before = copy office
  directory.store(Entry { name: "z", wording: Frozen.of("x"), version: 2 })
  expect office.handle(:repair(Snapshot { version: 2, directory })) == :declined
  expect office == before
}
