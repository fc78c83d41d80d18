import json

// It has delivered 5, skipped 6 to 8, and failed to deliver 9.
fn sample() -> Ledger {
  var ledger = Ledger.new(5)
  ledger.start(5)
  ledger.record_delivery(5)
  ledger.skip(Gap { first: 6, last: 8 })
  ledger.start(9)
  ledger.record_failure(9)
  ledger
}

test "each number has its fate" {
  numbers: [Number] = [4, 5, 6, 8, 9, 10]
  expect numbers.map(number => sample().fate(number))
    == [:before_first, :delivered, :skipped, :skipped, :awaited, :awaited]
}

test "a skip is owed a report until one is recorded" {
  var ledger = sample()
  expect ledger.unreported() == Gap { first: 6, last: 8 }
  ledger.record_report()
  expect ledger.unreported() is none
}

const saved =
  `{"first":5,"next":9,"attempt":"failed","skipped":[{"first":6,"last":8}],"reported":0,`
    + `"has_fingerprints":true}`

expect json.encode(sample()) == saved
expect json.decode_saved<Ledger>(saved) == sample()

test "an earlier release's ledger is read, and has no hashes" {
  var ledger = json.decode_saved<Ledger>(saved.replace(`,"has_fingerprints":true`, ""))
  expect not ledger.has_hashes
  ledger.record_hashes()
  expect ledger == sample()
}

test "a discard is saved under the names that earlier releases gave it" {
  var ledger = sample()
  ledger.decide(Ruling { request: "r", number: 12, effect: :discarded("sha256 00", "12") })
  expected = saved.trim_suffix("}")
    + `,"discarded":[{"number":12,"fingerprint":"sha256 00"}],`
    + `"ruling":{"request":"r","number":12,"effect":{"discarded":["sha256 00","12"]}},`
    + `"duty":"move_copy"}`
  expect json.encode(ledger) == expected and json.decode_saved<Ledger>(expected) == ledger
}

test "a ledger that contradicts itself can't be read" {
  damaged =
    each(saved.replace(`"next":9`, `"next":7`), saved.replace(`"reported":0`, `"reported":2`))
  expect json.decode_saved<Ledger>(damaged) fails json.Error { .. }
}
