import ./gears { Stage }

expect TurnsRange.read("18-20.50") == TurnsRange { low: 18, high: 20.5 }
expect TurnsRange.read("2.619 - 2.619") == TurnsRange { low: 2.619, high: 2.619 }
expect TurnsRange.read("1-1000000") == TurnsRange { low: 1, high: 1_000_000 }

expect TurnsRange.read(each("", "-", "5", "5-", "-5", "5--6", "1-2-3", "5:6", "a-b")) is none
expect TurnsRange.read(each("0.999-2", "1-1000000.001", "2.001-2", "1.0001-2", "1-2.0001")) is none
expect TurnsRange.read("1-99999999999999999999999") is none

test "no text makes the reader panic" (text: Str) { _ = TurnsRange.read(text) }

test "both ends count" {
  expect TurnsRange { low: 2.5, high: 2.5 }.has(Stage { guide: 55, spool: 22 })
  expect TurnsRange { low: 1, high: 1_000_000 }.has(Stage {
    guide: 1_000_000,
    spool: each(1, 1_000_000),
  })
}

test "a ratio isn't rounded into the range" {
  // These make 2.61904… and 1.61764… turns, which print as 2.619 and 1.618.
  expect not TurnsRange { low: 2, high: 2.619 }.has(Stage { guide: 55, spool: 21 })
  expect not TurnsRange { low: 1.618, high: 2 }.has(Stage { guide: 55, spool: 34 })
}
