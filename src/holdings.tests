import ./samples { replayed }

fn summary(history: Str, on: Str) -> List<Text> {
  ledger = replayed(history, on)
  list(ledger).map(holding => {
    "{holding.holder}, {ledger.vendors.name(holding.highest)}: {holding.seats} seats, "
      + "{holding.maintained} maintained, from {holding.purchases(ledger).join(" ")}"
  })
}

test "seats with the same highest version are added up, however they came by it" {
  history = """
    2010-02-01 A purchase 10 Draw 1 for Beta
    2011-01-01 T transfer 7 of A to Acme
    2012-01-01 M maintain 4 of T until 2012-12-31
    2012-07-01 B purchase 5 Draw 2 for Acme
    """
  expect summary(history, "2012-12-31") == [
    "Acme, Draw 2: 9 seats, 4 maintained, from A B",
    "Acme, Draw 1: 3 seats, 0 maintained, from A",
    "Beta, Draw 1: 3 seats, 0 maintained, from A",
  ]
  expect summary(history, "2013-01-01")[0] == "Acme, Draw 2: 9 seats, 0 maintained, from A B"
}

expect summary("", "2020-01-01").is_empty()
