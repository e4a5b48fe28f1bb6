import ./catalog_file
import ./history_file
import ./model { stories_with_conversions }
import ./samples { replayed }

const bought = "2010-02-01 A purchase 10 Draw 1 for Acme\n"

// Describes each batch that still has seats, with the versions that it may run.
fn live(history: Str, on: Str = "2020-01-01") -> List<Text> {
  ledger = replayed(history, on)
  var found = List<Text>()
  for id, seats in ledger.batches.live {
    if seats == 0 { continue }
    entitlement = ledger.entitlement(id)
    versions = ledger.versions(id).map(version => ledger.vendors.release(version).name)
    found.push("{entitlement.name}: {seats} of {versions.join("+")} for {entitlement.holder}")
  }

  found
}

fn refusals(history: Str) -> List<Text> {
  _ = replayed(history) catch BadHistory(e) { return e.refused.map(refused => "{refused.reason}") }
  []
}

test "a transfer splits a batch" {
  expect live(bought + "2011-01-01 T transfer 4 of A to Beta")
    == ["A: 6 of 1 for Acme", "T: 4 of 1 for Beta"]
}

test "records are replayed by date, and those after the day are left out" {
  history = "2011-01-01 T transfer 10 of A to Beta\n" + bought
  expect live(history, on: "2011-01-01") == ["T: 10 of 1 for Beta"]
  expect live(history, on: "2010-12-31") == ["A: 10 of 1 for Acme"]
  expect live(history, on: "2010-01-31").is_empty()
}

test "records of one day are replayed in the order given" {
  transfer = "2010-02-01 T transfer 10 of A to Beta\n"
  expect live(bought + transfer) == ["T: 10 of 1 for Beta"]
  expect refusals(transfer + bought) == ["no record A was accepted before it"]
}

test "a record's parts are taken in order, unless one is named" {
  history = bought + """
    2013-01-01 B purchase 5 Draw 2 for Acme
    2013-02-01 T transfer 10 of A and 5 of B to Beta
    2013-03-01 U transfer 1 of T part 2 to Gamma
    2013-04-01 V transfer 12 of T to Delta
    """
  expect live(history) == [
    "T part 2: 2 of 2 for Beta",
    "U: 1 of 2 for Gamma",
    "V part 1: 10 of 1 for Delta",
    "V part 2: 2 of 2 for Delta",
  ]
}

// Each part has two seats. Parts 1 and 2 differ only in their version.
const shared_contract = """
  2013-01-01 A purchase 2 Draw 1 for Acme
  2013-01-01 B purchase 2 Draw 2 for Acme
  2013-01-01 C purchase 2 Draw 2 for Beta
  2013-01-01 D purchase 2 Suite X for Acme
  2013-01-01 M maintain 2 of A and 2 of B and 2 of C and 2 of D until 2013-12-31

  """

test "no kind of record may take just some of several holders' or products' seats" {
  gone = each("2 of M part 3", "2 of M part 4", "1 of M part 3 and 2 of M part 4")
  action = each(
    "transfer 2 of M to Gamma",
    "maintain 2 of M until 2014-12-31",
    "reinstate 2 of M until 2014-12-31",
    "lapse 2 of M",
    "upgrade 2 of M to 2 Draw 2",
    "trade-in 3 of M to 2 Suite X",
    "lapse 2 of M and 2 of M part 2",
  )
  history = shared_contract + "2013-02-01 L lapse {gone}\n2014-01-01 R {action}"
  expect refusals(history).map(reason => reason.ends_with("so name a part")) == [true]
}

test "seats that were taken earlier on a line don't remain, but those taken later do" {
  history = shared_contract + "2013-02-01 L lapse "
  expect refusals(
    history
      + each("8 of M", "2 of M part 3 and 2 of M part 4 and 3 of M", "1 of M part 3 and 7 of M")
  ).is_empty()
  expect refusals(history + each("1 of M and 7 of M", "3 of M and 2 of M part 3 and 2 of M part 4"))
      .map(reason => reason.ends_with("so name a part"))
    == [true]
  expect refusals(history + "9 of M") == ["it needs 9 seats of M, which has 8 left"]
}

test "every record that can't be true is reported" {
  expect refusals(
    bought + """
      2011-01-01 A purchase 1 Draw 1 for Acme
      2011-01-01 B purchase 1 Draw 9 for Acme
      2012-05-31 C purchase 1 Draw 2 for Acme
      2013-01-01 D transfer 6 of A and 5 of A to Beta
      2013-01-01 E transfer 1 of A part 2 to Beta
      2013-01-01 F transfer 7 of A to Beta
      2013-01-01 G transfer 4 of A to Beta
      2013-01-01 H purchase 9223372036854775807 Draw 1 for Acme
      """
  )
    == [
      "an earlier record has the same id",
      "Draw 9 isn't in the catalog",
      "Draw 2 hadn't been released yet",
      "it needs 5 seats of A, which has 4 left",
      "there is no A part 2",
      "it needs 4 seats of A, which has 3 left (most recently taken by F)",
      "there would be too many seats to count",
    ]
}

test "a shortage names the last five records that took the seats, each once" {
  var history = bought + "2011-01-01 M maintain 10 of A until 2011-12-31\n"
  for step in 1..=5 { history += "2012-01-01 T{step} transfer 1 of M to Beta\n" }
  history += "2012-01-01 T6 transfer 1 of M and 1 of T1 and 1 of M part 1 to Beta\n"
  expect refusals(history + "2013-01-01 L lapse 4 of M")
    == ["it needs 4 seats of M, which has 3 left (most recently taken by T2, T3, T4, T5, T6)"]
}

test "a record can't be added in the ledger's past or future" {
  var ledger = replayed(bought, on: "2011-01-01")
  line = "{each("2010-01-31", "2011-01-02")} B purchase 1 Draw 1 for Acme"
  expect ledger.apply(history_file.parse(line).records[0]) fails :out_of_order
}

const maintained = bought + "2012-01-01 M maintain 10 of A until 2013-12-31\n"

test "seats that aren't renewed keep what they were granted, and get no more" {
  expect live(maintained + "2014-01-01 N maintain 6 of M until 2014-12-31")
    == ["M: 4 of 1+2 for Acme", "N: 6 of 1+2+3 for Acme"]
}

test "a new contract doesn't grant what came out in the gap, but a reinstatement does" {
  history = maintained + """
    2014-07-01 N maintain 6 of M until 2016-12-31
    2014-07-01 R reinstate 4 of M until 2016-12-31
    """
  expect live(history) == ["N: 6 of 1+2+4 for Acme", "R: 4 of 1+2+3+4 for Acme"]
}

test "a lapse cuts a contract short from its own day" {
  history = maintained + "2012-06-01 K lapse 3 of M\n2012-06-02 L lapse 2 of M"
  expect live(history) == ["M: 5 of 1+2 for Acme", "K: 3 of 1 for Acme", "L: 2 of 1+2 for Acme"]
}

test "maintenance follows seats that are transferred" {
  expect live(maintained + "2012-02-01 T transfer 10 of M to Beta") == ["T: 10 of 1+2 for Beta"]
}

test "a record that one of its batches refuses leaves the others alone" {
  expect refusals(
    maintained + """
      2014-01-01 B purchase 1 Draw 1 for Acme
      2014-02-01 R reinstate 10 of M and 1 of B until 2016-12-31
      2015-01-02 S reinstate 10 of M until 2016-12-31
      """
  ) == ["B was never under maintenance", "M lapsed too long before to be reinstated"]
}

test "an upgrade uses up its base seats" {
  history = bought + "2013-01-01 U upgrade 6 of A to 6 Draw 2\n"
  expect live(history) == ["A: 4 of 1 for Acme", "U: 6 of 2 for Acme"]
  expect refusals(history + "2013-02-01 V upgrade 5 of A to 5 Draw 2")
    == ["it needs 5 seats of A, which has 4 left (most recently taken by U)"]
}

test "a trade-in may pool batches, and rest on a version granted by maintenance" {
  history = maintained + """
    2013-01-01 B purchase 2 Draw 2 for Acme
    2015-01-01 T trade-in 7 of M and 2 of B to 6 Suite X
    """
  expect live(history) == ["M: 3 of 1+2 for Acme", "T: 6 of X for Acme"]
}

test "maintenance ends with the seats that an upgrade uses up" {
  history = bought + """
    2013-01-01 M maintain 10 of A until 2019-12-31
    2013-02-01 U upgrade 10 of M to 10 Draw 2
    """
  expect live(history) == ["U: 10 of 2 for Acme"]
}

const prepaid = bought + "2012-01-01 M maintain 10 of A until 2016-06-01\n"

test "maintenance that's kept grants what comes out from the record's day to the last paid one" {
  expect live(prepaid + "2014-06-01 U upgrade 10 of M to 10 Draw 3 with maintenance")
    == ["U: 10 of 3+4 for Acme"]
  expect live(prepaid + "2014-05-31 U upgrade 10 of M to 10 Draw 2 with maintenance")
    == ["U: 10 of 2+3+4 for Acme"]
  expect live(prepaid + "2016-06-01 T trade-in 9 of M to 6 Suite X with maintenance")
    == ["M: 1 of 1+2+3+4 for Acme", "T: 6 of X for Acme"]
}

test "maintenance that was kept can be lapsed, and reinstated on the new product's terms" {
  history = prepaid + """
    2014-01-01 U upgrade 4 of M to 4 Draw 2 with maintenance
    2014-01-01 T trade-in 6 of M to 4 Suite X with maintenance
    2014-06-01 L lapse 4 of U
    2015-01-01 R reinstate 1 of L until 2015-12-31

    """
  expect live(history) == ["T: 4 of X for Acme", "L: 3 of 2 for Acme", "R: 1 of 2+3 for Acme"]
  expect refusals(history + "2016-07-01 S reinstate 4 of T until 2017-12-31")
    == ["T is of a product whose vendor doesn't offer reinstatement"]
}

test "a pool keeps only the days that were paid for on all of its seats" {
  base = each("1 of M and 9 of N", "9 of N and 1 of M")
  history = bought + """
    2012-01-01 M maintain 1 of A until 2016-06-01
    2012-01-01 N maintain 9 of A until 2016-05-31
    2013-01-01 U upgrade {base} to 10 Draw 2 with maintenance
    """
  expect live(history) == ["U: 10 of 2+3 for Acme"]
}

test "maintenance can't be kept unless every base seat is covered that day" {
  expect refusals(
    prepaid + """
      2013-01-01 B purchase 2 Draw 1 for Acme
      2013-02-01 L lapse 2 of M
      2013-02-01 P upgrade 2 of B to 2 Draw 2 with maintenance
      2013-02-01 Q upgrade 2 of L and 2 of B to 4 Draw 2 with maintenance
      2013-02-01 R upgrade 1 of M and 2 of L to 3 Draw 2 with maintenance
      2013-02-01 S upgrade 2 of B and 1 of M to 3 Draw 2 with maintenance
      """
  )
    == [
      "none of its base seats is covered that day, so there's no maintenance to keep",
      "none of its base seats is covered that day, so there's no maintenance to keep",
      "L isn't covered that day, so it can't share the other base seats' maintenance",
      "B isn't covered that day, so it can't share the other base seats' maintenance",
    ]
}

test "a conversion needs an open path, one holder, one ratio and whole numbers" {
  expect refusals(
    maintained + """
      2012-05-31 P upgrade 1 of M to 1 Draw 2
      2013-01-01 B purchase 9 Draw 1 for Acme
      2013-01-01 C purchase 9 Draw 2 for Acme
      2013-01-01 D purchase 9 Draw 2 for Beta
      2013-05-31 Q trade-in 3 of C to 2 Suite X
      2014-06-01 R upgrade 1 of B to 1 Draw 2
      2014-06-01 S upgrade 1 of C and 1 of D to 2 Draw 3
      2014-06-01 T upgrade 2 of B and 1 of C to 2 Draw 3
      2014-06-01 U upgrade 3 of B to 1 Draw 3
      2014-06-01 V upgrade 4 of M to 3 Draw 3
      """
  )
    == [
      "Draw 2 hadn't been released yet",
      "no path was open from C to Suite X",
      "no path was open from B to Draw 2",
      "its base seats have different holders",
      "its base seats convert at different ratios, so enter a record for each",
      "3 seats can't become exactly 1 at 2:1",
      "4 seats can't become exactly 3 at 2:1 or 1:1",
    ]
}

test "a purchase that's entered twice is refused" {
  expect refusals(bought + bought) == ["an earlier record has the same id"]
}

test "a conversion is refused if there would be too many seats, and keeps its base" {
  vendors =
    catalog_file.parse("{samples.catalog_text}\npath Draw 1 to Suite X at 1:{Int.max_value()}")
  history = history_file.parse(bought + "2015-01-01 T trade-in 1 of A to {Int.max_value()} Suite X")
  var ledger = replay(vendors, History.by_hand(history.records[..1]), samples.day("2020-01-01"))
  expect ledger.apply(history.records[1]) fails :too_many_seats
  expect ledger.batches.live == [10]
}

// Applies a conversion with or without its maintenance, and returns why it's refused, if it is.
fn refusal(edit ledger: Ledger, take record: Record, keeps_maintenance: Bool) -> Refusal? {
  if edit record.action is :convert(_, made) { made.keeps_maintenance = keeps_maintenance }
  ledger.apply(record) catch reason { return reason }
  none
}

test "keeping maintenance changes nothing else about a conversion" (seed: u64) {
  story = stories_with_conversions(seed)[each(0, 1)]
  var ledger = Ledger.new(story.world.catalog(), story.ledger.day)
  for record in story.records {
    if record.action is :convert(_, _) {
      var plain = copy ledger, keeping = copy ledger
      plain_refusal = refusal(edit plain, record, keeps_maintenance: false)
      match refusal(edit keeping, record, keeps_maintenance: true) {
        some(:no_maintenance | :partly_maintained(_)) => expect plain_refusal is none
        some(reason) => expect plain_refusal == reason
        none => {
          expect keeping.batches.live == plain.batches.live
          var made = copy keeping.batches.all[ledger.batches.all.size]
          made.details.rights.coverage = Coverage.new()
          expect plain.batches.all.last() == made
        }
      }
    }

    ledger.apply(record) catch _ {}
  }
}
