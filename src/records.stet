// The entries of a company's history, and the reasons that one may be refused.
import ./batches { Ratio, Seats }
import ./catalog { VersionName }
import ./days { Day }
import ./holders { Spellings }
import ./maintenance { Maintenance, MaintenanceProblem }

// `line_numbers` says where each record was written, and is empty if they came from no file.
pub data History { records: List<Record>, line_numbers: List<Int>, spellings: Frozen<Spellings> }

pub fn History.by_hand(take records: List<Record>) -> History {
  var spellings = Spellings.new()
  for record in records {
    if record.action.holder() is some(holder) { spellings.add_by_hand(holder) }
  }

  History { records, line_numbers: [], spellings: Frozen.of(spellings) }
}

// One document, such as a purchase order or a contract. The seats that it makes or touches go by
// its id from then on, until a later record takes them.
pub data Record { day: Day, id: Text, action: Action }

pub type Action =
  | purchase(Purchase)
  | convert(base: Sources, Conversion)
  | change(sources: Sources, Change)

// Returns the holder that a purchase or a transfer names.
pub fn Action.holder(self) -> Str? {
  match self {
    :purchase(purchase) => purchase.holder
    :change(_, :transfer(holder)) => holder
    :convert(_, _) | :change(_, :maintenance(_)) => none
  }
}

// Returns the seats that it asks for, of which a purchase has none.
pub fn Action.sources(self) -> [Source] {
  match self {
    :purchase(_) => []
    :convert(sources, _) | :change(sources, _) => sources
  }
}

pub data Purchase { seats: Seats, version: VersionName, holder: Text }

// Upgrades and trade-ins follow the same rules. The kind is kept to name the document in a proof.
pub data Conversion {
  kind: ConversionKind,
  seats: Seats,
  version: VersionName,
  keeps_maintenance: Bool = false,
}

pub table ConversionKind | word: Str {
  upgrade                | "upgrade"
  trade_in               | "trade-in"
}

// Something that happens to seats without changing their license.
pub type Change = transfer(to: Text) | maintenance(Maintenance)

// Names an earlier record's seats. A record that changed seats of several batches has a part for
// each, counted from 1. Without a `part`, seats are taken from the parts in order, provided that
// all that remain are taken, or that they have one holder and one product.
pub data BatchName { record: Text, part: Int? = none }

BatchName is Shown {
  fn text(self) -> Text {
    if @part is some(part) { "{@record} part {part}" } else { @record }
  }
}

pub data Source { seats: Seats, from: BatchName }
pub type Sources = List<Source> where it.size > 0

// The records of a history that are dated after some day.
pub data LeftOut { count: Int, latest: Record }

pub fn left_out(history: [Record], day: Day) -> LeftOut? {
  claim (result is none) == every record in history { record.day <= day }
  claim if result is some(later) {
    later.count + history.count(record => record.day <= day) == history.size
  }

  // Of several on the latest day, it's the last.
  claim if result is some(later) {
    any at, record in history {
      record == later.latest and every other_at, other in history {
        other.day < record.day or (other.day == record.day and other_at <= at)
      }
    }
  }

  last_day = try history.map(record => record.day).max()
  if last_day <= day { return none }
  latest = try history.last_where(record => record.day == last_day)
  LeftOut { count: history.count(record => record.day > day), latest }
}

pub type Refusal =
  | out_of_order
  | repeated_id
  | unknown_version(VersionName)
  | not_released(VersionName)
  | unknown_record(Text)
  | unknown_part(BatchName)
  | part_needed(Text)
  | too_few_seats(Shortage)
  | too_many_seats
  | bad_maintenance(BatchName, MaintenanceProblem)
  | mixed_holders
  | no_path(BatchName, VersionName)
  | mixed_ratios
  | wrong_count(base: Int, seats: Seats, offered: List<Ratio>)
  | no_maintenance
  | partly_maintained(uncovered: BatchName)

// `taken_by` has the latest few records that took seats from the same one.
pub data Shortage { wanted: Source, left: Int, taken_by: List<Text> }

Refusal is Shown {
  fn text(self) -> Text {
    match self {
      :out_of_order => "it's dated before the previous record, or after the ledger's day"
      :repeated_id => "an earlier record has the same id"
      :unknown_version(name) => "{name} isn't in the catalog"
      :not_released(name) => "{name} hadn't been released yet"
      :unknown_record(id) => "no record {id} was accepted before it"
      :unknown_part(name) => "there is no {name}"
      :part_needed(id) => "it takes only some of the seats left in {id}, which have more than one holder or product, so name a part"
      :too_few_seats(shortage) => "{shortage}"
      :too_many_seats => "there would be too many seats to count"
      :bad_maintenance(batch, problem) => "{batch} {problem.message}"
      :mixed_holders => "its base seats have different holders"
      :no_path(batch, name) => "no path was open from {batch} to {name}"
      :mixed_ratios => "its base seats convert at different ratios, so enter a record for each"
      :wrong_count(base, seats, offered) => {
        ratios = offered.map(ratio => "{ratio}").join(" or ")
        "{base.with_noun("seat")} can't become exactly {seats.with_commas()} at {ratios}"
      }
      :no_maintenance =>
        "none of its base seats is covered that day, so there's no maintenance to keep"
      :partly_maintained(uncovered) =>
        "{uncovered} isn't covered that day, so it can't share the other base seats' maintenance"
    }
  }
}

Shortage is Shown {
  fn text(self) -> Text {
    var message = "it needs {@wanted.seats.with_noun("seat")} of {@wanted.from}"
    message += ", which has {@left.with_commas()} left"
    if not @taken_by.is_empty() {
      message += " (most recently taken by {@taken_by.join(", ")})"
    }

    message
  }
}
