// A catalog and helpers that several modules' tests share.
import ./batches { BatchId, Picks, Seats }
import ./catalog_file
import ./days { Day }
import ./history_file
import ./ledger { Ledger }

pub const catalog_text = """
  release Draw 1 2010-01-01
  release Draw 2 2012-06-01
  release Draw 3 2014-06-01
  release Draw 4 2016-06-01
  release Suite X 2013-01-01
  release Suite Y 2017-01-01
  path Draw 1 to Draw 2 until 2014-05-31
  path Draw 1 to Draw 3 at 2:1
  path Draw 2 to Draw 3
  path Draw 3 to Draw 4
  path Draw 2 to Suite X at 3:2 from 2013-06-01
  reinstate Draw within 365 days
  """

pub fn day(date: Str) -> Day { days.parse(date) else panic("{date} isn't a date") }

pub fn replayed(history: Str, on: Str = "2020-01-01") -> Ledger {
  ledger.replay(catalog_file.parse(catalog_text), history_file.parse(history), day(on))
}

pub fn picked(take pairs: List<(BatchId, Seats)>) -> Picks { Map.of_pairs(pairs) }
