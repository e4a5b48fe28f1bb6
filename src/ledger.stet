// Replays a history, one record at a time, into batches of seats.
part ledger_picking, ledger_picking_proofs, ledger_terms

import ./batches { Batch, BatchId, Batches, Part, Picks, Ratio, Seats, are_live, seats_from }
import ./catalog { Catalog, Version, VersionName }
import ./conversions
import ./coverage { Coverage }
import ./days { Day, Period }
import ./holders { Spellings }
import ./maintenance
import ./provenance {
  begins_on, follows, inherits, is_changed_from, is_made_by, is_open_to, keeps_shared_days,
}
import ./records {
  BatchName, Change, Conversion, History, LeftOut, Purchase, Record, Refusal, Shortage, Source,
}
import ./rights { Rights }

// What all the seats of one batch have in common. `since` is the day of the record that made it.
pub data Entitlement { name: BatchName, since: Day, holder: Text, rights: Rights }

// An accepted record, whose `parts` batches begin at `first_batch`.
type Entry {
  record: Record,
  first_batch: BatchId,
  parts: Int,
  taken_by: List<Text> = [],       // the records that took any of its seats
  is_known_uniform: Bool = false,  // if so, its live seats have one holder and one product
}

// What is owned at the end of `day`.
pub type Ledger {
  pub readonly vendors: Catalog,
  pub readonly day: Day,
  pub readonly batches: Batches<Entitlement>,
  pub readonly left_out: LeftOut?,  // the records of its history that are dated after `day`
  pub readonly spellings: Frozen<Spellings>,  // every record's holder, even if it's left out
  entries: Map<Text, Entry> = Map(),
}
  // A seat's license changes only in a conversion that its vendor offered that day, at that ratio.
  claim every batch in @batches.all {
    every source, _ in batch.taken {
      0 <= source < @batches.all.size
        and follows(batch, @batches.all[source].details.rights, @vendors)
    }
  }

  // Every batch is one of an accepted record's, and is what that record says.
  claim every id, batch in @batches.all {
    @entries.get(batch.details.name.record) is some(entry)
      and entry.first_batch <= id < entry.first_batch + entry.parts
      and is_made_by(batch, entry.record, @vendors)
  }

  // Its holder and coverage are those of the seats that it took, but for what its record changed.
  claim every batch in @batches.all {
    every source, _ in batch.taken {
      @batches.all.get(source) is some(base)
        and @entries.get(batch.details.name.record) is some(entry)
        and inherits(batch.details, base.details, entry.record, @vendors)
    }
  }

  // A conversion that keeps maintenance loses no day that was paid for on all of its base seats.
  claim every batch in @batches.all {
    kept = batch.details.rights.coverage
    if batch.origin is :conversion(_) and kept.periods.size > 0 {
      keeps_shared_days(kept, batch.details.since, batch.taken, @batches.all)
    }
  }

  claim every id, entry in @entries { entry.record.id == id and entry.has_batches(@batches.all) }
  claim every id, entry in @entries {
    not entry.is_known_uniform or is_left_uniform(@batches, Picks(), id)
  }

  // The batches were made in order of date, up to the ledger's day.
  claim every id, batch in @batches.all {
    batch.details.since <= @day
      and (id == 0 or @batches.all[id - 1].details.since <= batch.details.since)
  }

// `index` is the record's position in the history that was given to `replay`.
pub data RefusedRecord { index: Int, reason: Refusal }
pub data BadHistory { refused: List<RefusedRecord> }

// Applies the records dated up to `day`, by date and then in the order given. If any is refused, it
// fails with all that were, since a ledger that skipped a transfer would show seats that are gone.
pub fn replay(take vendors: Catalog, history: History, day: Day) -> Ledger {
  claim if succeeds { identical(result.vendors, old vendors) and result.day == day }
  claim if succeeds { result.left_out == records.left_out(history.records, day) }
  claim if succeeds { identical(result.spellings, history.spellings) }

  // The ledger has every record up to the day, and no others.
  claim if succeeds {
    every record in history.records {
      if record.day <= day { result.accepted(record.id) == record }
    }
  }

  claim if succeeds {
    every id: Text {
      if result.accepted(id) is some(record) { history.records.has(record) and record.day <= day }
    }
  }

  // So each batch, and each purchase that a proof ends at, is what a record of the history says.
  claim if succeeds {
    every batch in result.batches.all {
      any record in history.records { is_made_by(batch, record, result.vendors) }
    }
  }

  var order = List.filled_by(history.records.size, index => index)
  order.retain(index => history.records[index].day <= day)
  order.sort_by_int(index => history.records[index].day)

  var ledger = Ledger {
    ..Ledger.new(vendors, day),
    left_out: records.left_out(history.records, day),
    spellings: history.spellings,
  }

  var refused = List<RefusedRecord>()
  for done, index in order {
    invariant refused.size > 0 or every earlier in order[..done] {
      ledger.accepted(history.records[earlier].id) == history.records[earlier]
    }

    ledger.enter(history.records[index]) catch reason {
      refused.push(RefusedRecord { index, reason })
    }
  }

  if not refused.is_empty() { fail BadHistory { refused } }
  ledger
}

pub fn Ledger.new(take vendors: Catalog, day: Day) -> Ledger {
  spellings = Frozen.of(Spellings.new())
  Ledger { vendors, day, batches: Batches.new(), left_out: none, spellings }
}

// Adds a record, which can't be dated before the previous one or after the ledger's day.
pub fn Ledger.apply(edit self, record: Record) fails Refusal {
  claim if fails { identical(self, old self) }
  claim if succeeds { @adds(old self, record) }

  // A purchase that could be true is accepted.
  claim if record.action is :purchase(purchase) {
    succeeds == ((old self).may_be_next(record) and (old self).may_buy(purchase, record.day))
  }

  // It takes the seats that it names, with no guess at whose or which product's they are, and
  // leaves all the others where they were.
  claim if succeeds { @took_as_named(old self, record) }

  @enter(record)
  if record.action.holder() is some(holder) {
    @spellings.edit_value(spellings => spellings.add_by_hand(holder))
  }
}

// Does all of `apply` but add the record's holder, which a replay already has from its history.
fn Ledger.enter(edit self, record: Record) fails Refusal {
  claim if fails { identical(self, old self) }
  claim if succeeds { @adds(old self, record) and @took_as_named(old self, record) }
  claim if record.action is :purchase(purchase) {
    succeeds == ((old self).may_be_next(record) and (old self).may_buy(purchase, record.day))
  }

  if not @latest_day() <= record.day <= @day { fail Refusal.out_of_order }
  if @entries.has(record.id) { fail Refusal.repeated_id }

  sources = record.action.sources()
  picks = @pick(sources)
  match record.action {
    :purchase(purchase) => @purchase(record, purchase)
    :convert(_, conversion) => @convert(record, picks, conversion)
    :change(_, change) => @change(record, picks, change)
  }

  proof still_uniform(self, old self, record, picks, sources)
  @note_taken(sources, record.id)
}

pub fn Ledger.entitlement(self, id: BatchId) -> read Entitlement { @batches.all[id].details }

// Returns the record that made a batch.
pub fn Ledger.record(self, id: BatchId) -> read Record {
  claim @accepted(result.id) == result and is_made_by(@batches.all[id], result, @vendors)

  @entries[@entitlement(id).name.record].record
}

// Returns the versions that a batch's seats may run on the ledger's day, from the lowest to the
// highest. There's always one, since the licensed version is among them.
pub fn Ledger.versions(self, id: BatchId) -> List<Version> {
  claim every version: Version { result.has(version) == @may_run(id, version) }
  claim every at, version in result {
    every lower in 0..at { result[lower].rank <= version.rank }
  }

  rights = @entitlement(id).rights
  rights.ranks(@vendors.releases(rights.license), @day)
    .map(rank => Version { product: rights.license.product, rank })
}

pub fn Ledger.highest_version(self, id: BatchId) -> Version {
  claim @is_highest(id, result)

  @versions(id).last() else panic("a seat may always run its licensed version")
}

fn Ledger.latest_day(self) -> Day { @batches.all.last()?.details.since else days.all_time.first }

fn Ledger.purchase(edit self, record: Record, purchase: Purchase) {
  proved require @may_be_next(record) and record.action == :purchase(purchase)

  claim if fails { identical(self, old self) }
  claim if succeeds { @adds(old self, record) }
  claim succeeds == (old self).may_buy(purchase, record.day)
  claim if succeeds { @batches.live == (old @batches).live + [purchase.seats] }

  rights = Rights.new(@released_version(purchase.version, record.day))
  entitlement = Entitlement {
    name: BatchName { record: record.id },
    since: record.day,
    holder: purchase.holder,
    rights,
  }

  @batches.purchase(purchase.seats, entitlement) catch _ { fail Refusal.too_many_seats }
  proof fewer_stay_uniform(@batches, old @batches, record.id)
  @entries[record.id] = Entry { record, first_batch: @batches.all.size - 1, parts: 1 }
}

pub fn Ledger.released_version(self, name: VersionName, day: Day) -> Version {
  version = @vendors.find(name) else fail Refusal.unknown_version(name)
  if @vendors.release(version).day > day { fail Refusal.not_released(name) }
  version
}

fn Ledger.convert(edit self, record: Record, base: Picks, conversion: Conversion) {
  proved require @may_be_next(record) and record.action is :convert(_, own) and own == conversion
  proved require are_live(base, @batches.live) and base.size > 0

  claim if fails { identical(self, old self) }
  claim if succeeds { @adds(old self, record) }
  claim if succeeds { @batches.has_given_up(old @batches, base) }
  claim every id, was in old @entries { @entries.get(id) == was }

  target = @released_version(conversion.version, record.day)
  holder = @entitlement(base.key_at(0)).holder
  if base.any((id, _) => @entitlement(id).holder != holder) { fail Refusal.mixed_holders }

  ratios = @common_ratios(base, target, record.day)
  base_seats = base.values().sum()
  ratio = ratios.first_where(offered => offered.convert(base_seats) == conversion.seats)
    else fail Refusal.wrong_count(base_seats, conversion.seats, ratios)

  var rights = Rights.new(target)
  if conversion.keeps_maintenance { rights.coverage = @kept_coverage(base, record.day) }
  entitlement = Entitlement {
    name: BatchName { record: record.id },
    since: record.day,
    holder,
    rights,
  }

  @batches.convert(base, ratio, conversion.seats, entitlement) catch _ {
    fail Refusal.too_many_seats
  }

  prove every source, _ in base {
    follows(@batches.all[@batches.all.size - 1], @batches.all[source].details.rights, @vendors)
  }

  proof fewer_stay_uniform(@batches, old @batches, record.id)
  @entries[record.id] = Entry { record, first_batch: @batches.all.size - 1, parts: 1 }
}

// Returns the days from `day` on that were paid for on all of the base seats. A day that only some
// had would grant the others a version released after they lapsed.
fn Ledger.kept_coverage(self, base: Picks, day: Day) -> Coverage {
  proved require are_live(base, @batches.live) and base.size > 0

  claim succeeds == every id, _ in base { @batches.all[id].details.rights.coverage.covers(day) }
  claim if succeeds {
    begins_on(result, day) and keeps_shared_days(result, day, base, @batches.all)
  }

  claim if succeeds {
    every id, _ in base {
      every other: Int {
        if result.covers(other) { @batches.all[id].details.rights.coverage.covers(other) }
      }
    }
  }

  uncovered = base.keys().filter(id => not @entitlement(id).rights.coverage.covers(day))
  if uncovered.size == base.size { fail Refusal.no_maintenance }
  if uncovered.first() is some(id) { fail Refusal.partly_maintained(@entitlement(id).name) }

  var kept = Coverage.new()
  kept.add(Period { first: day, last: days.all_time.last })
  for source, _ in base { kept.narrow_to(@entitlement(source).rights.coverage) }
  kept
}

// Returns the ratios at which all of the base seats could be converted to the target.
fn Ledger.common_ratios(self, base: Picks, target: Version, day: Day) -> List<Ratio> {
  claim if succeeds {
    every ratio in result {
      every id, _ in base {
        is_open_to(@entitlement(id).rights, target, ratio, day, @vendors)
      }
    }
  }

  var common = @ratios(base.key_at(0), target, day)
  for source, _ in base {
    invariant every ratio in common {
      every id, _ in base {
        _rest.has(id) or is_open_to(@entitlement(id).rights, target, ratio, day, @vendors)
      }
    }

    ratios = @ratios(source, target, day)
    if ratios.is_empty() {
      fail Refusal.no_path(@entitlement(source).name, @vendors.name(target))
    }

    common.retain(ratio => ratios.has(ratio))
  }

  if common.is_empty() { fail Refusal.mixed_ratios }
  common
}

fn Ledger.ratios(self, id: BatchId, target: Version, day: Day) -> List<Ratio> {
  claim every ratio in result {
    is_open_to(@entitlement(id).rights, target, ratio, day, @vendors)
  }

  rights = @entitlement(id).rights
  var ratios = List<Ratio>()
  for offer in conversions.offers(rights, @vendors.releases(rights.license), day) {
    if offer.to == target { ratios.push_unique(offer.ratio) }
  }

  ratios
}

// Splits the picked seats off each of their batches.
fn Ledger.change(edit self, record: Record, picks: Picks, change: Change) {
  proved require @may_be_next(record) and record.action is :change(_, own) and own == change
  proved require are_live(picks, @batches.live) and picks.size > 0

  claim if fails { identical(self, old self) }
  claim if succeeds { @adds(old self, record) }
  claim if succeeds { @batches.has_given_up(old @batches, picks) }
  claim every id, was in old @entries { @entries.get(id) == was }
  claim @batches.total_live == (old @batches).total_live

  // Any of the batches may refuse the change, so all are worked out before one is split.
  var parts = List<Part<Entitlement>>()
  for at in 0..picks.size {
    invariant parts.size == at
    invariant every done, part in parts {
      part.source == picks.key_at(done)
        and part.seats == picks.value_at(done)
        and part.details.name.record == record.id
        and part.details.since == record.day
        and is_changed_from(
          part.details,
          @batches.all[part.source].details,
          change,
          record.day,
          @vendors,
        )
    }

    source = picks.key_at(at)
    details = Entitlement {
      ..@changed(source, change, record.day),
      name: BatchName { record: record.id, part: if picks.size > 1 { at + 1 } else { none } },
      since: record.day,
    }

    parts.push(Part { source, seats: picks.value_at(at), details })
  }

  first_batch = @batches.all.size
  @batches.split_each(parts)
  proof fewer_stay_uniform(@batches, old @batches, record.id)
  @entries[record.id] = Entry { record, first_batch, parts: picks.size }
}

// Returns what a batch's seats would be entitled to after a change.
fn Ledger.changed(self, source: BatchId, change: Change, day: Day) -> Entitlement {
  claim if succeeds {
    is_changed_from(result, @entitlement(source), change, day, @vendors)
  }

  var entitlement = copy @entitlement(source)
  match change {
    :transfer(holder) => entitlement.holder = holder
    :maintenance(event) => {
      edit rights = entitlement.rights
      terms = @vendors.product(rights.license.product).reinstatement
      rights.coverage = maintenance.apply(rights.coverage, event, day, terms) catch problem {
        fail Refusal.bad_maintenance(@entitlement(source).name, problem)
      }
    }
  }

  entitlement
}
