// Replays a history, one record at a time, into batches of seats.
import ./batches { Batch, BatchId, Batches, Picks, Ratio, Seats, are_live }
import ./catalog { Catalog, Version, VersionName }
import ./conversions { may_convert }
import ./days { Day }
import ./maintenance
import ./records { BatchName, Change, Conversion, Purchase, Record, Refusal, Shortage, Sources }
import ./rights { Rights }

// What all the seats of one batch have in common. `since` is the day of the record that made it.
pub data Entitlement { name: BatchName, since: Day, holder: Text, rights: Rights }

// An accepted record, whose `parts` batches begin at `first_batch`.
type Entry { record: Record, first_batch: BatchId, parts: Int, taken_by: List<Text> = [] }

// What is owned at the end of `day`.
pub type Ledger {
  pub readonly vendors: Catalog,
  pub readonly day: Day,
  pub readonly batches: Batches<Entitlement>,
  entries: Map<Text, Entry> = Map(),
}
  // A seat's license changes only in a conversion that its vendor offered that day, at that ratio.
  claim every batch in @batches.all {
    every source, _ in batch.taken {
      0 <= source < @batches.all.size
        and follows(batch, @batches.all[source].details.rights, @vendors)
    }
  }

spec fn follows(batch: Batch<Entitlement>, base: Rights, vendors: Catalog) -> Bool {
  license = batch.details.rights.license
  match batch.origin {
    :purchase => false
    :split => license == base.license
    :conversion(ratio) => is_open_to(base, license, ratio, batch.details.since, vendors)
  }
}

spec fn is_open_to(base: Rights, to: Version, ratio: Ratio, day: Day, vendors: Catalog) -> Bool {
  vendors.has_product(base.license.product)
    and may_convert(base, vendors.releases(base.license), to, ratio, day)
}

// `index` is the record's position in the list that was given to `replay`.
pub data RefusedRecord { index: Int, reason: Refusal }
pub data BadHistory { refused: List<RefusedRecord> }

const takers_to_name = 5

// Applies the records dated up to `day`, by date and then in the order given. If any is refused, it
// fails with all that were, since a ledger that skipped a transfer would show seats that are gone.
pub fn replay(take vendors: Catalog, history: [Record], day: Day) -> Ledger {
  var order = List.filled_by(history.size, index => index)
  order.retain(index => history[index].day <= day)
  order.sort_by_int(index => history[index].day)

  var ledger = Ledger.new(vendors, day), refused = List<RefusedRecord>()
  for index in order {
    ledger.apply(history[index]) catch reason { refused.push(RefusedRecord { index, reason }) }
  }

  if not refused.is_empty() { fail BadHistory { refused } }
  ledger
}

pub fn Ledger.new(take vendors: Catalog, day: Day) -> Ledger {
  Ledger { vendors, day, batches: Batches.new() }
}

// Adds a record, which can't be dated before the previous one or after the ledger's day.
pub fn Ledger.apply(edit self, record: Record) fails Refusal {
  claim if fails { identical(self, old self) }

  if not @latest_day() <= record.day <= @day { fail Refusal.out_of_order }
  if @entries.has(record.id) { fail Refusal.repeated_id }

  first_batch = @batches.all.size
  match record.action {
    :purchase(purchase) => @purchase(record, purchase)
    :convert(base, conversion) => @convert(record, @pick(base), conversion)
    :change(sources, change) => @change(record, @pick(sources), change)
  }

  parts = @batches.all.size - first_batch
  @entries[record.id] = Entry { record, first_batch, parts }
  @note_taker(record.id, first_batch)
}

pub fn Ledger.entitlement(self, id: BatchId) -> read Entitlement { @batches.all[id].details }

// Returns the record that made a batch.
pub fn Ledger.record(self, id: BatchId) -> read Record {
  @entries[@entitlement(id).name.record].record
}

// Returns the versions that a batch's seats may run on the ledger's day, from the lowest to the
// highest. There's always one, since the licensed version is among them.
pub fn Ledger.versions(self, id: BatchId) -> List<Version> {
  rights = @entitlement(id).rights
  rights.ranks(@vendors.releases(rights.license), @day)
    .map(rank => Version { product: rights.license.product, rank })
}

pub fn Ledger.highest_version(self, id: BatchId) -> Version {
  @versions(id).last() else panic("a seat may always run its licensed version")
}

fn Ledger.latest_day(self) -> Day {
  if @entries.is_empty() { return days.all_time.first }
  @entries.value_at(@entries.size - 1).record.day
}

fn Ledger.purchase(edit self, record: Record, purchase: Purchase) {
  claim if fails { identical(self, old self) }

  rights = Rights.new(@released_version(purchase.version, record.day))
  entitlement = Entitlement {
    name: BatchName { record: record.id },
    since: record.day,
    holder: purchase.holder,
    rights,
  }

  @batches.purchase(purchase.seats, entitlement) catch _ { fail Refusal.too_many_seats }
}

fn Ledger.released_version(self, name: VersionName, day: Day) -> Version {
  version = @vendors.find(name) else fail Refusal.unknown_version(name)
  if @vendors.release(version).day > day { fail Refusal.not_released(name) }
  version
}

fn Ledger.convert(edit self, record: Record, base: Picks, conversion: Conversion) {
  proved require are_live(base, @batches.live) and base.size > 0

  claim if fails { identical(self, old self) }

  target = @released_version(conversion.version, record.day)
  holder = @entitlement(base.key_at(0)).holder
  if base.any((id, _) => @entitlement(id).holder != holder) { fail Refusal.mixed_holders }

  ratios = @common_ratios(base, target, record.day)
  base_seats = base.values().sum()
  ratio = ratios.first_where(offered => offered.convert(base_seats) == conversion.seats)
    else fail Refusal.wrong_count(base_seats, conversion.seats, ratios)

  entitlement = Entitlement {
    name: BatchName { record: record.id },
    since: record.day,
    holder,
    rights: Rights.new(target),
  }

  @batches.convert(base, ratio, conversion.seats, entitlement) catch _ {
    fail Refusal.too_many_seats
  }
}

// Returns the ratios at which all of the base seats could be converted to the target.
fn Ledger.common_ratios(self, base: Picks, target: Version, day: Day) -> List<Ratio> {
  claim if succeeds {
    every ratio in result {
      every id, _ in base {
        is_open_to(@entitlement(id).rights, target, ratio, day, @vendors)
      }
    }
  }

  var common = @ratios(base.key_at(0), target, day)
  for source, _ in base {
    invariant every ratio in common {
      every id, _ in base {
        _rest.has(id) or is_open_to(@entitlement(id).rights, target, ratio, day, @vendors)
      }
    }

    ratios = @ratios(source, target, day)
    if ratios.is_empty() {
      fail Refusal.no_path(@entitlement(source).name, @vendors.name(target))
    }

    common.retain(ratio => ratios.has(ratio))
  }

  if common.is_empty() { fail Refusal.mixed_ratios }
  common
}

fn Ledger.ratios(self, id: BatchId, target: Version, day: Day) -> List<Ratio> {
  claim every ratio in result {
    is_open_to(@entitlement(id).rights, target, ratio, day, @vendors)
  }

  rights = @entitlement(id).rights
  var ratios = List<Ratio>()
  for offer in conversions.offers(rights, @vendors.releases(rights.license), day) {
    if offer.to == target { ratios.push_unique(offer.ratio) }
  }

  ratios
}

// Splits the picked seats off each of their batches.
fn Ledger.change(edit self, record: Record, picks: Picks, change: Change) {
  proved require are_live(picks, @batches.live)

  claim if fails { identical(self, old self) }
  claim @batches.total_live == (old @batches).total_live

  // Any of the batches may refuse the change, so all are worked out before one is split.
  var parts = Map<BatchId, Entitlement>()
  for source, _ in picks {
    invariant every id, _ in picks {
      _rest.has(id) or (parts.get(id) is some(part) and @keeps_license(id, part))
    }

    part: Int? = if picks.size > 1 { parts.size + 1 } else { none }
    parts[source] = Entitlement {
      ..@changed(source, change, record.day),
      name: BatchName { record: record.id, part },
      since: record.day,
    }
  }

  for source, seats in picks {
    invariant every id, count in picks {
      if _rest.has(id) {
        0 <= id < @batches.live.size
          and count <= @batches.live[id]
          and parts.get(id) is some(part)
          and @keeps_license(id, part)
      }
    }

    @split(source, seats, parts[source])
  }
}

spec fn Ledger.keeps_license(self, source: BatchId, part: Entitlement) -> Bool {
  @batches.all.get(source) is some(batch) and part.rights.license == batch.details.rights.license
}

fn Ledger.split(edit self, source: BatchId, seats: Seats, take part: Entitlement) {
  proved require 0 <= source < @batches.live.size and seats <= @batches.live[source]
  proved require @keeps_license(source, part)

  @batches.split(source, seats, part)
}

// Returns what a batch's seats would be entitled to after a change.
fn Ledger.changed(self, source: BatchId, change: Change, day: Day) -> Entitlement {
  claim if succeeds { @keeps_license(source, result) }

  var entitlement = copy @entitlement(source)
  match change {
    :transfer(holder) => entitlement.holder = holder
    :maintenance(event) => {
      edit rights = entitlement.rights
      terms = @vendors.product(rights.license.product).reinstatement
      rights.coverage = maintenance.apply(rights.coverage, event, day, terms) catch problem {
        fail Refusal.bad_maintenance(@entitlement(source).name, problem)
      }
    }
  }

  entitlement
}

// Decides which batches the seats that a record names will come from.
fn Ledger.pick(self, sources: Sources) -> Picks {
  claim if succeeds { are_live(result, @batches.live) and result.size > 0 }

  var picks = Picks()
  for source in sources {
    entry = @entries.get(source.from.record) else fail Refusal.unknown_record(source.from.record)
    (first, end) = entry.batch_range(source.from.part) else fail Refusal.unknown_part(source.from)
    var needed: Int = source.seats
    for id in first..end {
      picked = picks.get(id) else 0  // A record may name the same batch twice.
      more = min(needed, @batches.live[id] - picked)
      if more > 0 {
        picks[id] = picked + more
        needed -= more
      }
    }

    if needed > 0 {
      taken_by = copy entry.taken_by.last_items(takers_to_name)
      fail Refusal.too_few_seats(Shortage { wanted: source, left: source.seats - needed, taken_by })
    }
  }

  picks
}

fn Entry.batch_range(self, part: Int?) -> (BatchId, BatchId)? {
  number = part else return (@first_batch, @first_batch + @parts)
  if 1 <= number <= @parts { (@first_batch + number - 1, @first_batch + number) } else { none }
}

// Remembers who took each record's seats, to say where they went if a later record asks for them.
fn Ledger.note_taker(edit self, taker: Str, first_batch: BatchId) {
  for batch in @batches.all[first_batch..] {
    for source, _ in batch.taken {
      edit taken_by = @entries[@batches.all[source].details.name.record].taken_by
      if not (taken_by.last() is some(latest) and latest == taker) { taken_by.push(taker) }
    }
  }
}
