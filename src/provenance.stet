// What a batch has to be, given the record that made it. The ledger claims this of every batch.
import ./batches { Batch, Picks, Ratio }
import ./catalog { Catalog, Version, VersionName }
import ./conversions { may_convert }
import ./coverage { Coverage }
import ./days { Day }
import ./ledger { Entitlement }
import ./maintenance
import ./records { Change, Record }
import ./rights { Rights }

// Whether a batch has the kind, date, count, version and holder that its record gives.
pub spec fn is_made_by(batch: Batch<Entitlement>, record: Record, vendors: Catalog) -> Bool {
  made = batch.details
  made.name.record == record.id and made.since == record.day and match record.action {
    :purchase(purchase) => batch.origin is :purchase
      and batch.seats == purchase.seats
      and made.holder == purchase.holder
      and is_new_license(made.rights, purchase.version, record.day, vendors)
      and made.rights.coverage.periods.size == 0
    :convert(_, conversion) => batch.origin is :conversion(_)
      and batch.seats == conversion.seats
      and is_new_license(made.rights, conversion.version, record.day, vendors)
      and if conversion.keeps_maintenance {
        begins_on(made.rights.coverage, record.day)
      } else {
        made.rights.coverage.periods.size == 0
      }
    :change(_, _) => batch.origin is :split
  }
}

// A new license is for a version that has come out.
pub spec fn is_new_license(rights: Rights, name: VersionName, day: Day, vendors: Catalog) -> Bool {
  vendors.is_named(rights.license, name) and vendors.release_day(rights.license) <= day
}

pub spec fn begins_on(coverage: Coverage, day: Day) -> Bool {
  coverage.covers(day) and every earlier: Int { earlier >= day or not coverage.covers(earlier) }
}

// Whether `kept` has every day from `first` on that all of the base seats were covered on.
pub spec fn keeps_shared_days(
  kept: Coverage,
  first: Day,
  base: Picks,
  all: [Batch<Entitlement>],
) -> Bool {
  every day: Int {
    day < first or kept.covers(day) or any source, _ in base {
      all.get(source) is some(batch) and not batch.details.rights.coverage.covers(day)
    }
  }
}

pub spec fn follows(batch: Batch<Entitlement>, base: Rights, vendors: Catalog) -> Bool {
  license = batch.details.rights.license
  match batch.origin {
    :purchase => false
    :split => license == base.license
    :conversion(ratio) => is_open_to(base, license, ratio, batch.details.since, vendors)
  }
}

pub spec fn is_open_to(
  base: Rights,
  to: Version,
  ratio: Ratio,
  day: Day,
  vendors: Catalog,
) -> Bool {
  vendors.has_product(base.license.product)
    and may_convert(base, vendors.releases(base.license), to, ratio, day)
}

// Whether seats that a record took from `base` have the holder and the coverage that they should.
pub spec fn inherits(
  made: Entitlement,
  base: Entitlement,
  record: Record,
  vendors: Catalog,
) -> Bool {
  match record.action {
    :purchase(_) => false
    :convert(_, _) => made.holder == base.holder and every day: Int {
      if made.rights.coverage.covers(day) { base.rights.coverage.covers(day) }
    }
    :change(_, change) => is_changed_from(made, base, change, record.day, vendors)
  }
}

pub spec fn is_changed_from(
  made: Entitlement,
  base: Entitlement,
  change: Change,
  day: Day,
  vendors: Catalog,
) -> Bool {
  license = base.rights.license
  coverage = base.rights.coverage
  match change {
    :transfer(holder) => made.holder == holder and made.rights == base.rights
    :maintenance(event) => made.holder == base.holder
      and made.rights.license == license
      and maintenance.is_allowed(coverage, event, day, vendors.terms(license))
      and maintenance.leads_to(coverage, event, day, made.rights.coverage)
  }
}
