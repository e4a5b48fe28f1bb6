import ./model { random_stories }
import ./samples { replayed }

test "a version is credited to the contract that ran when it came out, and not to one cut short" {
  ledger = replayed("""
    2010-02-01 A purchase 10 Draw 1 for Acme
    2012-01-01 M maintain 10 of A until 2019-12-31
    2014-01-01 L lapse 10 of M
    2014-07-01 R reinstate 10 of L until 2014-12-31
    2015-01-01 T transfer 10 of R to Beta
    """)
  expect of(ledger, 4).grants.map(grant => ledger.record(grant.by).id) == ["A", "M", "R"]
}

test "a version gained by maintenance that was kept is credited to what paid for its day" {
  ledger = replayed("""
    2010-02-01 A purchase 3 Draw 1 for Acme
    2012-01-01 M maintain 3 of A until 2019-12-31
    2013-01-01 L lapse 3 of M
    2013-06-01 R reinstate 3 of L until 2015-12-31
    2013-07-01 N maintain 3 of R until 2017-01-01
    2014-01-01 U upgrade 3 of N to 3 Draw 2 with maintenance
    2015-01-01 T trade-in 3 of U to 2 Suite X with maintenance
    """)
  expect of(ledger, 5).grants.map(grant => ledger.record(grant.by).id) == ["U", "R", "N"]
  expect of(ledger, 6).grants.map(grant => ledger.record(grant.by).id) == ["T", "N"]
}

test "a license is credited to its conversion, even if maintenance paid for its day" {
  ledger = replayed("""
    2010-02-01 A purchase 3 Draw 1 for Acme
    2012-01-01 M maintain 3 of A until 2013-12-31
    2012-06-01 U upgrade 3 of M to 3 Draw 2 with maintenance
    """)
  expect of(ledger, 2).grants.map(grant => ledger.record(grant.by).id) == ["U"]
}

test "every grant cites a document in the lineage that could have given it" (seed: u64) {
  ledger = random_stories(seed)[each(0, 1)].ledger
  for id, batch in ledger.batches.all {
    found = of(ledger, id)
    for grant in found.grants {
      expect found.lineage.has(grant.by)
      record = ledger.record(grant.by)
      name = ledger.vendors.name(grant.version)
      released = ledger.vendors.release(grant.version).day
      expect match record.action {
        :purchase(purchase) => purchase.version == name
        :convert(_, conversion) => conversion.version == name
        :change(_, :maintenance(:contract(until))) => record.day <= released <= until
        :change(_, :maintenance(:reinstate(until))) => released <= until
        else => false
      }
    }

    if batch.origin is :conversion(_) {
      for source, _ in batch.taken {
        expect ledger.versions(source).has(base_version(ledger, id, source))
      }
    }
  }
}
