// Narrows a report to one holder, one product or both. The whole history is still replayed.
import ./audits { Audit }
import ./batches { BatchId }
import ./catalog { VersionName }
import ./installs { Installs }
import ./ledger { Ledger }

pub data Filter { holder: Text? = none, product: Text? = none }

pub data MatchesNothing {}

fn Filter.matches(self, holder: Text, version: VersionName) -> Bool {
  (@holder is none or @holder == holder) and (@product is none or @product == version.product)
}

pub fn Filter.shows(self, ledger: Ledger, id: BatchId) -> Bool {
  entitlement = ledger.entitlement(id)
  @matches(entitlement.holder, ledger.vendors.name(entitlement.rights.license))
}

// Returns the sections and the spare seats that are to be shown.
pub fn Filter.narrow(self, ledger: Ledger, found: Audit) -> Audit {
  Audit {
    sections: found.sections.filter(section => {
      @matches(section.install.holder, ledger.vendors.name(section.install.version))
    }),
    spare: found.spare.filter((id, _) => @shows(ledger, id)),
  }
}

// Fails if no record matches, since a misspelled name mustn't pass for an answer, such as that
// nothing has lapsed.
pub fn Filter.check(self, ledger: Ledger) {
  if self == (Filter {}) { return }
  for id in 0..ledger.batches.all.size {
    if @shows(ledger, id) { return }
  }

  fail MatchesNothing {}
}

// In an audit, it's enough that an install matches.
pub fn Filter.check_for_audit(self, ledger: Ledger, installed: Installs) {
  if not installed.counts.any((named, _) => @matches(named.holder, named.version)) {
    @check(ledger)
  }
}
