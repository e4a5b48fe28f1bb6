// Writes a ledger's answers as text for people.
import unicode
import ./batches { BatchId }
import ./days
import ./evidence
import ./holdings
import ./ledger { Entitlement, Ledger }

// Narrows a report. The whole history is still replayed.
pub data Filter { holder: Text? = none, product: Text? = none }

pub fn Filter.matches(self, ledger: Ledger, entitlement: Entitlement) -> Bool {
  product = ledger.vendors.name(entitlement.rights.license).product
  (@holder is none or @holder == entitlement.holder) and (@product is none or @product == product)
}

pub fn seats(ledger: Ledger, filter: Filter) -> Text {
  var rows: List<List<Text>> = [
    ["Holder", "Product", "Highest", "Seats", "Maintained", "Purchases"],
  ]
  for holding in holdings.list(ledger) {
    if not filter.matches(ledger, ledger.entitlement(holding.batches[0])) { continue }
    highest = ledger.vendors.name(holding.highest)
    rows.push([
      holding.holder,
      highest.product,
      highest.version,
      holding.seats.with_commas(),
      holding.maintained.with_commas(),
      holding.purchases(ledger).join(", "),
    ])
  }

  if rows.size == 1 { return "No seats on {days.text(ledger.day)}\n" }
  "Seats on {days.text(ledger.day)}\n\n"
    + unicode.format_table(rows, [:left, :left, :left, :right, :right])
}

pub fn proofs(ledger: Ledger, filter: Filter) -> Text {
  var sections = List<Text>()
  for holding in holdings.list(ledger) {
    for id in holding.batches {
      if filter.matches(ledger, ledger.entitlement(id)) { sections.push(proof_of(ledger, id)) }
    }
  }

  if sections.is_empty() { return "No seats on {days.text(ledger.day)}\n" }
  "Proof of seats on {days.text(ledger.day)}\n\n" + sections.join("\n")
}

fn proof_of(ledger: Ledger, id: BatchId) -> Text {
  entitlement = ledger.entitlement(id)
  count = ledger.batches.live[id].with_noun("seat")
  highest = ledger.vendors.name(ledger.highest_version(id))
  var text = "{entitlement.name}: {entitlement.holder} holds {count} of {highest}\n"

  found = evidence.of(ledger, id)
  for grant in found.grants {
    reason = if grant.version == entitlement.rights.license {
      "licensed by"
    } else {
      "released on {days.text(ledger.vendors.release(grant.version).day)} under"
    }

    text += "  May run {ledger.vendors.name(grant.version)}, {reason} {ledger.record(grant.by).id}\n"
  }

  rows: List<List<Text>> = found.lineage.map(step => {
    made = ledger.entitlement(step)
    ["  {days.text(made.since)}", "{made.name}", describe_step(ledger, step)]
  })

  text + unicode.format_table(rows, [])
}

// Says how a batch was made, in nearly the words of the history's file.
fn describe_step(ledger: Ledger, id: BatchId) -> Text {
  batch = ledger.batches.all[id]
  made = "{batch.seats.with_noun("seat")} of {ledger.vendors.name(batch.details.rights.license)}"
  sources = batch.taken
    .map((source, count) => {
      taken = "{count.with_commas()} of {ledger.entitlement(source).name}"
      if batch.origin is not :conversion(_) { return taken }
      "{taken} (as {ledger.vendors.name(evidence.base_version(ledger, id, source))})"
    })
    .join(" and ")

  match ledger.record(id).action {
    :purchase(purchase) => "purchase {made} for {purchase.holder}"
    :convert(_, conversion) => {
      :conversion(ratio) = batch.origin else panic("a conversion's batch has its ratio")
      "{conversion.kind.word} {sources} to {made} at {ratio}"
    }
    :change(_, :transfer(holder)) => "transfer {sources} to {holder}"
    :change(_, :maintenance(:contract(until))) => "maintain {sources} until {days.text(until)}"
    :change(_, :maintenance(:reinstate(until))) => "reinstate {sources} until {days.text(until)}"
    :change(_, :maintenance(:lapse)) => "lapse {sources}"
  }
}
