// Writes a ledger's answers as text for people.
import unicode
import ./days
import ./holdings
import ./ledger { Entitlement, Ledger }

// Narrows a report. The whole history is still replayed.
pub data Filter { holder: Text? = none, product: Text? = none }

pub fn Filter.matches(self, ledger: Ledger, entitlement: Entitlement) -> Bool {
  product = ledger.vendors.name(entitlement.rights.license).product
  (@holder is none or @holder == entitlement.holder) and (@product is none or @product == product)
}

pub fn seats(ledger: Ledger, filter: Filter) -> Text {
  var rows: List<List<Text>> = [
    ["Holder", "Product", "Highest", "Seats", "Maintained", "Purchases"],
  ]
  for holding in holdings.list(ledger) {
    if not filter.matches(ledger, ledger.entitlement(holding.batches[0])) { continue }
    highest = ledger.vendors.name(holding.highest)
    rows.push([
      holding.holder,
      highest.product,
      highest.version,
      holding.seats.with_commas(),
      holding.maintained.with_commas(),
      holding.purchases(ledger).join(", "),
    ])
  }

  if rows.size == 1 { return "No seats on {days.text(ledger.day)}\n" }
  "Seats on {days.text(ledger.day)}\n\n"
    + unicode.format_table(rows, [:left, :left, :left, :right, :right])
}
