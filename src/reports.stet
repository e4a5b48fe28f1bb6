// Writes a ledger's answers as text for people.
import unicode
import ./audits { Audit, Section }
import ./batches { BatchId }
import ./catalog { Version }
import ./days { Day }
import ./downgrades
import ./evidence
import ./filters { Filter }
import ./holdings
import ./lapses { Lapse, Option }
import ./ledger { Ledger }
import ./losses { Loss }
import ./purchases

pub fn seats(ledger: Ledger, filter: Filter) -> Text {
  describe_seats(ledger, filter) + notes(ledger, filter)
}

pub fn proofs(ledger: Ledger, filter: Filter) -> Text {
  describe_proofs(ledger, filter) + notes(ledger, filter)
}

pub fn options(ledger: Ledger, filter: Filter) -> Text {
  describe_lapses(ledger, filter) + notes(ledger, filter)
}

// `is_short` is about just the sections that the text shows.
pub data AuditReport { text: Text, is_short: Bool }

pub fn audit(ledger: Ledger, found: Audit, filter: Filter) -> AuditReport {
  shown = filter.narrow(ledger, found)
  AuditReport {
    text: describe_audit(ledger, shown) + notes(ledger, filter),
    is_short: shown.sections.any(section => section.short > 0),
  }
}

fn describe_seats(ledger: Ledger, filter: Filter) -> Text {
  rows = seat_rows(ledger, filter)
  if rows.size == 1 { return "No seats on {days.text(ledger.day)}\n" }
  "Seats on {days.text(ledger.day)}\n\n"
    + unicode.format_table(rows, [:left, :left, :left, :right, :right])
}

fn seat_rows(ledger: Ledger, filter: Filter) -> List<List<Text>> {
  var shown = holdings.list(ledger)
  shown.retain(holding => filter.shows(ledger, holding.batches[0]))
  var rows: List<List<Text>> = [
    ["Holder", "Product", "Highest", "Seats", "Maintained", "Purchases"],
  ]
  for at, bought in take purchases.per_row(ledger, shown) {
    holding = shown[at]
    highest = ledger.vendors.name(holding.highest)
    rows.push([
      holding.holder,
      highest.product,
      highest.version,
      holding.seats.with_commas(),
      holding.maintained.with_commas(),
      bought.join(", "),
    ])
  }

  rows
}

fn describe_proofs(ledger: Ledger, filter: Filter) -> Text {
  var sections = List<Text>()
  for holding in holdings.list(ledger) {
    for id in holding.batches {
      if filter.shows(ledger, id) { sections.push(proof_of(ledger, id)) }
    }
  }

  if sections.is_empty() { return "No seats on {days.text(ledger.day)}\n" }
  "Proof of seats on {days.text(ledger.day)}\n\n" + sections.join("\n")
}

fn proof_of(ledger: Ledger, id: BatchId) -> Text {
  entitlement = ledger.entitlement(id)
  count = ledger.batches.live[id].with_noun("seat")
  highest = ledger.vendors.name(ledger.highest_version(id))
  var text = "{entitlement.name}: {entitlement.holder} holds {count} of {highest}\n"

  found = evidence.of(ledger, id)
  for grant in found.grants {
    reason = if grant.version == entitlement.rights.license {
      "licensed by"
    } else {
      "released on {days.text(ledger.vendors.release(grant.version).day)} under"
    }

    by = grant.records(ledger).join(", ")
    text += "  May run {ledger.vendors.name(grant.version)}, {reason} {by}\n"
  }

  older = downgrades.of(ledger, id).map(version => "{ledger.vendors.name(version)}")
  if not older.is_empty() { text += "  May downgrade to {older.join(", ")}\n" }

  rows: List<List<Text>> = found.lineage.map(step => {
    made = ledger.entitlement(step)
    ["  {days.text(made.since)}", "{made.name}", describe_step(ledger, step)]
  })

  text + unicode.format_table(rows, [])
}

// Says how a batch was made, in nearly the words of the history's file.
fn describe_step(ledger: Ledger, id: BatchId) -> Text {
  batch = ledger.batches.all[id]
  made = "{batch.seats.with_noun("seat")} of {ledger.vendors.name(batch.details.rights.license)}"
  sources = batch.taken
    .map((source, count) => {
      taken = "{count.with_commas()} of {ledger.entitlement(source).name}"
      if batch.origin is not :conversion(_) { return taken }
      "{taken} (as {ledger.vendors.name(evidence.base_version(ledger, id, source))})"
    })
    .join(" and ")

  match ledger.record(id).action {
    :purchase(purchase) => "purchase {made} for {purchase.holder}"
    :convert(_, conversion) => {
      :conversion(ratio) = batch.origin else panic("a conversion's batch has its ratio")
      text = "{conversion.kind.word} {sources} to {made} at {ratio}"
      until = batch.details.rights.coverage.last_day() else return text
      "{text}, with maintenance until {days.text(until)}"
    }
    :change(_, :transfer(holder)) => "transfer {sources} to {holder}"
    :change(_, :maintenance(:contract(until))) => "maintain {sources} until {days.text(until)}"
    :change(_, :maintenance(:reinstate(until))) => "reinstate {sources} until {days.text(until)}"
    :change(_, :maintenance(:lapse)) => "lapse {sources}"
  }
}

fn describe_lapses(ledger: Ledger, filter: Filter) -> Text {
  sections = lapses.list(ledger)
    .filter(lapse => filter.shows(ledger, lapse.batches[0]))
    .map(lapse => describe_lapse(ledger, lapse))
  if sections.is_empty() { return "No lapsed maintenance on {days.text(ledger.day)}\n" }
  "Lapsed maintenance on {days.text(ledger.day)}\n\n" + sections.join("\n")
}

fn describe_lapse(ledger: Ledger, lapse: Lapse) -> Text {
  names = lapse.batches.map(id => "{ledger.entitlement(id).name}").join(", ")
  owned = "{lapse.seats.with_noun("seat")} of {ledger.vendors.name(lapse.highest)}"
  holder = ledger.entitlement(lapse.batches[0]).holder
  var text = "{names}: {holder} holds {owned}, not covered since {days.text(lapse.day)}\n"
  if lapse.deadline is some(deadline) and deadline < ledger.day {
    text += "  The last day to pay for the gap was {days.text(deadline)}\n"
  }

  for option in lapse.options { text += "  - {describe_option(ledger, lapse, option)}\n" }
  text
}

fn describe_option(ledger: Ledger, lapse: Lapse, option: Option) -> Text {
  match option {
    :pay_gap(gap) => {
      deadline = lapse.deadline else panic("a gap can only be paid for if it has a deadline")
      gain = if gap.reaches == lapse.highest {
        "no higher version yet"
      } else {
        "{ledger.vendors.name(gap.reaches)}"
      }

      "Reinstate{by_day(deadline)}: pay for a gap of {gap.days.with_noun("day")} so far, and get {gain}"
    }
    :convert(exchange) => {
      verb = if exchange.to.product == lapse.highest.product { "Upgrade" } else { "Trade in" }
      gain =
        "{exchange.seats.with_commas()} of {ledger.vendors.name(exchange.to)} at {exchange.ratio}"
      left = lapse.seats - exchange.base
      rest = if left > 0 { " ({left.with_commas()} left over)" } else { "" }
      "{verb}{by_day(exchange.last_day)}: turn {exchange.base.with_noun("seat")} into {gain}{rest}, then start a contract"
    }
    :buy(version) => "Buy: {lapse.seats.with_noun("new seat")} of {ledger.vendors.name(version)}, then start a contract"
    :new_contract => "Start a new contract: get only what's released from then on"
  }
}

fn by_day(deadline: Day) -> Text {
  if deadline == days.all_time.last { "" } else { " by {days.text(deadline)}" }
}

fn describe_audit(ledger: Ledger, shown: Audit) -> Text {
  Audit { sections, spare } = shown
  totals = tally(sections.sum(section => section.installed), sections.sum(section => section.short))
  var text = "Audit on {days.text(ledger.day)}: {totals}\n"

  bought = purchases.per_batch(ledger, sections.flat_map(section => section.covered_by.keys()))
  for section in sections { text += "\n{describe_section(ledger, section, bought)}" }

  if not spare.is_empty() { text += "\nSpare seats\n" }
  for id, count in spare {
    entitlement = ledger.entitlement(id)
    highest = ledger.vendors.name(ledger.highest_version(id))
    text += "  {entitlement.holder}, {highest}: {count.with_commas()} of {entitlement.name}\n"
  }

  text
}

fn describe_section(ledger: Ledger, section: Section, bought: Map<BatchId, List<Text>>) -> Text {
  version = ledger.vendors.name(section.install.version)
  var text = "{section.install.holder}, {version}: {tally(section.installed, section.short)}\n"
  for id, count in section.covered_by {
    how = if section.by_downgrade.has(id) { " by downgrade" } else { "" }
    taken = "{count.with_commas()} of {ledger.entitlement(id).name}{how}"
    text += "  {taken}, from {bought[id].join(", ")}\n"
  }

  text
}

fn tally(installed: Int, short: Int) -> Text {
  "{installed.with_commas()} installed, {short.with_commas()} short"
}

// Returns the notes that end every report, after a blank line, or "" if there are none.
fn notes(ledger: Ledger, filter: Filter) -> Text {
  var text = ""
  for loss in losses.list(ledger) {
    if [loss.base, loss.made].any(id => filter.shows(ledger, id)) {
      text += "Note: {describe_loss(ledger, loss)}\n"
    }
  }

  if ledger.left_out is some(later) {
    text += "Note: left out {later.count.with_noun("record")} dated after {days.text(ledger.day)}"
    text += "; the latest is {later.latest.id}, dated {days.text(later.latest.day)}\n"
  }

  if text.is_empty() { "" } else { "\n{text}" }
}

fn describe_loss(ledger: Ledger, loss: Loss) -> Text {
  made = ledger.entitlement(loss.made)
  taken = "{loss.seats.with_noun("seat")} of {ledger.entitlement(loss.base).name}"
  match loss.what {
    :maintenance(until) => "{made.name} ended maintenance on {taken}, paid until {days.text(until)}"
    :higher_version(had) => {
      got = ledger.vendors.name(made.rights.license)
      "{made.name} gave up {ledger.vendors.name(had)} on {taken}, for {got}"
    }
  }
}
