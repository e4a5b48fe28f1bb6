// The `rights` command, which reads a catalog and a history and prints one report.
import cli
import io
import time
import ./audits
import ./catalog_file
import ./filters { Filter, MatchesNothing }
import ./history_file
import ./installs_file
import ./ledger { Ledger }
import ./lines { BadFile, LineProblem }
import ./reports

// Says which software versions a company may run, and which purchases prove it.
type Command =
  | seats(Query)                      // count seats by highest permitted version
  | proof(Query)                      // list the documents that prove each batch of seats
  | options(Query)                    // list the ways to cover lapsed seats again
  | audit(Query, installs: cli.File)  // find a seat for each installed copy

data Query {
  catalog: cli.File,  // the vendors' releases, paths, reinstatement terms and downgrade rights
  history: cli.File,  // purchases, upgrades, transfers and maintenance
  on: time.Date?,     // the day to report on (default: today, in UTC)
  holder: Text?,      // show only this holder's seats
  product: Text?,     // show only this product's seats
}

Command is cli.Cli

Query is cli.Cli {
  catalog as "CATALOG",
  history as "HISTORY",
  on as "--on DATE",
  holder as "--holder NAME",
  product as "--product NAME"
}

data Answer { text: Text, is_short: Bool = false }

type Failure = bad_input(Text) | cannot_start(Text)

fn read(file: cli.File) -> Text {
  io.read_text(file.path()) catch e { fail Failure.cannot_start("{e}") }
}

fn bad_input(file: cli.File, problems: [LineProblem]) -> Failure {
  :bad_input(
    problems.map(problem => "{file.text()}:{problem.line_number}: {problem.message}").join("\n")
  )
}

fn load(query: Query) -> Ledger {
  vendors = catalog_file.parse(read(query.catalog)) catch BadFile(e) {
    fail bad_input(query.catalog, e.problems)
  }

  history = history_file.parse(read(query.history)) catch BadFile(e) {
    fail bad_input(query.history, e.problems)
  }

  day = (query.on else time.date(Clock.now())).day_number()
  ledger.replay(vendors, history, day) catch e {
    problems = e.refused.map(refused => LineProblem {
      line_number: history.line_numbers[refused.index],
      message: "{history.records[refused.index].id} is refused: {refused.reason}",
    })

    fail bad_input(query.history, problems)
  }
}

fn Query.filter(self) -> Filter { Filter { holder: @holder, product: @product } }

fn answer(query: Query, report: fn(Ledger, Filter) -> Text) -> Answer {
  owned = load(query)
  filter = query.filter()
  filter.check(owned)
  Answer { text: report(owned, filter) }
}

fn audit(query: Query, file: cli.File) -> Answer {
  owned = load(query)
  installed = installs_file.parse(read(file), owned) catch BadFile(e) {
    fail bad_input(file, e.problems)
  }

  filter = query.filter()
  filter.check_for_audit(owned, installed)
  found = audits.of(owned, installed) catch _ { panic("they were read for this ledger") }
  report = reports.audit(owned, found, filter)
  Answer { text: report.text, is_short: report.is_short }
}

fn run(command: Command) -> Answer {
  {
    match command {
      :seats(query) => answer(query, reports.seats)
      :proof(query) => answer(query, reports.proofs)
      :options(query) => answer(query, reports.options)
      :audit(query, file) => audit(query, file)
    }
  } catch MatchesNothing(_) {
    fail Failure.cannot_start("no record up to that day matches --holder and --product as given")
  }
}

fn main() -> u8 {
  command = cli.read<Command>("rights", reject_repeats: true) catch e { return cli.report(e) }
  Answer { text, is_short } = run(command) catch failure {
    match failure {
      :bad_input(problems) => {
        io.print_error(problems)
        return 1
      }
      :cannot_start(reason) => {
        io.print_error("rights: {reason}")
        return 2
      }
    }
  }

  io.with_stdout(add => add(text)) catch e { return io.report(3, "rights: output was lost: {e}") }
  if is_short { 4 } else { 0 }
}
