// Reads what's installed from text. README.md describes the lines.
import ./holders { Spellings }
import ./installs { Installs }
import ./ledger { Ledger }
import ./lines { BadLine }

// `in_history` has the history's holders, including those of records that the ledger left out.
pub fn parse(text: Str, ledger: Ledger, in_history: Spellings) -> Installs {
  // None of its holders looks like another, or like one of the history's.
  claim if succeeds {
    every install, _ in result.counts {
      (every other, _ in result.counts { not holders.look_alike(install.holder, other.holder) })
        and every other: Text {
          if in_history.is_first(other) { not holders.look_alike(install.holder, other) }
        }
    }
  }

  var installed = Installs.new(is_from_file: true), spellings = Spellings.new()
  lines.for_each(text, (line_number, edit words) => {
    invariant every install, _ in installed.counts {
      spellings.is_first(install.holder) and every other: Text {
        if in_history.is_first(other) { not holders.look_alike(install.holder, other) }
      }
    }

    count = words.seats()
    version = words.version()
    words.keyword("for")
    holder = words.name("a holder")
    words.end()
    in_history.check(holder) catch e { fail BadLine { message: "{e.message} of the history" } }
    spellings.add(holder, line_number)
    installed.add(ledger, holder, version, count) catch reason {
      fail BadLine { message: "{reason}" }
    }
  })

  installed
}
