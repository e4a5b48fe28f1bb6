// Reads what's installed from text. README.md describes the lines.
import ./holders { Spellings }
import ./installs { Installs }
import ./ledger { Ledger }
import ./lines { BadLine }

pub fn parse(text: Str, ledger: Ledger) -> Installs {
  // None of its holders looks like another, or like one of the history's.
  claim if succeeds {
    every install, _ in result.counts {
      (every other, _ in result.counts { not holders.look_alike(install.holder, other.holder) })
        and every other: Text {
          if ledger.spellings.is_first(other) { not holders.look_alike(install.holder, other) }
        }
    }
  }

  var installed = Installs.new(), spellings = Spellings.new()
  lines.for_each(text, (line_number, edit words) => {
    invariant every install, _ in installed.counts {
      spellings.is_first(install.holder) and every other: Text {
        if ledger.spellings.is_first(other) { not holders.look_alike(install.holder, other) }
      }
    }

    count = words.seats()
    version = words.version()
    words.keyword("for")
    holder = words.name("a holder")
    words.end()
    spellings.add_following(ledger.spellings.value, holder, line_number)
    installed.add(ledger, holder, version, count) catch reason {
      fail BadLine { message: "{reason}" }
    }
  })

  installed.with_spellings(spellings)
}
