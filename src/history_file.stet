// Reads a history from text. README.md describes the lines.
import ./days { Day }
import ./holders { Spellings }
import ./lines { Words }
import ./records {
  Action, BatchName, Conversion, ConversionKind, History, Purchase, Record, Source, Sources,
}

pub fn parse(text: Str) -> History {
  // No two of its holders look alike.
  claim if succeeds {
    every one in result.records {
      every other in result.records {
        if one.action.holder() is some(a) and other.action.holder() is some(b) {
          a == b or holders.key(a) != holders.key(b)
        }
      }
    }
  }

  claim if succeeds {
    every record in result.records {
      if record.action.holder() is some(holder) { result.spellings.is_first(holder) }
    }
  }

  var found = List<Record>(), line_numbers = List<Int>(), spellings = Spellings.new()
  lines.for_each(text, (line_number, edit words) => {
    invariant every record in found {
      if record.action.holder() is some(holder) { spellings.is_first(holder) }
    }

    day = words.day()
    id = words.name("the record's id")
    action = read_action(edit words)
    words.end()
    if action.holder() is some(holder) { spellings.add(holder, line_number) }
    found.push(Record { day, id, action })
    line_numbers.push(line_number)
  })

  History { records: found, line_numbers, spellings: Frozen.of(spellings) }
}

fn read_action(edit words: Words) -> Action {
  if words.eat("purchase") {
    seats = words.seats()
    version = words.version()
    words.keyword("for")
    :purchase(Purchase { seats, version, holder: words.name("a holder") })
  } else if words.eat("upgrade") {
    read_conversion(edit words, :upgrade)
  } else if words.eat("trade-in") {
    read_conversion(edit words, :trade_in)
  } else if words.eat("transfer") {
    sources = read_sources(edit words)
    words.keyword("to")
    :change(sources, :transfer(words.name("a holder")))
  } else if words.eat("maintain") {
    sources = read_sources(edit words)
    :change(sources, :maintenance(:contract(read_until(edit words))))
  } else if words.eat("reinstate") {
    sources = read_sources(edit words)
    :change(sources, :maintenance(:reinstate(read_until(edit words))))
  } else if words.eat("lapse") {
    :change(read_sources(edit words), :maintenance(:lapse))
  } else {
    fail words.expected("purchase, upgrade, trade-in, transfer, maintain, reinstate or lapse")
  }
}

fn read_conversion(edit words: Words, kind: ConversionKind) -> Action {
  base = read_sources(edit words)
  words.keyword("to")
  seats = words.seats()
  version = words.version()
  keeps_maintenance = words.eat("with")
  if keeps_maintenance { words.keyword("maintenance") }
  :convert(base, Conversion { kind, seats, version, keeps_maintenance })
}

fn read_until(edit words: Words) -> Day {
  words.keyword("until")
  words.day()
}

// N of ID [part P], and any more after "and"
fn read_sources(edit words: Words) -> Sources {
  var sources: List<Source> = [read_source(edit words)]
  while words.eat("and") { sources.push(read_source(edit words)) }
  sources
}

fn read_source(edit words: Words) -> Source {
  seats = words.seats()
  words.keyword("of")
  var from = BatchName { record: words.name("an earlier record's id") }
  if words.eat("part") {
    from.part = words.read<Int>("a part's number", word => word.parse_digits(10))
  }

  Source { seats, from }
}
