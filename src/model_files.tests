// Writes the model's catalogs and histories as a user would.
import random
import ./catalog { VersionName }
import ./catalog_file
import ./commands { Files }
import ./days
import ./history_file
import ./model { random_stories }
import ./model_audit { Installed }
import ./records { Action, Record, Source }
import ./worlds { World }

pub fn of(world: World, records: [Record], installed: [Installed] = []) -> Files {
  Files {
    catalog: catalog_text(world),
    history: history_text(records),
    installs: installs_text(world, installed),
  }
}

fn quoted(name: Str) -> Text {
  if name.has(' ') or name.has('\'') { "\"{name}\"" } else { name }
}

fn version_text(name: VersionName) -> Text { "{quoted(name.product)} {quoted(name.version)}" }

pub fn catalog_text(world: World) -> Text {
  var text = ""
  for version, release in world.releases {
    mark = if world.is_backport(version) { " backport" } else { "" }
    text += "release {version_text(release.name)} {days.text(release.day)}{mark}\n"
  }

  for route in world.routes {
    text += "path {version_text(world.releases[route.from].name)}"
    text += " to {version_text(world.releases[route.to].name)}"
    if (route.ratio.takes, route.ratio.gives) != (1, 1) {
      text += " at {route.ratio.takes}:{route.ratio.gives}"
    }

    if route.first is some(first) { text += " from {days.text(first)}" }
    if route.last is some(last) { text += " until {days.text(last)}" }
    text += "\n"
  }

  for product, terms in world.terms {
    match terms {
      :not_offered => {}
      :within(window) => text += "reinstate {quoted(product)} within {window} days\n"
      :any_time => text += "reinstate {quoted(product)} anytime\n"
    }
  }

  for product, terms in world.downgrades {
    depth: Text = if terms.depth is some(count) { count.with_noun("version") } else { "any" }
    ending = if terms.while_maintained { " while maintained" } else { "" }
    text += "downgrade {quoted(product)} {depth}{ending}\n"
  }

  text
}

fn sources_text(sources: [Source]) -> Text {
  sources
    .map(source => {
      part: Text = if source.from.part is some(number) { " part {number}" } else { "" }
      "{source.seats} of {source.from.record}{part}"
    })
    .join(" and ")
}

fn action_text(action: Action) -> Text {
  match action {
    :purchase(bought) =>
      "purchase {bought.seats} {version_text(bought.version)} for {quoted(bought.holder)}"
    :convert(base, made) => {
      verb = if made.kind is :upgrade { "upgrade" } else { "trade-in" }
      ending = if made.keeps_maintenance { " with maintenance" } else { "" }
      "{verb} {sources_text(base)} to {made.seats} {version_text(made.version)}{ending}"
    }
    :change(sources, :transfer(holder)) => "transfer {sources_text(sources)} to {quoted(holder)}"
    :change(sources, :maintenance(:contract(until))) =>
      "maintain {sources_text(sources)} until {days.text(until)}"
    :change(sources, :maintenance(:reinstate(until))) =>
      "reinstate {sources_text(sources)} until {days.text(until)}"
    :change(sources, :maintenance(:lapse)) => "lapse {sources_text(sources)}"
  }
}

pub fn history_text(records: [Record]) -> Text {
  records
    .map(record => "{days.text(record.day)} {record.id} {action_text(record.action)}")
    .join("\n")
}

// Returns the records' positions in a random order, except that those of one day keep theirs.
pub fn jumbled(edit rng: random.Rng, records: [Record]) -> List<Int> {
  var order = List<Int>()
  for step, record in records {
    earliest = (order.find_last_where(other => records[other].day == record.day) else -1) + 1
    order.insert(rng.between(earliest, order.size), step)
  }

  order
}

// Gives each copy a line of its own.
pub fn installs_text(world: World, installed: [Installed]) -> Text {
  installed
    .map(one => "1 {version_text(world.releases[one.version].name)} for {quoted(one.holder)}")
    .join("\n")
}

test "a catalog and a history read back as they were written" (seed: u64) {
  for story in random_stories(seed) {
    expect catalog_file.parse(catalog_text(story.world)) == story.world.catalog()
    expect history_file.parse(history_text(story.records)).records == story.records
  }
}
