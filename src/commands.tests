// Runs the real main on a simulated machine, for the tests of the command.
import server/scenarios { CommandResult, write_file }
import ./main

pub const draw_releases = """
  release Draw 1 2010-03-01
  release Draw 2 2012-06-01
  release Draw 3 2015-09-15
  release Draw 4 2019-04-02
  release Draw 5 2024-10-01

  """

pub const usual_catalog = draw_releases + """
  release Suite 2014 2014-01-15
  release Suite 2018 2018-01-15
  release Suite 2022 2022-06-01
  release Suite 2025 2025-02-03
  path Draw 1 to Draw 2
  path Draw 3 to Draw 4
  path Draw 2 to Suite 2014 at 2:1
  path Draw 3 to Suite 2018 at 2:1
  path Draw 4 to Suite 2022 at 2:1
  reinstate Draw within 730 days

  """

// Each is written to a file with its field's name.
pub data Files { catalog: Text = usual_catalog, history: Text, installs: Text = "" }

const example_catalog: Str = embed "../example/catalog.txt"
const example_history: Str = embed "../example/history.txt"
const example_installs: Str = embed "../example/installs.txt"

pub const example = Files {
  catalog: example_catalog,
  history: example_history,
  installs: example_installs,
}

// Purchases that are pooled twice over, in neither the order of their dates nor that of their ids.
pub const pools = Files {
  catalog: draw_releases + "path Draw 1 to Draw 2\npath Draw 2 to Draw 3",
  history: """
    2010-04-01 PO-9 purchase 4 Draw 1 for Acme
    2010-05-01 PO-2 purchase 4 Draw 1 for Acme
    2013-01-10 PO-3 purchase 3 Draw 2 for Acme
    2013-02-01 UP-1 upgrade 4 of PO-2 and 3 of PO-9 to 7 Draw 2
    2014-01-01 TR-1 transfer 2 of UP-1 to Beta
    2016-01-10 UP-2 upgrade 1 of PO-3 and 3 of UP-1 to 4 Draw 3
    """,
}

pub fn Files.write(self) {
  write_file("catalog", @catalog)
  write_file("history", @history)
  write_file("installs", @installs)
}

pub fn with_machine(scene: fn()) { scenarios.run(main.main, autostart: false, () => scene()) }

pub fn with_files(files: Files, scene: fn()) {
  with_machine(() => {
    files.write()
    scene()
  })
}

pub fn printed(lines: Str) -> CommandResult { CommandResult { stdout: "{lines}\n" } }
