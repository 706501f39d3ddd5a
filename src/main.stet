// The command line. This is the only module that reads files or prints.
import cli
import io
import system
import ./comparisons
import ./exports { Export }
import ./hints
import ./reports { Source }

// Compares table exports from before and after a migration. Exits with 0 if it worked, 1 if it
// didn't, 3 if that depends on what was intended, and 2 if the exports can't be compared.
data Options {
  old_file: cli.File,
  new_file: cli.File,
  key: List<Text>,     // pair rows by this column. A key may have several
  pair: List<Text>,    // compare these columns, whatever their contents suggest. A+B names parts
  accept: List<Text>,  // this old column was altered on purpose, so it needn't prevent a yes
  all: Bool,           // list every row and value, and not just the first few
}

Options is cli.Cli {
  old_file as "OLD",
  new_file as "NEW",
  key as "--key OLD=NEW",
  pair as "--pair OLD=NEW",
  accept as "--accept COLUMN"
}

// The exports can't be compared, for a reason that's worded for the user.
data Trouble { message: Text }

const trouble_code: u8 = 2

fn load(file: cli.File) -> Export {
  bytes = io.reader(file.path()).read_all() catch e { fail Trouble { message: e.unquoted() } }
  exports.parse(bytes) catch e { fail Trouble { message: "{file.text()}: {e.reason}" } }
}

fn run(options: Options) -> u8 {
  before = load(options.old_file)
  after = load(options.new_file)
  given = hints.read(before, after, options.key, options.pair) catch e {
    fail Trouble { message: e.reason }
  }

  intended = hints.read_intended(before, options.accept) catch e {
    fail Trouble { message: e.reason }
  }

  comparison = comparisons.compare(before, after, given) catch _ {
    fail Trouble { message: "found no key that the exports share. Name one with --key OLD=NEW" }
  }

  old_source = Source { name: options.old_file.text(), export: before }
  report = reports.write(
    old_source,
    Source { name: options.new_file.text(), export: after },
    comparison,
    shows_all: options.all,
    intended,
  )
  io.with_stdout(add => add(report)) catch e {
    fail Trouble { message: "the report is incomplete: {e}" }
  }

  for refusal in reports.refusals(old_source, comparison, intended) {
    io.print_error("migcheck: {refusal}")
  }

  comparison.verdict(intended).exit_code
}

fn main() -> u8 {
  options = cli.read<Options>("migcheck") catch e { return cli.report(e) }
  run(options) catch e {
    io.report(trouble_code, "migcheck: {system.unquoted_line(e.message)}")
  }
}
