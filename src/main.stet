// The command line. This is the only module that reads files or prints.
import cli
import io
import system
import ./exports { Export }

// Compares table exports from before and after a migration.
data Options { old_file: cli.File, new_file: cli.File }

Options is cli.Cli { old_file as "OLD", new_file as "NEW" }

// The exports can't be compared, for a reason that's worded for the user.
data Trouble { message: Text }

const trouble_code: u8 = 2

fn load(file: cli.File) -> Export {
  bytes = io.reader(file.path()).read_all() catch e { fail Trouble { message: e.unquoted() } }
  exports.parse(bytes) catch e { fail Trouble { message: "{file.text()}: {e.reason}" } }
}

fn run(options: Options) -> u8 {
  before = load(options.old_file)
  after = load(options.new_file)
  Console.print("{before.row_count()} old rows, {after.row_count()} new rows")
  0
}

fn main() -> u8 {
  options = cli.read<Options>("migcheck") catch e { return cli.report(e) }
  run(options) catch e {
    io.report(trouble_code, "migcheck: {system.unquoted_line(e.message)}")
  }
}
