// These tests run the real main on a simulated machine.
import server/scenarios { CommandResult, run_command, write_file }

// Runs the command on two exports, and passes on its result.
fn with_result(before: Str, after: Str, options: Str, inspect: fn(CommandResult)) {
  scenarios.run(main, autostart: false, () => {
    write_file("old.csv", before)
    write_file("new.csv", after)
    inspect(run_command("old.csv new.csv {options}"))
  })
}

fn refusal(message: Str) -> CommandResult {
  CommandResult { exit_code: 2, stderr: "migcheck: {message}\n" }
}

test "a missing file is refused" with scenarios {
  scenarios.run(main, autostart: false, () => {
    expect run_command("a b") == refusal("a: no such file or folder")
  })
}

test "a malformed export is refused, with its name and line" with scenarios {
  with_result("a,b\n1,2\n", "a,b\n1,2\n3,\"4\n", "", result => {
    expect result == refusal("new.csv: a quote isn't closed, on line 3")
  })
}
