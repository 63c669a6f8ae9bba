// Runs the real main on a simulated machine. The tests that do so are in command_tests/, with a
// file for each topic, and they build their JSON with command_tests/inputs.tests.
import server/scenarios { CommandResult, run_command }

// The JSON is in the files "catalog" and "shipment", or on standard input if an operand is "-".
pub fn run_tool(
  catalog_json: Str,
  shipment_json: Str,
  flags: Str = "",
  operands: Str = "catalog -",
) -> CommandResult {
  is_piped = operands.words().has("-")
  files = [("catalog", catalog_json.bytes), ("shipment", shipment_json.bytes)]
  var result = CommandResult {}
  scenarios.run(
    main,
    autostart: false,
    files: if is_piped { files[..1] } else { files[..] },
    () => {
      result = run_command("{operands} {flags}", input: if is_piped { shipment_json } else { "" })
    },
  )

  result
}

pub fn printing(lines: [Str], exit_code: u8 = 0) -> CommandResult {
  CommandResult { exit_code, stdout: lines.join("\n") + "\n" }
}

pub fn bad_input(message: Str) -> CommandResult {
  CommandResult { exit_code: 2, stderr: "eligibility: {message}\n" }
}

// This is for a message that's partly in the JSON reader's words.
pub fn expect_bad_input(result: CommandResult, mentioned: Str) {
  expect result.exit_code == 2 and result.stdout == ""
  expect result.stderr.contains(mentioned)
}

pub const too_large_line =
  "The items' sides seem too large for the box, so no repacking is suggested."
