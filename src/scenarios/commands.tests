// Ways to run a command and to read its answer, for all of the scenarios.
import tasks
import server/scenarios { CommandResult, HostProcess, run_command, start_command }

// Runs a command that has to succeed without complaint, and returns what it printed.
pub fn output(arguments: Str, input: [u8] = []) -> Text {
  result = run_command(arguments, input: input)
  expect result.stderr == "" and result.exit_code == 0
  result.stdout
}

// Starts a command with the first of its input, and lets it run until it has to wait.
pub fn start_and_pause(arguments: Str, typed: Str = "") -> HostProcess {
  process = start_command(arguments)
  process.type_text(typed)
  expect tasks.sleep(1s) is :woke
  process
}

// The commands that, between them, print all that a store holds.
pub fn state_commands(store: Str) -> List<Text> {
  ["cat", "kinds", "info"].map(report => "{report} {store}")
}

pub fn state_of(store: Str) -> List<Text> { state_commands(store).map(command => output(command)) }

pub fn refusal(message: Str) -> CommandResult {
  CommandResult { exit_code: 1, stderr: "radiolog: {message}\n" }
}

// Runs a `kinds` command, and returns each row's kind and its number of lines.
pub fn counts(arguments: Str) -> List<(Int, Int)> {
  output(arguments).lines()[1..].map(row => {
    numbers = row.words().filter_map(word => word.to_int())
    (numbers[0], numbers[1])
  })
}

// Searches s, and returns the numbers of the matching lines.
pub fn numbers_found(conditions: Str) -> Text {
  output("search s -n {conditions}").lines().map(line => line.cut(':').0).join(" ")
}

pub const values_heading = "lines  first line  value\n"
