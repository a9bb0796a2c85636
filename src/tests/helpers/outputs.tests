// What the command is expected to print.
import server/scenarios { CommandResult }

pub const is_earliest = "This is the earliest fill."
pub const is_cleanest = "No fill is cleaner."
pub const longest_placed = "The longest finished branch placed"

// What the command prints for a fill. Its rows have spaces between them here.
pub fn fill_text(rows: Str, entries: [Str], last_lines: [Str]) -> Text {
  "{rows.replace(" ", "\n")}\n\n{entries.join("\n")}\n\n{last_lines.join("\n")}\n"
}

pub fn earliest_fill(rows: Str, entries: [Str]) -> CommandResult {
  CommandResult { stdout: fill_text(rows, entries, [is_earliest]) }
}

pub fn no_fill(line: Str) -> CommandResult { CommandResult { exit_code: 1, stdout: "{line}\n" } }

pub fn refusal(message: Str) -> CommandResult {
  CommandResult { exit_code: 2, stderr: "gridfill: {message}\n" }
}

// What --cleanest logs if its fills have these floors.
pub fn progress(floors: [Int]) -> Text {
  floors.map(floor => "gridfill: found a fill with lowest score {floor}\n").join("")
}
