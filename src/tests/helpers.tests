// What the command's tests share.

import server/scenarios { CommandResult }

pub const bridge: Str = embed "../../demo/bridge.txt"

pub fn prints(lines: Str) -> CommandResult { CommandResult { stdout: "{lines}\n" } }

pub fn refuses(exit_code: u8, message: Str) -> CommandResult {
  CommandResult { exit_code, stderr: "evidence: {message}\n" }
}

// The line that `retract` says to add, with its newline.
pub fn suggested_line(output: Str) -> Text { output.cut_text("add the line: ").1 else "" }
