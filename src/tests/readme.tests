// README.md's example has to run as it's shown.

import server/scenarios
import ../main { run_on }
import ./helpers { bridge, prints }

const readme: Str = embed "../../README.md"

// The page, without the indent that sets off its examples.
fn unindented() -> Text { readme.replace("\n    ", "\n") }

test "the README shows the records that its example reads" { expect unindented().contains(bridge) }

test "each command in the README prints what's shown below it" with scenarios {
  examples = unindented().split_text("$ tmp/main ").map(rest => "{rest.cut_text("\n\n").0}")[1..]
  expect examples.size == 4
  for example in examples {
    (command, output) = example.cut('\n')
    expect run_on(bridge, command.replace("demo/bridge.txt", "FILE")) == prints(output else "")
  }
}
