// The help, and the advice for a line that's mistyped.
import ../commands
import ../guide
import ../previews
import ./replies { flat_reply_in, reply_in }

test "every example in the help is a command" {
  for line in guide.help()[1..] {
    if line.starts_with("    ") { continue }  // It's the rest of a description.
    examples = line.trim().cut_text("  ").0
    for example in examples.split(',') { expect commands.parse(example) is not :nothing }
  }
}

test "a question mark asks for the help" { expect reply_in(7, ["?"]) == reply_in(7, ["help"]) }

test "the help and the rules explain previews, and name every crowd" {
  page = flat_reply_in(7, [each("help", "rules")])
  expect page.contains("preview") and previews.Crowd.all.all(crowd => page.contains(crowd.name))
}

test "the help gives an example of replace" { expect reply_in(1, ["help"]).contains("replace 3 6") }

test "a mistake says what to type instead" {
  expect reply_in(7, ["book two"]) == "Call a film by its number, as in 3 or #3."
  expect reply_in(7, ["run 2 big"]) == "The screens are called large and small."
  expect reply_in(7, ["show 2 large sat"]) == "Give at least one time, such as 7pm."
}
