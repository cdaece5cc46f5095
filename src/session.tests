// Plays these lines in town 1, and returns the reply to the last.
fn reply_to(lines: [Str]) -> Text {
  var session = Session.new(1), reply = List<Text>()
  for line in lines { reply = session.respond(line) }
  reply.join("\n")
}

test "a booked film moves from the offers to your films" {
  expect reply_to(["offers"]).contains("#4 ")
  expect not reply_to(["book 4", "offers"]).contains("#4 ")
  expect reply_to(["book 4", "films"]).contains("Contracts claim 4 of your 28 evening slots.")
  expect reply_to(["book 4", "drop 4", "films"]).starts_with("You have no films.")
}

test "a refusal says why" {
  expect reply_to(["book 77"]) == "Film #77 isn't on offer this week. Type offers for the list."
  expect reply_to(["book 1", "book 2", "book 4", "book 3"]).ends_with("room for 3.")
}
