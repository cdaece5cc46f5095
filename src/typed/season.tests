// The report, the ledger and the end of the game.
import ./replies { flat_reply_in, reply_in }

test "report repeats the figures that next printed" {
  expect reply_in(1, ["report"]) == "There are no figures until you've played a week."
  week = ["book 4", "show 4 small 7", "next"]
  expect reply_in(1, week)
    .starts_with(reply_in(1, week + ["drop 4", "cancel 4", "book 1", "report"]))
}

test "the ledger is empty until something has played" {
  expect flat_reply_in(7, ["ledger"]) == "THE LEDGER Nothing has played."
}

test "a week that ends at exactly $0 doesn't close the house" {
  lines = ["preview 5 large 7 sun young", "next", "preview 6 large 8 sun teens", "next", "next"]
  expect flat_reply_in(7, lines[..2]).contains("Previewed for 120 guests")
  expect flat_reply_in(7, lines[..4]).contains("Previewed for 110 guests")
  expect flat_reply_in(7, lines).ends_with("WEEK 4 OF 20, with $0.00 in the bank")
  expect flat_reply_in(7, lines + ["next"]).contains("THE END, after 4 weeks, with -$1,400.00")
}
