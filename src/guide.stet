// The pages that teach the game.
import ./accounts
import ./layout { paragraph }
import ./money { dollars }
import ./schedule { Screen, cleaning_minutes, first_evening_start, last_evening_start }
import ./slate { season_weeks }
import ./times { clock }

pub fn welcome(seed: Int) -> List<Text> {
  title: List<Text> = ["THE TWO SCREEN CINEMA (town {seed})", ""]
  title
    + paragraph(
      "You have {Screen.large.seats} seats downstairs, {Screen.small.seats} upstairs, and "
        + "{season_weeks} weeks to make the place pay. Distributors take most of a film's early "
        + "money, so the trick is to find the ones that last."
    )
    + ["", "To begin, try these, one on each line: book 2, run 2 large, next."]
    + ["Type help for the commands, and rules for how the business works."]
}

pub fn rules() -> List<Text> {
  topic(
    "Contracts",
    "Each week of a film's minimum run needs its evening showings, which start from "
      + "{clock(first_evening_start)} to {clock(last_evening_start)}. \"You keep 30/40/50%\" is "
      + "your share of its takings in weeks 1, 2, and 3 onward. A film that leaves can't return.",
  )
    + topic(
      "Money",
      "Tickets are ${accounts.full_price}, or ${accounts.matinee_price} before "
        + "{clock(accounts.matinees_end)}, and each brings you {dollars(accounts.snacks_per_ticket)} "
        + "in snacks. A showing costs {dollars(accounts.wages_per_showing)} in wages, and rent is "
        + "{dollars(accounts.weekly_rent)} a week. If you end a week in debt, you close.",
    )
    + topic(
      "Screens",
      "Showings start from noon to 11pm, with {cleaning_minutes} minutes to clean up after each. "
        + "Two films can share a screen.",
    )
    + topic(
      "The town",
      "People come in couples, families and groups. One has to be keen, and all have to be "
        + "willing, old enough and free. Retirees have all day but leave around 9 or 10, "
        + "children need a parent and an early night, workers get out around 6, and the young stay "
        + "up late. Everyone is busy on one day of the week.",
    )
    + topic(
      "Gossip",
      "Ads fill the first week, and then fade. After that it's what viewers tell their friends. A "
        + "quiet film that nearly everyone enjoys may take a month to catch on.",
    )
    + topic(
      "Previews",
      "Once a week you can show an unbooked film for free, if it's still on offer next week and "
        + "hasn't had a preview. You pay the distributor {dollars(accounts.preview_base_fee)} plus "
        + "{dollars(accounts.preview_fee_per_guest)} a guest, and wages and snacks are as usual. "
        + "It commits you to nothing, and isn't a week of the run. Showings that it overlaps are "
        + "set aside that week, and don't count toward a contract.",
    )
    + topic(
      "Guests",
      "You invite one crowd that's old enough for the film. A group's youngest member decides its "
        + "crowd: families (under 13), teens (13 to 17), young (18 to 29), workers (30 to 59) or "
        + "retirees. Nobody has to be keen, but all have to be willing and free, and it's their "
        + "one outing of the week. They fill in comment cards, and talk like any other viewers.",
    )
}

fn topic(name: Str, text: Str) -> List<Text> { paragraph(text, lead: name.pad_end(11)) }

pub fn help() -> List<Text> {
  """
    COMMANDS
      offers                  films that you can book this week
      book 3                  sign the contract for film #3
      films                   your films, and where each contract stands
      drop 3                  send a film back, before it opens or after its minimum
      replace 3 6             give #3's showings to #6, and send #3 back
      run 3 large             give a film a whole screen, at the usual times
      show 3 large 6:30 9:30  add showings every day
      show 3 small 2 sat sun  or on some days: fri, mon-thu, weekend, weekdays
      cancel small 9:30 mon   remove showings, by any of: film, screen, times, days
      cancel 2 sat            a number at the front is a film: all of #2 on Saturday
      cancel 2pm sat          for the time, write 2pm
      swap                    trade the two screens' showings
      preview 5 small 7pm sun young
                              invite a crowd to a film that you haven't booked:
                              families, teens, young, workers or retirees
      preview off             call off this week's preview
      times                   this week's showtimes, which carry over to the next
      next                    open the doors and play the week
      report, ledger          last week's figures and gossip, or all films so far
      rules, help, quit
    """.lines()
    .map(line => "{line}")
}
