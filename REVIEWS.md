# Reviews

## 2027-01-07, at 64d8cce

Two bugs, both in the calls that the lobby reports. I found none in the money, the schedule, the
contracts, previews or changeovers. Each input below starts a new game with `--seed 7`.

### Bugs, worst first

1. **Callers ask for a matinee on a day when the film had one.**
   - Input: `book 1`, `show 1 large 1pm 7:30 9:30`, `next`.
   - Right answer: a request for something that the film didn't have, such as a Sunday show at 2.
     SPEC.md has the gossip guide the player, and README.md said that "the film didn't have that
     showing".
   - What it did: the grid shows 7 tickets sold on Sunday at 1pm, and below it Theo Sandoval says
     "We could come if you had a Sunday matinee." No page says which time would do. A player who
     obliges with `show 1 small noon sun` sells no tickets for it in week 2.
   - It's common. With #1 at 7:30 and 9:30 and a daily matinee, 36 of towns 1 to 40 ask for a
     matinee in week 1 if it's at noon, and 19 if it's at 1pm.
2. **Nobody calls, though more than 25 groups are shut out.** This one is minor.
   - Input: `book 1`, `show 1 large 7`, `show 1 small 7`, `show 1 large 2 weekend`, `next`.
   - Right answer: a call. NOTES.md says that people call when 25 groups that want a film can't make
     any of its weekday showings "but could come at another time". Here 29 such groups could come at
     8pm, which I counted from the game's state in a throwaway test.
   - What it did: the lobby reports no call. Films in towns 2 and 3 had up to 43 such groups, and no
     call. If that's what the owner wants, it's NOTES.md that's wrong.

### For the owner to decide

NOTES.md gives each of these as a rule, but each can hurt a player.
- **`replace` is often refused after `run`.** `book 1`, `book 5`, `run 1 large`, `replace 1 5` fails
  because #5 is 15 minutes longer, so the times have to be typed again. That's so for 324 of the 800
  pairs of opening films in towns 1 to 40. It's the open question in NOTES.md.
- **`cancel 2 sat` means film 2, and not 2pm.** After `book 2` and `run 2 large`, it removes all of
  #2's Saturday showings, with no undo, though the 2 in `show 3 small 2 sat` is a time. `help`
  doesn't warn of it.
- **Callers ask for a showing that's only set aside.** After `book 1`, `show 1 large 7:30 9:30`,
  `show 1 large 2 sun`, `preview 5 large 2 sun young`, `next`, they ask for a Sunday matinee, which
  is already back on the schedule.

### What I tried

- 500 games through the built program, checked against a separate model of the rules: about 210,000
  commands, 5,100 weeks, 4,200 accepted changeovers and 900 previews. 300 were random throughout.
  200 were managed sensibly until their last few weeks, and 113 of those finished the season. The
  model checked what was accepted and refused, the offers, the showtimes after each command, seat
  limits, each week's money, the ledger and the ending. It drew times on each side of 5pm, 6pm and
  9:30pm. Nothing differed, and no week took more than a few milliseconds.
- Huge and negative seeds, numbers past 64 bits, bad UTF-8, CR LF, a missing last newline, a line of
  50 MB, and the game piped into itself. Nothing crashed.
- Who attends and how talk spreads can't be seen from outside, so I only read that code and its
  claims.

## 2027-01-07, a second look, at 923571c

I found no new bug. The two above are still open, since no code has changed. I looked at what that
review only read or left out: who attends, how talk spreads, the rest of the gossip, and what the
figures tell a player.

### For the owner to decide

None of these breaks a stated rule, but each can mislead a player. Each input starts a new game with
`--seed 7`, unless it names another town.
- **The lobby quotes people who couldn't be let in.** After the welcome's own `book 2`,
  `run 2 large`, `next`, Theo Mercer, 8, says "Yusuf Thorne saw it, and told me to save my money."
  The film is 13+, so no sale was lost. Of 1,335 such warnings, 103 came from someone under age, and
  1,234 from someone who hadn't been to the cinema that week.
- **"Came on a friend's word" only means that they'd heard good things.** In the opening week of #1
  in towns 1 to 100, 94% of the viewers whom the usher would count were in groups that wanted the
  film with no talk at all. Someone who's back for a second viewing counts too, though talk plays no
  part in that. In town 22, after `book 4`, `run 4 large`, `next`, `next`, Ben Duffy says "Kit
  Nakamura wouldn't stop talking about it, so here we are", but he saw it in week 1.
- **The order of two `show` commands decides which screen looks empty.** After `book 2`,
  `show 2 small 7`, `show 2 large 7`, `next`, the large screen sells nothing from Monday to Thursday.
  Type the two the other way round, and `times` is the same, but it's the small one that sells
  nothing on those days. With #1, the order also changes the week's tickets, from 594 to 642.
- **The matinees that `run` adds usually lose money.** With an opening film alone on the large
  screen for five weeks, in towns 1 to 1,000, a third of them sold nothing for #1, and over half for
  #4 and #5. `cancel 2pm` gained $97 on average over three weeks, of the $120 that it saves in wages.
- **Every time in a command goes with every day.** After `book 2`, `show 2 large 7 fri 2 sat` adds
  four showings, and not two. After `run 2 large`, `cancel 2 large 6:30 fri 2 sat` also removes
  Saturday's 6:30. The page shows what happened, but `help` doesn't warn of it.

### What I tried

- 200 games, half of them with previews, through a scratch copy that also printed the town, each
  audience and the talk. Its pages matched the committed program's in every game. A separate model
  checked 2,343 weeks, with a million seats and 3.8 million things heard. It checked hours, ages,
  seat limits, one outing a week, second viewings and each ticket buyer's interest. It also checked
  that talk goes only to friends, that only strong verdicts are passed on, and that nothing is heard
  after a viewer's three weeks, or after six as hearsay. Nothing differed.
- None of those games used `replace`, and each printed just what it does at 5bcfa01, before that
  command. No line was wider than 80 columns.
- The cards of 300 previews matched their guests' verdicts, and the "change" column was right for
  600 runs of up to six weeks.
- Of 146 quiet films with an appeal of 80 or more, 142 sold more in their last week of those than in
  their first. The stars and the usher's poll both follow the appeal, and the poll does so better.
  Giving callers the weekend showing that they ask for pays about $25 in the next week, on average.
- A real terminal, with capitals, tabs, an arrow key and Ctrl-D, and an input that's closed or is a
  folder. Nothing crashed.
