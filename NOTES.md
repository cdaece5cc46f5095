# Notes

## Open questions
- SPEC.md gives no ending. Here a season lasts 20 weeks, or until the cash runs out, and isn't
  saved.
- SPEC.md doesn't say what keeps a minimum run from being served with token showings. Here a
  contract also names a number of evening showings for each week of the minimum.
- Should a minimum run be allowed to outlast the season? Here it can, and the unplayed weeks cost
  nothing. The alternative is to refuse such a booking, which would leave no new films for week 20.
- Someone who hears a verdict secondhand, and later from the viewer, still counts it at half
  strength. Should the viewer's own word replace it?
- Names are drawn freely, so a couple can share one, as in Ben saying "but Ben won't go". Should
  they differ? That would change every seed's town.

## Rules that must always hold
1. A group attends only a showing that all its members can make and will accept.
2. Word of mouth starts only with people who saw the film.
3. Showings never overlap on a screen.
4. Each week's takings split exactly as contracted, and my share never falls as a film ages.
5. A film plays out its minimum run while the game lasts, and I can never sign more than my screens
   can honor.
6. No showing sells more tickets than it has seats, and nobody is in two places at once.

## Other rules
The game's `rules` page gives the prices, costs and hours.
- A week runs from Friday to Thursday. `weekend` means Saturday and Sunday, and a bare `7` is 7pm.
- An offer is open for three weeks, or until the season ends. A film's age counts from its first
  week here.
- A booking can be called off at no cost until the film opens.
- A film that's past its minimum and has no showings goes back when the week is played.
- `run` replaces everything on its screen, with 6:30pm and a later show daily, and 2pm at weekends.
- `cancel` takes a film, then a screen, then times and days. So `cancel 2` means film 2, while
  `cancel 2pm` and `cancel large 2` mean the time.
- If one showing of a `show` command would overlap, none of them is added.
- A person goes out at most once a week, and only sees a film again if they loved it.
- A group is seated whole or not at all. If its first choice is full, it tries its others that day.
- A viewer talks for three weeks. A strong verdict may be passed on once more, at half strength.
- A film's appeal is never printed. The critics' stars and the usher's poll are rough guides to it.
- A compromise in the lobby is how the two felt on the day that they came. A caller speaks of the
  coming week, with its ads.
- People call when 25 groups that want a film can't make any of its weekday showings, or any of its
  weekend ones, but could come at another time. They ask for the day that suits most of them.
