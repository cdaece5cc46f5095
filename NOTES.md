# Notes

## Rules that must always hold
1. A group attends only a showing that all its members can make and will accept, even as guests.
2. Word of mouth starts only with people who saw the film, as a guest or with a ticket.
3. Showings never overlap on a screen, and nothing that's screened overlaps a preview.
4. Each week's takings split exactly as contracted, and my share never falls as a film ages.
5. A film plays out its minimum run while the game lasts, with its evenings in each week, and I can
   never sign more than my screens can honor.
6. No showing admits more people than it has seats, and nobody is in two places at once.
7. A preview never commits me to a film, ages it or changes its contract, and no film is previewed
   twice.
8. A changeover never moves a start time, or touches a third film's showings.
9. A refused command changes nothing, even if only one of its showings would overlap.
10. The order in which I added or moved my showings never changes a week's figures or gossip.
11. A caller always names a time, and never a day and time that the film has on its regular
    schedule.
12. Anyone who says that a friend brought them in or warned them off is old enough for the film, and
    hadn't seen it before that week, even at a preview.

## Other rules

### Films
- The order in which films were booked may change a week's luck.
- An offer ends with the season at the latest. A minimum run may outlast the season, and the
  unplayed weeks cost nothing.
- A film's age counts from its first week here.
- A film's appeal is never printed. The critics' stars and the usher's poll are rough guides to it.

### Commands
- `cancel` takes a film, then a screen, then times and days. So `cancel 2` means film 2, while
  `cancel 2pm` and `cancel large 2` mean the time.
- Times and days can come in either order. In `show` and `cancel`, every time goes with every day,
  and a day between two times, or a time between two days, is refused.

### The town
- People may share a name, even in a couple.
- If a group's first choice is full, it tries its others that day. Ties between showings of
  different films are broken like any others.
- A viewer talks for three weeks. A strong verdict may be passed on once more, at half strength.
  It stays at half strength even if the viewer later says it in person.

### The lobby
- It only talks of a film once the film has opened.
- The usher counts a viewer as having "heard good things" if all that they heard adds up in the
  film's favor, whether or not that's why they came.
- A caller speaks of the coming week, with its ads.
- A group counts toward a weekday call if it can't make any of the film's weekday showings, and
  likewise for the weekend. Callers ask for the day that suits most of them. If two requests are as
  common, the earlier time is reported, and then the one for a weekday.

### Previews
- Showings that are set aside are still on the regular schedule, so `cancel` finds them, `show` can
  clash with them, and `replace` hands them over. The preview itself never blocks a changeover.
- Guests are seated before anyone else makes plans for that day, whatever the preview's time. The
  film's opening ads count toward their being willing.
- A group that doesn't fit is passed over for smaller ones, and may still go out that week.
- The fee isn't in "to distributors" or in a film's "paid", which are shares of the takings. The
  preview's wages and snacks are in the week's totals.
