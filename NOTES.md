# Notes

## Rules that must always hold
1. A group attends only a showing that all its members can make and will accept, even as guests.
2. Word of mouth starts only with people who saw the film, as a guest or with a ticket.
3. Showings never overlap on a screen, and nothing that's screened overlaps a preview.
4. Each week's takings split exactly as contracted, and my share never falls as a film ages.
5. A film plays out its minimum run while the game lasts, with its evenings in each week, and I can
   never sign more than my screens can honor.
6. No showing admits more people than it has seats, and nobody is in two places at once.
7. A preview never commits me to a film, ages it or changes its contract, and no film is previewed
   twice.
8. A changeover never moves a start time, or touches a third film's showings.
9. A refused `replace` changes nothing.
10. The order in which I added or moved my showings never changes a week's figures or gossip.
11. A caller always names a time, and never a day and time that the film has on its regular schedule.
12. Anyone who says that a friend brought them in or warned them off is old enough for the film, and
    hadn't seen it before that week, even at a preview.

## Other rules
The game's `rules` page gives the prices, costs and hours.
- A season lasts 20 weeks, or until the cash runs out.
- The order in which films were booked may change a week's luck.
- A minimum run may outlast the season, and the unplayed weeks cost nothing.
- People may share a name, even in a couple.
- A week runs from Friday to Thursday. `weekend` means Saturday and Sunday, and a bare `7` is 7pm.
- An offer is open for three weeks, or until the season ends. A film's age counts from its first
  week here.
- A booking can be called off at no cost until the film opens.
- A film that's past its minimum and has no showings goes back when the week is played.
- `run` replaces everything on its screen, with 6:30pm and a later show daily, and 2pm at weekends.
- `cancel` takes a film, then a screen, then times and days. So `cancel 2` means film 2, while
  `cancel 2pm` and `cancel large 2` mean the time.
- In `show` and `cancel`, every time goes with every day. Either may come first, but a day between
  two times, or a time between two days, is refused.
- If one showing of a `show` command would overlap, none of them is added.
- A person goes out at most once a week, and only sees a film again if they loved it.
- A group is seated whole or not at all. If its first choice is full, it tries its others that day.
  With nothing to choose between showings, even of different films, it tries the earlier first, and
  at the same time the large screen first.
- A viewer talks for three weeks. A strong verdict may be passed on once more, at half strength.
  It stays at half strength even if the viewer later says it in person.
- A film's appeal is never printed. The critics' stars and the usher's poll are rough guides to it.
- The usher counts a viewer as having "heard good things" if all that they heard adds up in the
  film's favor, whether or not that's why they came.
- A compromise in the lobby is how the two felt on the day that they came. A caller speaks of the
  coming week, with its ads.
- People call when 25 groups that want a film can't make any of its weekday showings, or any of its
  weekend ones, but could come at one of the times that README.md lists. They ask for the day that
  suits most of them. If two requests are as common, the earlier time is reported, and then the
  one for a weekday.

### Previews
- A film can be previewed if it's unbooked, on offer this week and next, and hasn't had a preview
  played. Families can't be invited to a 13+ or 18+ film, nor teens to an 18+ one.
- There's one preview a week. A second replaces it, and `preview off` or booking the film calls it
  off. A refused `preview` or `book` leaves it arranged. Its time and day can come in either order.
- Showings that overlap it are set aside for that week. They're still on the regular schedule, so
  `cancel` finds them, `show` can clash with them, and callers count them as showings.
- `next` is refused if that leaves a film short of its evenings, or with nothing to screen.
- A group's youngest member decides its crowd, so parents without their children are workers.
- Guests are seated before anyone else makes plans for that day, whatever the preview's time. The
  film's opening ads count toward their being willing.
- A group that doesn't fit is passed over for smaller ones, and may still go out that week.
- Guests are viewers, and their talk spreads whether or not the film is booked. The lobby only talks
  of a film once it has opened.
- The fee counts against the profit, but isn't in "to distributors" or in a film's "paid", which are
  shares of the takings. The preview's wages and snacks are in the week's totals.

### Changeovers
- `replace` gives the new film all of the old one's regular showings, even any that are set aside,
  and sends the old one back as `drop` does. It's free, and the new film keeps its own showings.
- It's refused if either film isn't booked, if they're the same film, or if the old one has no
  showings or has opened and is still in its minimum run.
- The showings take the new film's running time. If any would then overlap another, cleaning
  included, the whole changeover is refused.
- The preview never blocks a changeover. What it sets aside goes by the new running time, so a longer
  film may lose a showing that the old one kept, and a shorter one may get one back.
