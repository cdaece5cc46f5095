# The Two Screen Cinema

A terminal game. You run a movie house with 120 seats downstairs and 40 upstairs, for 20 weeks. You
book invented films, set their showtimes, and decide from the figures and the lobby gossip what to
hold over. Distributors take most of the early money, and a quiet film may need a month for the
town's 2,800 or so people to tell each other about it.

## Playing

    stet build
    tmp/main              # a new town
    tmp/main --seed 7     # the same town and films every time

Type a command on each line. `help` lists them, and `rules` explains the business. In town 7, this
opens a big cartoon downstairs and a quiet romance upstairs:

    book 1
    book 5
    run 1 large
    show 5 small 7pm
    show 5 small 2pm weekend
    next

The schedule carries over, so `next` alone holds both films for another week. A game isn't saved.

### Calls

If 25 groups want a film but need another time, the lobby reports a call. Callers can ask for a show
at 2, 7 or 8 on any day, or at 5 on a weekday. They ask for no other times, and you only hear each
film's commonest request. They go by the regular schedule, including anything that a preview set
aside.

### Changing films

To keep your showtimes when you change films, book the new one and let it take them over:

    replace 3 6

That gives #6 all of #3's regular showings, on the same screens and days and at the same start
times, and sends #3 back. #6 keeps any showings that it had, and it costs nothing. It's refused, and
nothing changes, if #3 is partway through its minimum run, or if #6 is so long that two showings
would overlap.

### Sneak previews

To try a film before you sign for it, hold one free showing for an invited crowd:

    preview 5 small 7pm sun young
    next

The crowds are `families`, `teens`, `young`, `workers` and `retirees`, by a group's youngest member.
Groups come if they're all willing and free, and haven't been out that week. You get their comment
cards, and they tell their friends whether or not you book the film. It costs $150 plus $3 a guest,
with the usual wages and snacks.

There's one preview a week, and one for each film, which has to be unbooked and still on offer next
week. Another `preview` replaces it, and `preview off` or booking the film calls it off. Showings
that it overlaps are set aside for that week, and don't count toward a contract's evenings.

## What's proved

These hold in every town and after any commands, unless the game crashes. They're about the game's
state, so reading commands, printing pages and ending the season are only tested. So is that `book`,
`show`, `run`, `swap` and `cancel` do just what you asked, though they can't break a rule below.

Two showings on a screen *overlap* if there are less than 20 minutes between them for cleaning.

- **Who attends.** A group is seated whole, and only at a showing that every member is free for from
  start to end, is old enough for and accepts. Someone who has seen the film accepts it only if they
  loved it. Anyone else accepts it when their interest reaches 30 points, which come from their
  taste, its ads and up to 40 for what they've heard. A group buys tickets only if a member who
  hasn't seen it reaches 50. When a group looks through the listings, it finds every showing that
  meets all this. With nothing to choose between two, it ranks the earlier first, and at the same
  time the large screen first. How keen it is on each film, that it takes its best choice that has
  room, that anyone goes out at all, the age for each rating and the points for a friend's verdict
  are only tested.
- **Seats.** No showing admits more people than it has seats. Nobody has two seats in a week, even
  counting a preview, so nobody is in two places at once.
- **Word of mouth.** A film's viewers are exactly the people who have had a ticket for it or were
  guests at its preview, and everything that anyone hears about it is the verdict of one of them.
  Booking a film, or dropping it unopened, loses none of the talk. How a verdict is reached, and how
  far and for how long it travels, are only tested.
- **Showings.** Those that are screened never overlap, even across midnight or with a preview. Each
  regular one is of a booked film and has that film's running time. A week screens just the
  schedule's showings and any preview, once each, less the showings that the preview overlaps.
  A day's showings come out in the same order however you added or moved them. That the figures and
  gossip are then the same is only tested.
- **A film's age.** Playing a week ages each booked film that has showings by exactly one week, and
  nothing else changes its age. Its contract stays as it was offered, and once it has opened it
  can't be booked again. A week that's refused changes nothing, and a past week's accounts never
  change.
- **The split.** Each ticket is counted once, in its own film's takings, at $6 before 5pm and $9
  from then. The distributor gets exactly its percentage for that week of the run, and the house
  gets the rest. The house's percentage rises each week until the contract's last step. Snacks,
  wages, rent and adding up the cash are only tested.
- **Minimum runs.** A film that has opened stays booked until its minimum run is over. Any other can
  be dropped, which removes just its own showings. A week is refused exactly when a film in its
  minimum is short of evenings, or a preview sets aside all of a film's showings. An evening is a
  showing that starts from 6pm to 9:30pm and isn't set aside.
- **Booking.** Your contracts never demand more than 28 evenings a week, and a film on offer is
  refused only if it would take them past that. No offer can be taken up after its three weeks. That
  it stays on offer until then, and that 28 evenings always fit on the screens, are only tested.
- **Changeovers.** One is accepted exactly when the films are two different booked ones, the old one
  has showings and is unopened or past its minimum, and no regular showings would overlap. The new
  film gets all of the old one's showings and keeps its own. No start time moves, and a third film's
  showings are untouched. The old film leaves, and the other films' contracts, ages and talk stay as
  they were. So do the accounts and the preview, though what it sets aside goes by the new film's
  length. A refusal changes nothing at all. The reason that it gives, and that an unopened film is
  on offer again, are only tested.
- **Previews.** One is accepted exactly when the film is unbooked, on offer this week and next, not
  yet previewed, and rated for the crowd. Arranging it or calling it off changes nothing but which
  showings are set aside, and a refusal changes nothing at all. Playing it doesn't book the film,
  age it, or change its terms or deadline. It never carries over, and no film has two. The fee is
  $150 plus $3 a guest, and guests are in no film's tickets or takings. Taking the fee from the
  profit is only tested.
- **Guests.** They're groups of the invited crowd. Such a group that's free, old enough and willing
  is left out only if one of them has been out that week, or if it doesn't fit. Each guest has one
  card, which is their verdict. Their random order, and counting the cards, are only tested.
- **Gossip.** A review is that viewer's verdict. A friend who's quoted saw the film, and really gave
  that verdict. Someone whom a friend brought in had a ticket that week, so is old enough, and hadn't
  seen the film before, even at a preview. Someone who was warned off is old enough, and has never
  seen it. Someone who "wanted to see" another film was keener on it that day, and came with the
  companion that they name, who wouldn't accept it. That the lobby is given the week just played,
  the weeks before it and the regular schedule is only tested.
- **Callers.** A caller's group wants the film, and could sit through it on the day and at the time
  that they ask for. The film has no regular showing at that time on that day, even one that's set
  aside. Which times they can ask for is only tested.

## What's only tested

Besides those above: the usher's counts, that anything is said in the lobby at all, and that a
request is the commonest one among groups that no showing serves. Simulated managers check that good
quiet films grow and open better after a preview, that bad loud ones collapse, and that holding over
well beats chasing openings. test/season.py plays whole seasons, and works out each week's money
again from the printed headcounts and terms.
