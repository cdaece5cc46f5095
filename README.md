# The Two Screen Cinema

A terminal game. You run a movie house with 120 seats downstairs and 40 upstairs, for 20 weeks. You
book invented films, set their showtimes, and decide from the figures and the lobby gossip what to
hold over. Distributors take most of the early money, and a quiet film may need a month for the
town's 2,800 or so people to tell each other about it.

## Playing

    stet build
    tmp/main              # a new town
    tmp/main --seed 7     # the same town and films every time

Type a command on each line. `help` lists them, and `rules` explains the business. In town 7, this
opens a big cartoon downstairs and a quiet romance upstairs:

    book 1
    book 5
    run 1 large
    show 5 small 7pm
    show 5 small 2pm weekend
    next

The schedule carries over, so `next` alone holds both films for another week. A game isn't saved.

### Changing films

To keep your showtimes when you change films, book the new one and let it take them over:

    replace 3 6

That gives #6 all of #3's regular showings, on the same screens and days and at the same start
times, and sends #3 back. #6 keeps any showings that it had, and it costs nothing. It's refused, and
nothing changes, if #3 is partway through its minimum run, or if #6 is so long that two showings
would overlap.

### Sneak previews

To try a film before you sign for it, hold one free showing for an invited crowd:

    preview 5 small 7pm sun young
    next

The crowds are `families`, `teens`, `young`, `workers` and `retirees`, by a group's youngest member.
Groups come if they're all willing and free, and haven't been out that week. You get their comment
cards, and they tell their friends whether or not you book the film. It costs $150 plus $3 a guest,
with the usual wages and snacks.

There's one preview a week, and one for each film, which has to be unbooked and still on offer next
week. Another `preview` replaces it, and `preview off` or booking the film calls it off. Showings
that it overlaps are set aside for that week, and don't count toward a contract's evenings.

## What's proved

These hold in every town and after any commands, unless the game crashes. They're about the game's
state, so reading commands and printing pages are only tested.

- **Who attends.** A group is seated whole, and only at a showing that every member is free for from
  start to end, is old enough for and accepts. A newcomer accepts a film when their taste, its ads
  and what they've heard add up to 30, and someone who has seen it only if they loved it. To buy
  tickets, one newcomer has to reach 50. A group's search of the listings misses no showing that
  meets all this. Ranking what it finds, that anyone does go out, and the numbers behind ratings and
  friends' verdicts are only tested.
- **Seats.** No showing admits more people than it has seats. Nobody has two seats in a week, even
  counting a preview, so nobody is in two places at once.
- **Word of mouth.** A film's viewers are exactly the people who have had a ticket for it or were
  guests at its preview, and everything that anyone hears about it is the verdict of one of them.
  Booking a film, or dropping it unopened, loses none of the talk. How a verdict is reached, and how
  far and for how long it travels, are only tested.
- **Showings.** Those that are screened never overlap on a screen, even across midnight or with a
  preview, and have 20 minutes between them. Each regular one is of a booked film and has that
  film's running time. A week screens its preview and each of the schedule's showings that doesn't
  overlap it, once, and nothing else. That `show`, `run`, `swap` and `cancel` make the schedule that
  you asked for, and leave the preview alone, is only tested.
- **A film's age.** Playing a week ages each booked film that has showings by exactly one week, and
  nothing else changes its age. Its contract stays as it was offered, and once it has opened it
  can't be booked again. A week that's refused changes nothing, and a past week's accounts never
  change.
- **The split.** Each ticket is settled once, with its own film, at $6 before 5pm and $9 from then.
  The distributor gets exactly its percentage for that week of the run, and the house gets the rest.
  The house's percentage rises each week until the contract's last step. Snacks, wages, rent and
  adding up the cash are only tested.
- **Minimum runs.** A film that has opened stays booked until its minimum run is over, and any other
  can be dropped, which removes just its own showings. A week is played exactly when every film in
  its minimum has its showings that start from 6pm to 9:30pm, not counting any that are set aside,
  and no film has all its showings set aside. Contracts never claim more than 28 of those evenings a
  week, and booking a film on offer is refused only for that. No offer can be taken up after its
  three weeks. That it's on offer until then, and that 28 always fit, are only tested.
- **Changeovers.** One is accepted exactly when the films are two different booked ones, the old one
  has showings and is unopened or past its minimum, and no regular showings would overlap. The new
  film gets all of the old one's showings and keeps its own. No start time moves, and a third film's
  showings are untouched. The old film leaves, and nothing else changes, including the other films'
  contracts, ages and talk, the preview and the accounts. A refusal changes nothing at all. The
  reason that it gives, and that an unopened film is on offer again, are only tested.
- **Previews.** One is accepted exactly when the film is unbooked, on offer this week and next, not
  yet previewed, and rated for the crowd. Arranging it or calling it off changes nothing else, and a
  refusal changes nothing at all. Playing it doesn't book the film, age it, or change its terms or
  deadline. It never carries over, and no film has two. The fee is $150 plus $3 a guest, and guests
  are in no film's tickets or takings. Taking the fee from the profit is only tested.
- **Guests.** They're groups of the invited crowd. Such a group that's free, old enough and willing
  is left out only if one of them has been out that week, or if it doesn't fit. Each guest has one
  card, which is their verdict. Their random order, and counting the cards, are only tested.
- **Gossip.** A review is that viewer's verdict. A friend who's quoted saw the film, and that's
  their verdict as it was heard. The two people in a compromise came to the film together, and as
  they chose it, the speaker was keener on the other film and the companion wouldn't accept it. A
  caller belongs to a group that wants the film, and could sit through the showing that they ask
  for, and the film didn't have that showing. Handing the lobby the right week, and putting its
  remarks into words, are only tested.

## What's only tested

Besides those above: the usher's counts, that anything is said in the lobby at all, and that a
request is the commonest one among groups that no showing serves. Simulated managers check that good
quiet films grow and open better after a preview, that bad loud ones collapse, and that holding over
well beats chasing openings. test/season.py plays whole seasons, and works out each week's money
again from the printed headcounts and terms.
