# The Two Screen Cinema

This is a terminal game in which you run a small movie house, with 120 seats downstairs and 40
upstairs. You book invented films, set their showtimes, and decide from the figures and the lobby
gossip which ones to hold over. Distributors take most of a film's early money, and a quiet film may
need a month for the town's 2,800 or so people to tell each other about it.

You begin with $5,000, and try to end a season of 20 weeks with as much as you can. If you end a
week in debt, the house closes. A game isn't saved.

## Playing

Build the game, and start it in a new town or in a numbered one:

```sh
stet build
tmp/main              # a new town
tmp/main --seed 7     # town 7, which has the same people and films every time
```

Type one command on each line. `help` lists the commands, and `rules` gives the prices, the costs
and the hours that people keep.

### A week

1. **Book your films.** `offers` lists them with their contracts, and `book` signs one. A contract
   demands some evening showings in each week of a minimum run.
2. **Set the showtimes.** `run` gives a film a whole screen, in place of whatever was there, with
   6:30pm and a later show daily, and 2pm at weekends. `show` adds the times that you choose, and
   `cancel` removes them. A bare `7` means 7pm, and `weekend` means Saturday and Sunday.
3. **Open the doors.** `next` plays the week, from Friday to Thursday, and prints the report.

In a new game in town 7, this opens a big cartoon downstairs and a quiet romance upstairs:

```input
book 1
book 5
run 1 large
show 5 small 7pm
show 5 small 2pm weekend
next
```

The report includes each film's figures, where the cut is the distributor's share:

```output
  film                      week  tickets  change  takings  cut   you keep
  #1 Little Teapot             1      767     new   $6,729  85%  $1,009.35
  #5 Two Tickets to Lisbon     1       45     new     $405  60%    $162.00
```

The romance sold few tickets, but the talk in the lobby suggests that it will grow:

```output
  #5 Two Tickets to Lisbon
    - The usher asked 12: 12 enjoyed it, and 3 had heard good things.
    - Ida Underhill, 83: "Please say it's on next week."
```

The schedule carries over, so `next` alone holds both films for another week. `drop` sends a film
back at no cost, either before it opens or after its minimum run. A film that's past its minimum
also goes back if you play a week in which it has no showings.

### Calls

If 25 groups want a film but need another time, the lobby reports a call. Callers can ask for a show
at 2, 7 or 8 on any day, or at 5 on a weekday. They ask for no other times, and you only hear each
film's commonest request. They go by the regular schedule, including anything that a preview set
aside.

### Changing films

To keep your showtimes when you change films, book the new one and let it take them over. In a new
game in town 7, this plays #3 for its two weeks, and then gives its showings to #6:

```input
book 3
run 3 large
next
next
book 6
replace 3 6
```

```output
#3 Rogue Protocol goes back to Harbor Pictures.
```

The new film gets all of the old one's regular showings, on the same screens and days and at the
same start times, and it keeps any that it had. This costs nothing. It's refused if the old film has
no showings or is partway through its minimum run, or if the new one is so long that two showings
would overlap.

### Sneak previews

To try a film before you sign for it, hold one free showing for an invited crowd. In a new game in
town 7, this shows the romance to the young crowd:

```input
preview 5 small 7pm sun young
next
```

```output
  P Sneak preview of #5 Two Tickets to Lisbon
      Previewed for 40 guests from the young crowd.
      Cards: 40 loved, 0 liked, 0 shrugged, 0 disliked.
```

The crowds are `families`, `teens`, `young`, `workers` and `retirees`, and a group's youngest member
decides which one it's in. You can't invite families to a 13+ or 18+ film, or teens to an 18+ one.
Groups come if they're all willing and free, and haven't been out that week. You get their comment
cards, and they tell their friends whether or not you book the film. A preview costs $150 plus $3 a
guest, with the usual wages and snacks.

You can hold one preview a week, and one for each film, which has to be unbooked and still on offer
next week. Another `preview` replaces it, and `preview off` or booking the film calls it off.
Showings that it overlaps are set aside for that week, and don't count toward a contract's evenings.

## What's proved

Everything in this section holds in every town and after any commands, unless the game crashes. It's
about the game's state, and not the words on the page. The next section has what's only tested.

Two showings on a screen *overlap* if there are less than 20 minutes between them for cleaning. An
*evening* is a showing that starts from 6pm to 9:30pm and isn't set aside.

### Who attends
- A group is seated whole, and only at a showing that every member is old enough for, accepts, and
  is free for from start to end.
- Someone who has seen a film accepts it only if they loved it. Anyone else accepts it when their
  interest reaches 30 points, from their taste, its ads and up to 40 for what they've heard.
- A group buys tickets only if a member who hasn't seen the film reaches 50 points.
- When a group looks through the listings, it finds every showing that meets all this. With nothing
  to choose between two, it ranks the earlier first, and at the same time the large screen first.
- No showing admits more people than it has seats.
- Nobody has two seats in a week, even counting a preview, so nobody is in two places at once.

### Word of mouth
- A film's viewers are exactly the people who have had a ticket for it or were guests at its
  preview.
- Everything that anyone hears about a film is the verdict of one of its viewers.
- Booking a film, or dropping it unopened, loses none of the talk.

### Showings
- The showings that are screened never overlap, even across midnight or with a preview.
- Each regular showing is of a booked film, and has that film's running time.
- A week screens just the schedule's showings and any preview, once each, less the showings that the
  preview overlaps.
- A day's showings come out in the same order however you added or moved them.

### Contracts
- No offer can be taken up after its three weeks, or once the film has opened.
- Your contracts never demand more than 28 evenings a week, and a film on offer is refused only if
  it would take them past that.
- A contract stays as it was offered.
- Playing a week ages each booked film that has showings by exactly one week, and nothing else
  changes its age.
- A film that has opened stays booked until its minimum run is over. Any other can be dropped, which
  removes just its own showings.
- A week is refused exactly when a film in its minimum run is short of evenings, or a preview sets
  aside all of a film's showings. A week that's refused changes nothing.

### Money
- Each ticket is counted once, in its own film's takings, at $6 before 5pm and $9 from then.
- The distributor gets exactly its percentage for that week of the run, and the house gets the rest.
- The house's percentage rises each week until the contract's last step.
- A preview's fee is $150 plus $3 a guest, and guests are in no film's tickets or takings.
- A past week's accounts never change.

### Changeovers
- A changeover is accepted exactly when the films are two different booked ones, the old one has
  showings and is unopened or past its minimum, and no regular showings would overlap. A refusal
  changes nothing.
- The old film leaves, and the new one gets all of its showings and keeps its own.
- No start time moves, and a third film's showings are untouched.
- The accounts, the preview and the other films' contracts, ages and talk stay as they were. What
  the preview sets aside goes by the new film's length.

### Previews
- A preview is accepted exactly when the film is unbooked, on offer this week and next, not yet
  previewed, and rated for the crowd. A refusal changes nothing.
- Arranging one or calling it off changes nothing else but which showings are set aside.
- Playing it doesn't book the film, age it, or change its terms or deadline.
- It never carries over to another week, and no film has two.
- Guests are groups of the invited crowd. Such a group that's free, old enough and willing is left
  out only if one of them has been out that week, or if it doesn't fit.
- Each guest has one card, which is their verdict.

### The lobby
- A review is that viewer's verdict. Whoever is named as praising or panning a film saw it, and
  really gave that verdict.
- Someone whom a friend brought in had a ticket that week, so is old enough, and hadn't seen the
  film before, even at a preview.
- Someone who was warned off a film is old enough for it, and has never seen it.
- Someone who "wanted to see" another film was keener on it that day, and came with the companion
  that they name, who wouldn't accept it.
- A caller's group wants the film, and could sit through it on the day and at the time that they ask
  for. The film has no regular showing then, even one that's set aside.

## What's only tested

Tests cover the rest of the game, and nothing in this section is proved.

- **Commands and pages.** Tests check how commands are read, what the pages and refusals say, and
  when the season ends. They check that `book`, `show`, `run`, `swap` and `cancel` do just what you
  asked, and that any command that's refused leaves your films and showings alone.
- **Who attends.** Tests check that anyone goes out at all, how keen a group is on each film, and
  that it takes its best choice that has room. They check the age for each rating, and the points
  for a friend's verdict.
- **Word of mouth.** Tests check how a verdict is reached, and how far and for how long it travels.
- **Showings.** Tests check that the figures and the gossip are the same however you added or moved
  the showings.
- **Contracts.** Tests check that a film stays on offer for its three weeks, and that 28 evenings
  always fit on the screens.
- **Money.** Tests check the snacks, the wages and the rent, that a preview's fee comes out of the
  profit, and that the cash adds up.
- **Changeovers.** Tests check that an unopened film is on offer again.
- **Previews.** Tests check that guests are seated in random order, and how their cards are counted.
- **The lobby.** Tests check that anything is said at all, and the usher's counts. They check that
  the lobby is given the week just played, the weeks before it and the regular schedule, which its
  proofs take on trust.
- **Callers.** Tests check which times they can ask for, and that a request is the commonest one
  among groups that no showing serves.
- **Balance.** Simulated managers check that good quiet films grow and open better after a preview,
  that bad loud ones collapse, and that holding over well beats chasing openings.

## Working on it

`stet prove --thorough` proves the claims, and `stet test --thorough --scripts` runs the tests.
SPEC.md is the owner's brief, and NOTES.md has the rules that must always hold, and the finer ones.

Start reading at src/session.stet, which turns each line into a reply, and src/cinema.stet, which
holds the game's state. A module's tests are beside it, and those in src/typed/ type commands and
read the replies. The scripts in test/ play the built game. One of them works out whole seasons'
money again from the printed figures, and another runs the examples on this page.
