# The Two Screen Cinema

A terminal game. You run a movie house with 120 seats downstairs and 40 upstairs, for 20 weeks. You
book invented films, set their showtimes, and decide from the figures and the lobby gossip what to
hold over. Distributors take most of the early money, and a quiet film may need a month for the
town's 2,800 or so people to tell each other about it.

## Playing

    stet build
    tmp/main              # a new town
    tmp/main --seed 7     # the same town and films every time

Type a command on each line. `help` lists them, and `rules` explains the business. In town 7, this
opens a big cartoon downstairs and a quiet romance upstairs:

    book 1
    book 5
    run 1 large
    show 5 small 7pm
    show 5 small 2pm weekend
    next

The schedule carries over, so `next` alone holds both films for another week. A game isn't saved.

## What's proved

- A group is seated only at a showing that every member is free for from start to end, is old enough
  for and accepts. How much interest it takes to accept a film is only tested.
- Everything that anyone hears about a film is the real verdict of someone on its list of viewers,
  and seating a group adds just its members to that list. The build lets only the module that seats
  people add a viewer. That the list matches a whole week's tickets is tested.
- Showings never overlap on a screen, even across midnight, and have 20 minutes between them. That a
  showing has its film's running time is only tested.
- No showing sells more tickets than it has seats.
- A film's weekly takings are the price of its tickets. The distributor gets exactly its percentage
  for that week of the run, and the house gets the rest. The house's percentage rises each week until
  the contract's last step. Which price applies, counting the weeks, and adding up and printing the
  cash are only tested.
- A film that has opened stays booked until its minimum run is over, and a week is played exactly
  when every film in its minimum has its evening showings. Contracts never claim more than 28
  evenings a week. Counting a film's evenings, and that 28 always fit, are only tested.

## What's only tested

Reading commands, how a group ranks its choices, that nobody goes out twice in a week, and that the
gossip is true of the people it names. Simulated managers check that good quiet films grow, that bad
loud ones collapse, and that holding over well beats chasing openings. test/season.py plays whole
seasons, and works out each week's money again from the printed headcounts and terms.
