# Notes

## Open questions
- SPEC.md gives no ending. Here a season lasts 20 weeks, or until the cash runs out, and isn't saved.
- SPEC.md doesn't say what keeps a minimum run from being served with token showings. Here a
  contract also names a number of evening showings for each week of the minimum.

## Rules that must always hold
1. A group attends only a showing that all its members can make and will accept.
2. Word of mouth starts only with people who saw the film.
3. Showings never overlap on a screen.
4. Each week's takings split exactly as contracted, and my share never falls as a film ages.
5. A film plays out its minimum run, and I can never sign more than my screens can honor.
6. No showing sells more tickets than it has seats, and nobody is in two places at once.
