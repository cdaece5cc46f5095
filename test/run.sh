#!/bin/sh
# Plays the built game, $PROGRAM, in an empty folder.
set -e

expect_text() {
  grep -qF -- "$1" out || { echo "expected '$1', but got:"; cat out; exit 1; }
}

printf 'help\nquit\n' | "$PROGRAM" > out
expect_text 'COMMANDS'

# A town plays out the same way each time, and another town doesn't.
printf 'book 2\nrun 2 large\nnext\nnext\n' > moves
"$PROGRAM" --seed 7 < moves > out
expect_text 'WEEK 2 AT THE BOX OFFICE'
"$PROGRAM" --seed 7 < moves | cmp - out
if "$PROGRAM" --seed 8 < moves | tail -n 20 | grep -qF "$(grep 'WEEK 3 OF 20' out)"; then
  echo 'two towns earned the same'
  exit 1
fi

# The fullest week there can be, with an 80-minute film, and a line of a megabyte.
{
  echo 'book 1'
  echo 'show 1 large 12 1:40 3:20 5 6:40 8:20 10'
  printf 'show 1 small 12 1:40 3:20 5 6:40 8:20 10'
  yes ' mon-sun' | head -n 131072 | tr -d '\n'
  printf '\nnext\n'
} | "$PROGRAM" --seed 7 > out
expect_text '98 showings'
expect_text 'WEEK 1 AT THE BOX OFFICE'

# The same week, with the longest film previewed over three of its showings.
{
  echo 'book 1'
  echo 'show 1 large 12 1:40 3:20 5 6:40 8:20 10'
  echo 'show 1 small 12 1:40 3:20 5 6:40 8:20 10'
  echo 'preview 3 large 7:30 fri young'
  echo 'next'
} | "$PROGRAM" --seed 7 > out
expect_text '95 showings'
expect_text '120 guests'
expect_text 'preview fee of $510.00'

# A changeover of both screens, filled from noon with a 95-minute film.
{
  echo 'book 1'
  echo 'book 5'
  echo 'show 5 large 12 1:55 3:50 5:45 7:40 9:35'
  echo 'show 5 small 12 1:55 3:50 5:45 7:40 9:35'
  echo 'replace 5 1'
  echo 'next'
} | "$PROGRAM" --seed 7 > out
expect_text '#1 Little Teapot: 84 showings'
expect_text 'WEEK 1 AT THE BOX OFFICE'
