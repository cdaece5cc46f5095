import ./films { Rating }
import ./fixtures {
  easygoing, friday_preview, id_in, offer_of, plain_run, town_of, town_of_parties,
}
import ./times { hour }
import ./town { Person, Window }

fn play(town: Town, preview: Preview, seed: Int = 1) -> PlayedPreview {
  var rng = random.new(seed), offer = offer_of(preview.film), been_out = Set<PersonId>()
  hold(edit rng, town, preview, edit offer, edit been_out)
}

// Whether someone comes with a worker who's only just willing.
fn comes(person: Person, crowd: Crowd = :workers, film: Film = plain_run(1).film) -> Bool {
  play(town_of([easygoing(30), person]), friday_preview(film, crowd)).guests() == 2
}

// A party of this many workers, who are only just willing.
fn workers(size: Size) -> List<Person> { List.filled(size, easygoing(30)) }

test "a party's youngest member decides its crowd, and only that crowd comes" {
  (age, crowd) = each(
    (6, Crowd.families),
    (12, Crowd.families),
    (13, Crowd.teens),
    (17, Crowd.teens),
    (18, Crowd.young),
    (29, Crowd.young),
    (30, Crowd.workers),
    (59, Crowd.workers),
    (60, Crowd.retirees),
  )
  town = town_of([80, age, 70].map(years => Person { ..easygoing(30), age: years }))
  for invited in Crowd.all {
    guests = play(town, friday_preview(plain_run(1).film, invited)).guests()
    expect guests == if invited == crowd { 3 } else { 0 }
  }
}

test "guests all have to be willing, which the ads help with, but nobody has to be keen" {
  expect comes(easygoing(30)) and not comes(easygoing(29))
  expect comes(easygoing(29), film: Film { ..plain_run(1).film, publicity: 1 })
}

test "guests all have to be old enough" {
  rating = each(Rating.all)
  expect comes(Person { ..easygoing(90), age: 17 }, :teens, Film { ..plain_run(1).film, rating })
    == (rating is not :adult)
}

test "guests all have to be free from the start to the end" {
  late = each(-1, 0, 1)
  var person = easygoing(90)
  person.windows[Int(Day.friday)] = Window { from: 19 * hour + late, until: 19 * hour + 100 + late }
  expect comes(person) == (late == 0)
}

test "a party stays home if one of them has been out, even to this preview" {
  var town = town_of_parties(List.filled(3, workers(2))), rng = random.new(each(0..5))
  town.parties.push(Party.new(:couple, [id_in(town, 2), id_in(town, 4)]))
  var offer = offer_of(plain_run(1).film), been_out = Set.of([id_in(town, 0)])
  played = hold(edit rng, town, friday_preview(offer.film, :workers), edit offer, edit been_out)
  guests = played.screening.parties.flat_map(party => party.members)
  expect guests.map(id => Int(id)).sorted() is [2, 4] | [2, 3, 4, 5]
  expect been_out == Set.of(guests + [id_in(town, 0)])
  expect offer.buzz.verdicts.keys() == guests and offer.buzz.verdicts.values() == played.cards
}

test "parties are seated whole, in random order, until no more fit" {
  town = town_of_parties([workers(30), workers(25), workers(4)])
  preview = friday_preview(plain_run(1).film, :workers)
  expect Set.of(List.filled_by(30, seed => Int(play(town, preview, seed).guests())))
    == Set.of([34, 29])
}
