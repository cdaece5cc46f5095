fn slate_for(seed: Int) -> List<Offer> {
  var rng = random.new(seed)
  invent(edit rng)
}

test "films are numbered from 1, and no title or premise comes twice" (seed: Int) {
  offers = slate_for(seed)
  for at, offer in offers { expect Int(offer.film.id) == at + 1 }
  expect Set.of(offers.map(offer => offer.film.title)).size == offers.size
  expect Set.of(offers.map(offer => offer.film.premise)).size == offers.size
}

test "there's a choice of films in every week" (seed: Int) {
  offers = slate_for(seed)
  for week in 1..=season_weeks { expect offers.count(offer => offer.is_open(week)) >= 5 }
}

test "distributors take most of the early money, and the house most of the late" (seed: Int) {
  for offer in slate_for(seed) {
    expect offer.film.contract.cut(1) > 50 and offer.film.contract.cut(7) < 50
  }
}

test "an offer stays open for three weeks" {
  offer = slate_for(1)[5]
  expect [1, 2, 3, 4, 5].filter(week => offer.is_open(week)) == [2, 3, 4]
}

test "the critics are a guide to appeal, but can be wrong" {
  all = [1, 2, 3, 4, 5].flat_map(seed => slate_for(seed)).map(offer => offer.film)
  praised = all.filter(film => film.stars >= 4)
  panned = all.filter(film => film.stars <= 2)
  expect praised.sum(film => film.appeal) / praised.size
    > panned.sum(film => film.appeal) / panned.size + 20
  expect praised.any(good => panned.any(bad => bad.appeal > good.appeal))
}
