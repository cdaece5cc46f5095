import ./fixtures { easygoing, id_in, plain_run, town_of }

test "a compromise names who objected, and why" {
  child = Person { ..easygoing(0), name: "Kit Dahl", age: 9 }
  town = town_of([Person { ..easygoing(0), name: "Ada Dahl" }, child])
  var rng = random.new(1), wanted = plain_run(2).film
  expect wording(edit rng, town, :comedy, :compromise(id_in(town, 0), wanted, id_in(town, 1)))
    == `Ada Dahl, 40: "I wanted to see Film, but Kit won't go."`
  wanted.rating = :teen
  expect wording(edit rng, town, :comedy, :compromise(id_in(town, 0), wanted, id_in(town, 1)))
    == `Ada Dahl, 40: "I wanted to see Film, but Kit is too young."`
}

test "a film that nobody cares about still gets a line" {
  var rng = random.new(1)
  expect page(edit rng, town_of([easygoing(0), easygoing(0)]), [plain_run(1)], [])
    == ["IN THE LOBBY", "  #1 Film", "    - Nobody mentions it."]
}
