import random
import ./slate

test "no deadline falls after the season's last week" {
  var rng = random.new(1)
  late = slate.invent(edit rng).filter(offer => offer.first_week >= 18)
  expect offers(Cinema.new(1), "ON OFFER", late).join("\n").count("Book by week 20.") == late.size
}
