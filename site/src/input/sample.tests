import ../rules/helpers { trail_of }
import ../rules/rates { rate }
import ../rules/tally { tally }
import ../rules/visits { divide }

expect generate(1, 20) == generate(1, 20) and generate(1, 20) != generate(2, 20)
expect entrances.sum(choice => choice.1) == 100

test "no page's choices add up to more than certainty" (place: Place, memory: Memory) {
  expect choices_at(place, memory).sum(choice => choice.1) < 100
}

test "what came before the shipping page matters to the sample's shoppers" {
  visits = divide(generate(each(1, 2, 3), 3000), 30m)
  from_cart = tally(visits, trail_of("/cart → /shipping"), Set.of(["/order-confirmed"]))
  from_product = tally(visits, trail_of("/product → /shipping"), Set.of(["/order-confirmed"]))
  expect rate(from_cart) * 1.5 < rate(from_product)
}
