// Makes up a month of page events for a small shop.
//
// Its shoppers remember where they've been, so a whole trail tells more than any pair of pages:
// those who read about shipping with a full cart are often put off, those who read it earlier
// aren't, and many only read it once they've paid.
import random { Rng }
import ../rules/visits { Event }

table Place       | path: Str {
  home            | "/home"
  search          | "/search"
  category        | "/category"
  sale            | "/sale"
  blog            | "/blog"
  product         | "/product"
  reviews         | "/reviews"
  size_guide      | "/size-guide"
  gift_cards      | "/gift-cards"
  shipping        | "/shipping"
  return_policy   | "/returns"
  contact         | "/contact"
  cart            | "/cart"
  checkout        | "/checkout"
  order_confirmed | "/order-confirmed"
}

// Where a shopper may go next, and the weight of each choice. What's left of 100 is the chance that
// the visit ends.
type Choices = List<(Place, Int)>

data Memory { has_cart: Bool = false, knows_shipping: Bool = false, has_paid: Bool = false }

const first_day = Moment.from_seconds(1_796_083_200)  // December 1, 2026
const max_pages = 24

const entrances: Choices = [
  (:home, 42), (:product, 22), (:category, 13), (:sale, 11), (:blog, 9), (:shipping, 2),
  (:search, 1),
]

fn choices_at(place: Place, memory: Memory) -> Choices {
  match place {
    :home => [
      (:category, 36), (:search, 20), (:sale, 16), (:blog, 5), (:shipping, 3), (:gift_cards, 1),
    ]
    :search => [(:product, 66), (:search, 10), (:category, 8)]
    :category => [(:product, 66), (:search, 7), (:sale, 7), (:home, 4)]
    :sale => [(:product, 68), (:category, 10), (:shipping, 2)]
    :blog => [(:product, 20), (:home, 14), (:blog, 10)]
    :product => [
      (:cart, 27), (:reviews, 13), (:product, 12), (:category, 10), (:size_guide, 7),
      (:shipping, 7),
    ]
    :reviews => [(:cart, 40), (:product, 32), (:return_policy, 4), (:shipping, 3)]
    :size_guide => [(:cart, 34), (:product, 36), (:return_policy, 9)]
    :gift_cards => [(:cart, 45), (:home, 20)]
    :shipping => choices_at_shipping(memory)
    :return_policy => [(:product, 36), (:shipping, 16), (:contact, 10)]
    :contact => [(:home, 18), (:shipping, 5)]
    :cart if memory.knows_shipping => [(:checkout, 62), (:product, 14)]
    :cart => [(:checkout, 44), (:shipping, 28), (:product, 12)]
    :checkout => [(:order_confirmed, 74), (:cart, 7), (:shipping, 6)]
    :order_confirmed => [(:shipping, 24), (:home, 7), (:return_policy, 5), (:contact, 2)]
  }
}

fn choices_at_shipping(memory: Memory) -> Choices {
  if memory.has_cart {
    return [(:cart, 8), (:return_policy, 6), (:contact, 6), (:sale, 4), (:checkout, 3)]
  }

  if memory.has_paid { return [(:return_policy, 12), (:contact, 9), (:home, 8)] }
  [(:product, 34), (:cart, 24), (:return_policy, 9), (:home, 5)]
}

fn Memory.note(edit self, place: Place) {
  match place {
    :cart => @has_cart = true
    :shipping => @knows_shipping = true
    :order_confirmed => (@has_cart, @has_paid) = (false, true)
    else => {}
  }
}

fn choose(edit rng: Rng, choices: Choices) -> Place? {
  var roll = rng.below(100)
  for (place, weight) in choices {
    if roll < weight { return place }
    roll -= weight
  }

  none
}

fn add_visit(edit events: List<Event>, edit rng: Rng, visitor: Str, start: Moment) {
  var memory = Memory {}, time = start
  var choices = entrances
  for _ in 0..max_pages {
    place = choose(edit rng, choices) else return
    events.push(Event { visitor, time, page: place.path })
    choices = choices_at(place, memory)
    memory.note(place)
    time += 1s * rng.between(8, 200)
  }
}

// The same seed always gives the same events.
pub fn generate(seed: Int, visitors: Int) -> List<Event> {
  var rng = random.new(seed)
  var events = List<Event>()
  for number in 1..=visitors {
    visitor = "v{number.zero_pad(5)}"
    var start = first_day + 1s * rng.below(24 * 86_400)
    add_visit(edit events, edit rng, visitor, start)
    while rng.chance(0.25) {
      start += 1m * rng.between(180, 3000)
      add_visit(edit events, edit rng, visitor, start)
    }
  }

  events
}
