// The soup of the day and the customers. None of it affects the rules.
import ./seeds { Seed }

pub data Soup { name: Text, splatter: Text }

// `name` has three letters, so that it fills one tile of the map.
pub data Guest { name: Text, title: Text, thanks: Text }

// The guests are in the ticket's order.
pub data Menu { soup: Soup, guests: List<Guest> }

const soups: List<Soup> = [
  Soup { name: "Airborne Minestrone", splatter: "a fan of tiny pasta" },
  Soup { name: "Ballistic Borscht", splatter: "what looks like a crime scene" },
  Soup { name: "Cream of Chandelier", splatter: "a faintly tinkling puddle" },
  Soup { name: "Low-Orbit Laksa", splatter: "a long skid of noodles" },
  Soup { name: "Split-Second Pea", splatter: "peas as far as the eye can see" },
  Soup { name: "Alphabet Soup", splatter: "the letters O, O, P and S" },
  Soup { name: "Leaping Leek", splatter: "one more leek in a sunken palace" },
  Soup { name: "Near-Miso", splatter: "three bewildered cubes of tofu" },
]

const guests: List<Guest> = [
  Guest { name: "Ivy", title: "the drowned duchess", thanks: "At last, something wet." },
  Guest { name: "Mog", title: "the palace catfish", thanks: "Nobody I know in it? Splendid." },
  Guest { name: "Zed", title: "the night watchman", thanks: "I saw nothing fly past. Nothing." },
  Guest { name: "Pip", title: "the hermit crab", thanks: "May I keep the bowl? To live in?" },
  Guest { name: "Una", title: "the court astronomer", thanks: "I had it down as a comet." },
  Guest { name: "Rex", title: "the skeleton king", thanks: "Goes right through me. Fetch a mop." },
  Guest { name: "Nan", title: "the oldest eel", thanks: "In my day it came by catapult." },
  Guest { name: "Oda", title: "the octopus organist", thanks: "Eight spoons, please." },
  Guest { name: "Lux", title: "the anglerfish critic", thanks: "Beautifully aerated. Five stars." },
  Guest { name: "Bao", title: "the lost diver", thanks: "Just pour it in the helmet." },
]

pub fn Menu.new(seed: Seed) -> Menu {
  var rng = seed.rng()
  Menu { soup: soups[rng.below(soups.size)], guests: rng.sample(guests, seed.course.customers) }
}

expect guests.all(guest => guest.name.size == 3)

test "each customer has a name of their own" (course: seeds.Course, number: u32) {
  menu = Menu.new(Seed { course, name: "{number}" })
  expect Set.of(menu.guests.map(guest => guest.name)).size == course.customers
}
