// Makes up new motels, with messages that have a good deal in common.
import random { Rng }
import ./highway { Motel }
import ./puzzle { Puzzle }

const phrases = """
  air con, antlers, arcade, ashtray, bacon, baths, beach, bears, beds, best rates, bingo, blankets,
  boats, breakfast, brunch, cabins, cable, cactus, camp, canoes, canyon, carpet, cash, casino,
  chapel, cheap, check in, check out, clean, closed, coast, cocktails, coffee, color tv, come in,
  cots, coyotes, creek, dancing, desert, dessert, diner, donuts, dreams, eat here, elope, escape,
  fishing, free ice, garden, gas, ghosts, go home, grill, guests, haunted, heated, help, honeymoon,
  hot meals, hot tub, hot water, hotel, ice cream, jukebox, karaoke, king size, lake, last stop,
  late, laundry, linen, lobster, lodge, lonely, lost, lounge, low rates, mattress, moose, motel,
  motor inn, neon, no pets, no rats, no room, oasis, ocean, office, open, palms, pancakes, paradise,
  parking, patio, phone, pillows, pines, pool, quiet, ranch, relax, resort, rest, river, rodeo,
  romance, rooms, saloon, sands, sauna, seaside, shade, sheets, showers, sleep, snacks, snore, soap,
  stars, stay, steak, steam, stop, suites, sunrise, sunset, tacos, tents, toast, towels, trailers,
  trucks, vacancy, views, waffles, waterbed, weekly, welcome
  """

const adjectives = "Blue Crooked Drowsy Dusty Flickering Last Leaning Lonesome Rusty Thrifty"
const nouns = "Armadillo Cactus Comet Coyote Flamingo Horseshoe Moose Palm Spur Tumbleweed"

// With more candidates for each message, the same close pairs would keep coming up.
const candidates_per_message = 12

// A puzzle that saves a smaller percentage is dull: its sign is little more than a list.
const least_saving = 30

fn pick(edit rng: Rng, choices: [Str]) -> Text {
  rng.choice(choices) else panic("the dealer has words to name a motel")
}

// The percentage of the messages' letters that par does without.
fn saving(puzzle: Puzzle) -> Int {
  100 - 100 * puzzle.par() / puzzle.messages.sum(message => message.letters.size)
}

fn puzzle_of(texts: [Str]) -> Puzzle {
  Puzzle.parse(texts) catch e { panic("the dealer's own phrases were refused: {e}") }
}

fn all_phrases() -> List<Str> { phrases.split(',').map(phrase => phrase.trim()) }

fn draw_puzzle(edit rng: Rng) -> Puzzle {
  var deck = all_phrases()
  rng.shuffle(edit deck)
  var hand: List<Str> = [deck[0]]
  for candidates in deck[1..].chunks(candidates_per_message).list().first_items(rng.between(2, 3)) {
    best = candidates.max_by(phrase => saving(puzzle_of(copy hand + [phrase])))
      else panic("a chunk is never empty")
    hand.push(best)
  }

  puzzle_of(hand)
}

pub fn deal(edit rng: Rng) -> Motel {
  var puzzle = draw_puzzle(edit rng)
  while saving(puzzle) < least_saving { puzzle = draw_puzzle(edit rng) }
  name = "The {pick(edit rng, adjectives.words().list())} {pick(edit rng, nouns.words().list())}"
  Motel.new(name, puzzle)
}
