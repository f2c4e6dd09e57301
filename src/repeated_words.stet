// Finds the shortest sign that's made of a few whole words of the messages, which may repeat, as in
// FREE ICE FREE PARKING. This search is exhaustive, unless it runs out of steps.
//
// It adds a night at a time to the sign. Each of that night's words either lights a copy that's
// already there, or gets a new one. Two copies only get an order once some night needs it, so signs
// that differ in nothing else are tried once.
import ./letters { Message, Word }
import ./night_sets { Night, Nights, max_messages, only, with_night }
import ./sign { Fuse, FuseCount, Sign, Tube }

const max_words = 10

// README.md gives this limit.
const usual_steps = 3_000_000

fn vocabulary_of(messages: [Message]) -> List<Word> {
  Set.of(messages.flat_map(message => message.words)).keys()
}

// A word, by its place in the vocabulary.
data Entry { at: Size, length: Size }

// Words that spell a message. Spaces are free, so they needn't be the message's own.
type Spelling = List<Entry>

// A set of the copies in a layout, with a bit for each.
type Copies = Int where 0 <= it < 1 << max_words
type Place = Int where 0 <= it < max_words

// A word on the sign, and all the copies that have to be on its left.
data WordCopy { entry: Entry, nights: Nights, earlier: Copies }

// A sign's words, in the order that they were added.
type Layout = List<WordCopy> where it.size <= max_words

fn just(place: Place) -> Copies { 1 << place }
fn has_copy(copies: Copies, place: Place) -> Bool { (copies & just(place)) != 0 }

fn length_of(layout: Layout) -> Int { layout.sum(each => each.entry.length) }

// Each takes a fuse. More nights can only split them, so they never get fewer.
fn circuits_of(layout: Layout) -> List<Nights> {
  var circuits = List<Nights>()
  for each in layout { circuits.push_unique(each.nights) }
  circuits
}

// Lights this copy on one more night, which puts it and all that follow it after `earlier`.
fn with_copy_lit(take layout: Layout, place: Place, night: Night, earlier: Copies) -> Layout {
  for other, edit each in layout {
    if other == place { each.nights = with_night(each.nights, night) }
    if other == place or has_copy(each.earlier, place) { each.earlier |= earlier }
  }

  layout
}

fn sign_of(layout: Layout, vocabulary: [Word]) -> Sign {
  circuits = circuits_of(layout)

  // A copy has more on its left than any of those do.
  layout.sorted_by(each => each.earlier.count_ones()).flat_map(each => {
    word = vocabulary.get(each.entry.at) else panic("an entry is in the vocabulary")
    circuit = circuits.find(each.nights) else panic("each copy is on a circuit")
    fuse = Fuse.of(circuit + 1) else panic("the layout fits the fuse box")
    word.map(letter => Tube { letter, fuse })
  })
}

type OutOfSteps {}

// A message that the layout doesn't show yet.
data Task { night: Night, spellings: Frozen<List<Spelling>> }

type Search {
  fuses: FuseCount,
  steps_left: Size,
  best: Layout? = none,
  // How often each night couldn't be added. The hardest goes first, so that a layout which can't
  // take it is dropped before the easy ones are added in every way.
  dead_ends: [Int; max_messages] = [0; max_messages],
}

fn Search.spend(edit self, steps: Size) {
  @steps_left = Size.of(@steps_left - steps) else fail OutOfSteps {}
}

// Every way to spell these letters in `room` words or fewer.
fn Search.spellings(edit self, wanted: [Char], vocabulary: [Word], room: Size) -> List<Spelling> {
  if wanted.is_empty() { return [[]] }
  if room == 0 { return [] }

  var found = List<Spelling>()
  for at, word in vocabulary {
    @spend(word.size)
    rest = wanted.strip_prefix(word) else continue
    for ending in @spellings(rest, vocabulary, room - 1) {
      found.push([Entry { at, length: word.size }] + ending)
    }
  }

  found
}

fn Search.add_nights(edit self, layout: Layout, take tasks: List<Task>) {
  hardest = tasks.find_max_by(task => @dead_ends[task.night]) else {
    @best = layout
    return
  }

  task = tasks.remove(hardest)
  var fits = false
  for spelling in task.spellings {
    if @add_words(layout, spelling, task.night, 0, tasks) { fits = true }
  }

  if not fits { @dead_ends[task.night] += 1 }
}

// Lights the rest of a night's words, after the `earlier` copies, and then adds the other nights.
// Returns whether this night could be finished, within the box and short enough to beat the best.
fn Search.add_words(
  edit self,
  layout: Layout,
  words: [Entry],
  night: Night,
  earlier: Copies,
  others: List<Task>,
) -> Bool {
  @spend(1)
  if @best is some(best) and length_of(best) <= length_of(layout) { return false }
  [entry, ..] = words else {
    if circuits_of(layout).size > @fuses { return false }
    @add_nights(layout, copy others)
    return true
  }

  var fits = false
  for place, each in layout {
    if each.entry != entry or has_copy(earlier, place) { continue }
    lit = with_copy_lit(copy layout, place, night, earlier)
    if @add_words(lit, words[1..], night, earlier | each.earlier | just(place), others) {
      fits = true
    }
  }

  if layout.size < max_words {
    longer = layout + [WordCopy { entry, nights: only(night), earlier }]
    if @add_words(longer, words[1..], night, earlier | just(layout.size), others) { fits = true }
  }

  fits
}

fn Search.run(edit self, messages: [Message], vocabulary: [Word]) {
  require messages.size <= max_messages

  // Messages with the same letters can be lit alike. Long ones leave the fewest choices.
  var tasks = List<Task>()
  for night, message in messages.sorted_by(message => -message.letters.size) {
    spellings = Frozen.of(@spellings(message.letters, vocabulary, max_words))
    if tasks.all(task => task.spellings != spellings) { tasks.push(Task { night, spellings }) }
  }

  @add_nights([], tasks)
}

// If it runs out of steps, this returns the shortest that it has found.
pub fn shortest_sign(messages: [Message], fuses: FuseCount, steps: Size = usual_steps) -> Sign? {
  require messages.size <= max_messages
  claim if result is some(built) { sign.is_solution(built, messages, fuses) }

  vocabulary = vocabulary_of(messages)
  var search = Search { fuses, steps_left: steps }
  search.run(messages, vocabulary) catch OutOfSteps {} {}
  built = sign_of(try search.best, vocabulary)
  if not sign.solves(built, messages, fuses) { panic("a finished layout spells every message") }
  built
}
