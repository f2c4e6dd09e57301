// The answer that anyone sees when phrases share whole words: a word sign, which has each word on
// it just once. For signs that may repeat a word, see repeated_words.stet.
import ./letters { Message, Word }
import ./lighting { LitLetter, lit_on }
import ./night_sets { Night, Nights, includes, max_messages, nights_where }
import ./sign { Fuse, FuseCount, Sign }

part proofs/word_signs

pub data WiredWord { word: Word, fuse: Fuse }

pub spec fn is_word_sign(wired: [WiredWord], messages: [Message]) -> Bool {
  is_word_order(wired.map(each => each.word), messages) and every one in wired {
    every other in wired {
      (one.fuse == other.fuse) == have_same_nights(one.word, other.word, messages)
    }
  }
}

// Each of the puzzle's words comes just once, and every message's words are in their order.
pub spec fn is_word_order(order: [Word], messages: [Message]) -> Bool {
  order.all_distinct(word => word)
    and (every word in order { messages.any(message => message.words.has(word)) })
    and every message in messages {
      order.filter(word => message.words.has(word)) == message.words
    }
}

spec fn have_no_order(messages: [Message]) -> Bool {
  every order: List<Word> { not is_word_order(order, messages) }
}

pub spec fn have_same_nights(one: Word, other: Word, messages: [Message]) -> Bool {
  every message in messages { message.words.has(one) == message.words.has(other) }
}

pub spec fn fits(wired: [WiredWord], fuses: Int) -> Bool {
  every each in wired { each.fuse <= fuses }
}

pub spec fn length(wired: [WiredWord]) -> Int { wired.sum(each => each.word.size) }

// If a word sign fits the fuse box, then a sign was found, and it's no longer.
pub spec fn is_no_worse_than_any(found: Sign?, messages: [Message], fuses: Int) -> Bool {
  every wired: List<WiredWord> {
    if is_word_sign(wired, messages) and fits(wired, fuses) {
      found is some(built) and built.size <= length(wired)
    }
  }
}

// Each message's words, for looking up. A message may have thousands.
fn vocabularies(messages: [Message]) -> List<Set<Word>> {
  claim are_vocabularies(result, messages)

  messages.map(message => Set.of(message.words))
}

spec fn are_vocabularies(used: [Set<Word>], messages: [Message]) -> Bool {
  used.size == messages.size and every night, message in messages {
    every word: Word { used[night].has(word) == message.words.has(word) }
  }
}

// Finds a word that comes next in every message that uses it, after each one's `placed` words.
fn next_word(messages: [Message], used: [Set<Word>], placed: [Size]) -> Word? {
  proved require are_vocabularies(used, messages) and placed.size == messages.size
  claim if result is some(word) {
    can_come_next(word, messages, placed) and messages.any(message => message.words.has(word))
  } else {
    is_stuck(messages, placed)
  }

  for night, message in messages {
    word = message.words.get(placed[night]) else continue
    is_next = every other in 0..messages.size {
      not used[other].has(word) or messages[other].words.get(placed[other]) == word
    }

    if is_next { return word }
  }

  none
}

// Puts the words in order for a word sign, if there's any such order.
fn find_order(messages: [Message]) -> List<Word>? {
  claim if result is some(order) { is_word_order(order, messages) }
  claim if result is none { have_no_order(messages) }

  if messages.any(message => Set.of(message.words).size < message.words.size) {
    proof repeats_rule_out_orders(messages)
    return none
  }

  used = vocabularies(messages)
  var order = List<Word>(), placed = List.filled(messages.size, Size(0))
  while next_word(messages, used, placed) is some(word) {
    // The order has each message's placed words, and none of its others.
    invariant is_start_of_order(order, messages, placed)

    spec before = placed
    for night, vocabulary in used {
      if vocabulary.has(word) { placed[night] += 1 }
    }

    proof start_grows(order, word, messages, before, placed)
    order.push(word)
  }

  for night, message in messages {
    if placed[night] < message.words.size {
      proof getting_stuck_rules_out_orders(order, messages, placed, night)
      return none
    }
  }

  order
}

// Lights each word whole, on the nights that use it.
pub fn find_sign(messages: [Message], fuses: FuseCount) -> Sign? {
  require messages.size <= max_messages
  claim if result is some(built) { sign.is_solution(built, messages, fuses) }
  claim is_no_worse_than_any(result, messages, fuses)

  order = try find_order(messages)
  used = vocabularies(messages)
  nights = order.map(word => nights_where(used.map(vocabulary => vocabulary.has(word))))
  circuits = Set.of(nights).keys()
  prove are_nights_of(nights, order, messages)
  prove every wired: List<WiredWord> {
    if is_word_sign(wired, messages) and fits(wired, fuses) {
      circuits.size <= fuses and order.sum(word => word.size) <= length(wired)
    }
  } by {
    word_signs_are_alike(wired, order, nights, circuits, messages, fuses)
  }

  if circuits.size > fuses { return none }
  lighting.wire(light_words(order, nights, proof_only(messages)), proof_only(circuits))
}

fn light_words(
  order: [Word],
  nights: [Nights],
  messages: ProofOnly<List<Message>>,
) -> List<LitLetter> {
  proved require is_word_order(order, messages) and are_nights_of(nights, order, messages)
  claim result.size == order.sum(word => word.size)
    and every lit in result { nights.has(lit.nights) }
  claim every night, message in messages { lit_on(result, night) == message.letters }

  var lit_row = List<LitLetter>()
  for at, word in order {
    // Each night shows its own words so far, and so in the end its whole message.
    invariant spells_words(lit_row, order[..at], messages)

    lit_word = word.map(letter => LitLetter { letter, nights: nights[at] })
    proof word_is_spelled(lit_row, lit_word, order[..at], word, nights[at], messages)
    lit_row += lit_word
  }

  lit_row
}
