// Why a word sign is found whenever one fits the fuse box, and why it works.
part of word_signs

// Taking any word that can come next never loses an order that was there to be found.

spec fn have_no_repeats(messages: [Message]) -> Bool {
  every message in messages { message.words.all_distinct(word => word) }
}

spec fn can_come_next(word: Word, messages: [Message], placed: [Size]) -> Bool {
  placed.size == messages.size and every night, message in messages {
    if message.words.has(word) { message.words.get(placed[night]) == word }
  }
}

spec fn is_stuck(messages: [Message], placed: [Size]) -> Bool {
  placed.size == messages.size and every night, message in messages {
    not (message.words.get(placed[night]) is some(word) and can_come_next(word, messages, placed))
  }
}

spec fn is_start_of_order(start: [Word], messages: [Message], placed: [Size]) -> Bool {
  placed.size == messages.size
    and start.all_distinct(word => word)
    and (every word in start { messages.any(message => message.words.has(word)) })
    and every night, message in messages { has_placed(start, message.words, placed[night]) }
}

spec fn has_placed(start: [Word], words: [Word], count: Size) -> Bool {
  count <= words.size and start.filter(word => words.has(word)) == words[..count]
}

proof fn filter_keeps_distinct(order: [Word], words: [Word]) {
  require order.all_distinct(word => word)
  claim order.filter(word => words.has(word)).all_distinct(word => word)

  if order.size > 0 { filter_keeps_distinct(order[..order.size - 1], words) }
}

proof fn repeats_rule_out_orders(messages: [Message]) {
  require not have_no_repeats(messages)
  claim have_no_order(messages)

  prove every order: List<Word> {
    if is_word_order(order, messages) { false }
  } by {
    prove every message in messages { message.words.all_distinct(word => word) } by {
      filter_keeps_distinct(order, message.words)
    }
  }
}

proof fn start_has_just_the_placed(start: [Word], words: [Word], count: Size, at: Int) {
  require has_placed(start, words, count), words.all_distinct(word => word), 0 <= at < words.size
  claim start.has(words[at]) == (at < count)
}

proof fn start_grows(
  start: [Word],
  word: Word,
  messages: [Message],
  placed: [Size],
  after: [Size],
) {
  require have_no_repeats(messages), is_start_of_order(start, messages, placed)
  require can_come_next(word, messages, placed), messages.any(message => message.words.has(word))
  require after.size == messages.size,
    every night, message in messages {
      after[night] == placed[night] + if message.words.has(word) { 1 } else { 0 }
    }

  claim is_start_of_order(start + [word], messages, after)
}

proof fn first_missing_is_next(
  order: [Word],
  first: Int,
  start: [Word],
  words: [Word],
  count: Size,
) {
  require 0 <= first < order.size, not start.has(order[first]), words.has(order[first])
  require every word in order[..first] { start.has(word) }
  require order.filter(word => words.has(word)) == words
  require has_placed(start, words, count), words.all_distinct(word => word)
  claim words.get(count) == order[first]

  earlier = order[..first].filter(word => words.has(word))
  if count < earlier.size { start_has_just_the_placed(start, words, count, count) }
}

// It's the first word of a whole order that hasn't been placed yet.
proof fn some_word_can_come_next(
  order: [Word],
  start: [Word],
  messages: [Message],
  placed: [Size],
  unfinished: Size,
) {
  require is_word_order(order, messages), is_start_of_order(start, messages, placed)
  require have_no_repeats(messages)
  require unfinished < messages.size, placed[unfinished] < messages[unfinished].words.size
  claim not is_stuck(messages, placed)

  left = messages[unfinished].words
  start_has_just_the_placed(start, left, placed[unfinished], placed[unfinished])
  if order.find_where(word => not start.has(word)) is some(first) {
    prove every night, message in messages {
      if message.words.has(order[first]) { message.words.get(placed[night]) == order[first] }
    } by {
      first_missing_is_next(order, first, start, message.words, placed[night])
    }

    prove can_come_next(order[first], messages, placed)
  }
}

proof fn getting_stuck_rules_out_orders(
  start: [Word],
  messages: [Message],
  placed: [Size],
  unfinished: Size,
) {
  require have_no_repeats(messages), is_start_of_order(start, messages, placed)
  require unfinished < messages.size, placed[unfinished] < messages[unfinished].words.size
  require is_stuck(messages, placed)
  claim have_no_order(messages)

  prove every order: List<Word> {
    if is_word_order(order, messages) { false }
  } by {
    some_word_can_come_next(order, start, messages, placed, unfinished)
  }
}

// Each night shows its own words.

spec fn lights_word(nights: Nights, word: Word, messages: [Message]) -> Bool {
  every night in 0..max_messages {
    includes(nights, night) == (night < messages.size and messages[night].words.has(word))
  }
}

spec fn are_nights_of(nights: [Nights], order: [Word], messages: [Message]) -> Bool {
  messages.size <= max_messages
    and nights.size == order.size
    and every at, word in order { lights_word(nights[at], word, messages) }
}

// On each night, the lit_row lights those of these words that the message uses.
spec fn spells_words(lit_row: [LitLetter], order: [Word], messages: [Message]) -> Bool {
  messages.size <= max_messages and every night, message in messages {
    lit_on(lit_row, night) == order.filter(word => message.words.has(word)).flat_map(word => word)
  }
}

proof fn word_is_lit_whole(lit_word: [LitLetter], word: Word, nights: Nights, night: Night) {
  require lit_word == word.map(letter => LitLetter { letter, nights })
  claim lit_on(lit_word, night) == if includes(nights, night) { word } else { [] }
}

proof fn word_is_spelled(
  lit_row: [LitLetter],
  lit_word: [LitLetter],
  order: [Word],
  word: Word,
  nights: Nights,
  messages: [Message],
) {
  require spells_words(lit_row, order, messages), lights_word(nights, word, messages)
  require lit_word == word.map(letter => LitLetter { letter, nights })
  claim spells_words(lit_row + lit_word, order + [word], messages)

  prove every night, message in messages {
    lit_on(lit_row + lit_word, night)
      == (order + [word]).filter(each => message.words.has(each)).flat_map(each => each)
  } by {
    word_is_lit_whole(lit_word, word, nights, night)
  }
}

// No other word sign is shorter, or fits a smaller box.

proof fn no_more_letters(few: [Word], all: [Word]) {
  require few.all_distinct(word => word), every word in few { all.has(word) }
  claim few.sum(word => word.size) <= all.sum(word => word.size)

  if few.last() is some(last) and all.find(last) is some(at) {
    no_more_letters(few[..few.size - 1], all.without(at))
  }
}

// Whatever their order, word signs have the same words, and need the same fuses.
proof fn word_signs_are_alike(
  wired: [WiredWord],
  order: [Word],
  nights: [Nights],
  circuits: [Nights],
  messages: [Message],
  fuses: FuseCount,
) {
  require is_word_sign(wired, messages), fits(wired, fuses)
  require is_word_order(order, messages), are_nights_of(nights, order, messages)
  require circuits.all_distinct(each => each), every each in circuits { nights.has(each) }
  claim circuits.size <= fuses and order.sum(word => word.size) <= length(wired)

  theirs = wired.map(each => each.word)
  no_more_letters(order, theirs)
  each_circuit_takes_a_fuse(wired, circuits, messages, fuses)
}

spec fn fuse_for(nights: Nights, wired: [WiredWord], messages: [Message]) -> Int {
  at = wired.find_where(each => lights_word(nights, each.word, messages)) else return 0
  wired[at].fuse
}

proof fn each_circuit_takes_a_fuse(
  wired: [WiredWord],
  circuits: [Nights],
  messages: [Message],
  fuses: FuseCount,
) {
  require is_word_sign(wired, messages), fits(wired, fuses)
  require circuits.all_distinct(each => each)
  require every circuit in circuits { wired.any(each => lights_word(circuit, each.word, messages)) }
  claim circuits.size <= fuses

  prove every one in circuits {
    every other in circuits {
      if fuse_for(one, wired, messages) == fuse_for(other, wired, messages) { one == other }
    }
  } by {
    night_sets.same_nights_are_equal(one, other)
  }

  pigeonhole_in_range(circuits, nights => fuse_for(nights, wired, messages), 1, fuses + 1)
}
