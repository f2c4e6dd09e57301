// Sets of nights, such as those on which a letter is lit. Those of a fuse are called its circuit.
import ./letters { Message }
import ./sign { max_fuses }

// With a fuse for each message, there's always a sign.
pub const max_messages = max_fuses

// A set of nights, with a bit for each message. It's narrow because the searches keep millions.
pub type Nights = u16 where it < 1 << max_messages

pub type Night = Int where 0 <= it < max_messages

pub fn only(night: Night) -> Nights { 1 << night }
pub fn includes(nights: Nights, night: Night) -> Bool { (nights & only(night)) != 0 }

pub fn with_night(nights: Nights, added: Night) -> Nights {
  claim every night in 0..max_messages {
    includes(result, night) == (night == added or includes(nights, night))
  }

  nights | only(added)
}

pub fn nights_where(is_lit: [Bool]) -> Nights {
  require is_lit.size <= max_messages
  claim every night in 0..max_messages {
    includes(result, night) == (night < is_lit.size and is_lit[night])
  }

  var nights: Nights = 0
  for night in 0..is_lit.size {
    if is_lit[night] { nights = with_night(nights, night) }
  }

  nights
}

// The nights whose messages have this letter next, given how much of each has been spelled.
pub inline fn nights_waiting(
  letter: Char,
  messages: [Message],
  spelled: fn(Night) -> Size,
) -> Nights {
  require messages.size <= max_messages
  claim every night in 0..max_messages {
    includes(result, night)
      == (night < messages.size and messages[night].letters.get(spelled(night)) == letter)
  }

  var waiting: Nights = 0
  for night, message in messages {
    invariant every other in 0..max_messages {
      includes(waiting, other)
        == (other < night and messages[other].letters.get(spelled(other)) == letter)
    }

    if message.letters.get(spelled(night)) == letter { waiting = with_night(waiting, night) }
  }

  waiting
}

pub spec fn is_inside(nights: Nights, others: Nights) -> Bool {
  every night in 0..max_messages {
    if includes(nights, night) { includes(others, night) }
  }
}

pub fn is_subset(nights: Nights, whole: Nights) -> Bool {
  claim result == is_inside(nights, whole)

  (nights & whole) == nights
}

// Steps down through the subsets of `whole`, in the order of their numbers, and skips none.
pub fn next_subset(nights: Nights, whole: Nights) -> Nights {
  proved require nights != 0 and is_inside(nights, whole)
  claim is_inside(result, whole) and result < nights
  claim every other: Nights {
    if is_inside(other, whole) { other >= nights or other <= result }
  }

  (nights - 1) & whole
}

// So those steps start at the whole set.
pub proof fn no_subset_is_greater(whole: Nights) {
  claim every nights: Nights {
    if is_inside(nights, whole) { nights <= whole }
  }
}

pub proof fn same_nights_are_equal(one: Nights, other: Nights) {
  require every night in 0..max_messages { includes(one, night) == includes(other, night) }
  claim one == other
}
