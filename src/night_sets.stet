// Sets of nights, such as those on which a letter is lit. Those of a fuse are called its circuit.
import ./sign { max_fuses }

// With a fuse for each message, there's always a sign.
pub const max_messages = max_fuses

// A set of nights, with a bit for each message. It's narrow because the searches keep millions.
pub type Nights = u16 where it < 1 << max_messages

pub type Night = Int where 0 <= it < max_messages

pub fn only(night: Night) -> Nights { 1 << night }
pub fn includes(nights: Nights, night: Night) -> Bool { (nights & only(night)) != 0 }

pub fn with_night(nights: Nights, added: Night) -> Nights {
  claim every night in 0..max_messages {
    includes(result, night) == (night == added or includes(nights, night))
  }

  nights | only(added)
}

pub fn nights_where(is_lit: [Bool]) -> Nights {
  require is_lit.size <= max_messages
  claim every night in 0..max_messages {
    includes(result, night) == (night < is_lit.size and is_lit[night])
  }

  var nights: Nights = 0
  for night in 0..is_lit.size {
    if is_lit[night] { nights = with_night(nights, night) }
  }

  nights
}

pub spec fn is_inside(nights: Nights, others: Nights) -> Bool {
  every night in 0..max_messages {
    if includes(nights, night) { includes(others, night) }
  }
}

pub proof fn overlap_is_inside(nights: Nights, others: Nights) {
  claim is_inside(nights & others, others)
}
