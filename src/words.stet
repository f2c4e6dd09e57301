// The answer that anyone sees when phrases share whole words: a sign with each word on it once.
import ./letters { Message, Word }
import ./sign { Fuse }

pub data WiredWord { word: Word, fuse: Fuse }

pub spec fn is_word_sign(wired: [WiredWord], messages: [Message]) -> Bool {
  is_word_order(wired.map(each => each.word), messages) and every one in wired {
    every other in wired {
      (one.fuse == other.fuse) == have_same_nights(one.word, other.word, messages)
    }
  }
}

// Each of the puzzle's words comes just once, and every message's words are in their order.
pub spec fn is_word_order(order: [Word], messages: [Message]) -> Bool {
  order.all_distinct(word => word)
    and (every word in order { messages.any(message => message.words.has(word)) })
    and every message in messages {
      order.filter(word => message.words.has(word)) == message.words
    }
}

pub spec fn have_same_nights(one: Word, other: Word, messages: [Message]) -> Bool {
  every message in messages { message.words.has(one) == message.words.has(other) }
}

pub spec fn fits(wired: [WiredWord], fuses: Int) -> Bool {
  every each in wired { each.fuse <= fuses }
}

pub spec fn length(wired: [WiredWord]) -> Int { wired.sum(each => each.word.size) }
