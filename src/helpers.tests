// Short ways to write messages and signs in tests.
import ./letters { Message }
import ./sign { Fuse, Sign }

pub fn messages_of(texts: [Str]) -> List<Message> { texts.map(text => Message.parse(text)) }

pub fn sign_of(row: Str, wiring: Str) -> Sign {
  sign.wire(row.char_list(), wiring.bytes.map(digit => Fuse(Int(digit - '0'))))
}
