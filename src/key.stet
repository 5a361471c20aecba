// The secret that gets a player their seat back.
import clock
import sha256

// Every key would do for a name, so it's a distinct type, which can't be passed as one.
pub type Key = distinct Text
  where Str(it).size == 12 and Str(it).bytes.all(byte => byte is 'a'..='z' | '0'..='9')

const key_count = 36.pow(12)

// Every key is as likely as any other, which makes about 62 bits to guess.
pub fn draw() -> Key {
  claim last clock.random_id(key_count) returned number and result == spell(number)

  spell(clock.random_id(key_count))
}

fn spell(number: Int) -> Key { Key(number.to_radix(36, width: 12)) }

// The time that this takes doesn't say how much of a guess was right.
pub fn matches(key: Key, guess: Str) -> Bool {
  claim result == (Str(key).bytes == guess.bytes)

  sha256.constant_time_eq(Str(key), guess)
}

expect spell(0) == "000000000000"
expect spell(key_count - 1) == "zzzzzzzzzzzz"

test "keys don't repeat, and each place takes every letter and digit" {
  keys = List.filled_by(2000, _ => draw())
  expect Set.of(keys).size == 2000
  for at in 0..12 { expect Set.of(keys.map(key => Str(key)[at])).size == 36 }
}
