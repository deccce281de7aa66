// What a ride earns. The awkward letters are worth the most.

pub table value(letter: u8) -> Int {
  'Q' or 'Z'                      => 10
  'J' or 'X'                      => 8
  'K'                             => 5
  'F' or 'H' or 'V' or 'W' or 'Y' => 4
  'B' or 'C' or 'M' or 'P'        => 3
  'D' or 'G'                      => 2
  else                            => 1
}

test "each letter has its value" {
  expect "ABCDEFGHIJKLMNOPQRSTUVWXYZ".bytes.map(value)
    == [1, 3, 3, 2, 1, 4, 2, 4, 1, 8, 5, 1, 3, 1, 1, 3, 10, 1, 1, 1, 1, 4, 4, 8, 4, 10]
}

pub fn worth(word: [u8]) -> Int { word.sum(letter => value(letter)) }

// Every rider pays for the whole word.
pub fn fare(word: [u8]) -> Int {
  claim result == word.size * word.sum(letter => value(letter))

  worth(word) * word.size
}

expect fare("TEA") == 9
expect fare("KAYAK") == 80
expect fare("QUARTZ") == 144

pub fn is_vowel(letter: u8) -> Bool { letter is 'A' | 'E' | 'I' | 'O' | 'U' }
