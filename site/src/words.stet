// The built-in words, and which of them a rack of letters can make.

const source: Str = embed "words.txt"

pub const all: List<Text> = source.words().list().map(word => Text(word))

// These are listed, so a player may ride them, but the game never offers one.
pub const coarse: List<Text> = [
  "BUM", "BUMS", "BUTT", "BUTTS", "COCK", "COCKS", "CROTCH", "DAMN", "DAMNED", "DAMNS", "FETISH",
  "MOLEST", "PRICK", "PRICKS", "RECTUM", "SEX", "SEXIER", "SEXUAL", "SEXY", "SMUT", "SMUTTY", "TIT",
  "TITS",
]

// These aren't in the word list, but are no more fit to be shown than the coarse words that are.
const unlisted_unfit: List<Text> = [
  "ANAL", "ANUS", "ARSE", "ASS", "CUNT", "DICK", "FAG", "FUCK", "PISS", "PORN", "RAPE", "SHIT",
  "SLUT", "TURD", "TWAT", "WANK",
]

// A day is never dealt with one of these showing.
pub const unfit: List<Text> = coarse + unlisted_unfit

// Whether the rack has every letter of the word, as many times as the word uses it.
pub fn can_make(word: [u8], rack: [u8]) -> Bool {
  claim result == every letter in word {
    word.count(it => it == letter) <= rack.count(it => it == letter)
  }

  word.all(letter => word.count(it => it == letter) <= rack.count(it => it == letter))
}

pub fn is_listed(list: [Text], letters: [u8]) -> Bool {
  claim result == any word in list { word.bytes == letters }

  list.any(word => word.bytes == letters)
}

// Returns every word of this length that the rack can make.
pub fn makeable(list: [Text], length: Int, rack: [u8]) -> List<Text> {
  claim every word in result {
    list.has(word) and word.size == length and can_make(word, rack)
  }

  claim every word in list {
    if word.size == length and can_make(word, rack) { result.has(word) }
  }

  list.filter(word => word.size == length and can_make(word, rack))
}

// Whether the rack can make any word of this length.
pub fn has_makeable(list: [Text], length: Int, rack: [u8]) -> Bool {
  claim result == any word in list { word.size == length and can_make(word, rack) }

  list.any(word => word.size == length and can_make(word, rack))
}
