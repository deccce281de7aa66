// The order in which a station's bikes stand as a day is dealt.
import ./fares
import ./fleet { Dock, Fleet }
import ./rules
import ./town { Station }
import ./words

// A rack's letters from left to right. They stand as they were drawn, unless that would spell an
// unfit word. Then the vowels roll to the end, since every such word has one before a consonant.
// The rack is turned round first, or the word could still be read in its consonants.
pub fn order(rack: [u8]) -> List<u8> {
  claim is_permutation(result, rack)
  claim every word: Text {
    if rules.is_unfit_to_show(word) { not result.contains(word) }
  }

  claim result == rack or any word: Text { rules.is_unfit_to_show(word) and rack.contains(word) }

  if words.unfit.any(word => rack.contains(word)) {
    rack.reversed().sorted_by(letter => Int(fares.is_vowel(letter)))
  } else {
    rack
  }
}

// If the bikes stand in that order, then whatever their docks spell is a part of it.
pub proof fn nothing_unfit_shows(fleet: Fleet, racks: [Text]) {
  require racks.size >= Station.all.size
  require every bike in fleet.bikes {
    order(racks[Int(bike.dock.station)]).get(bike.dock.number) == bike.letter
  }

  claim rules.shows_nothing_unfit(fleet)

  prove every word: Text {
    if rules.is_unfit_to_show(word) {
      every first: Dock { not rules.is_spelled_from(first, word, fleet) }
    }
  } by {
    prove every first: Dock {
      if rules.is_unfit_to_show(word) { not rules.is_spelled_from(first, word, fleet) }
    } by {
      if rules.is_unfit_to_show(word) and rules.is_spelled_from(first, word, fleet) {
        shown = order(racks[Int(first.station)])
        prove appears_at(shown, word, first.number)
      }
    }
  }
}
