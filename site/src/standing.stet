// How a group stands. A card's badge says that of the present, and the outlook's mark of next hour.
import ./day { Prospect }

pub type Standing = ready | no_docks | no_word

pub fn Standing.of(prospect: Prospect) -> Standing {
  claim (result == :no_word) == (prospect == :impossible)
  claim (result == :no_docks) == (prospect == :no_room)

  match prospect {
    :ready(_) => :ready
    :no_room => :no_docks
    :impossible => :no_word
  }
}
