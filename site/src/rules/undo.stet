// Undo: what's remembered of the viewer's last tap, and when it can't be taken back.
import ./calendar { Date }
import ./stock { Stock }
import ./supply { Supply, most_supplies }

// What a tap did, with the supply as it was then.
pub type Change = put_out(Supply) | swept(Supply, on: Date)

// This is all that's remembered. The wall holds it from the tap until the next one, an undo or the
// new summer. `layer` is how many of the wall's supplies are older than the tap's, so it goes down
// as those are used up.
pub data LastTap { change: Change, layer: Size }

pub type UndoRefusal = no_tap | used_up | no_room | short_basket

// Why the last tap can't be undone now, or none if it can. `supplies` are the wall's.
pub fn refusal(last_tap: LastTap?, supplies: [Supply], now: Date, basket: Stock?) -> UndoRefusal? {
  LastTap { change, layer } = last_tap else return :no_tap
  match change {
    :put_out(_) => {
      // Any newer supply is the garden's, so a flag in this layer can only be the tap's.
      if layer == supplies.size or not supplies[layer].is_flagged { return :used_up }
    }
    :swept(swept, date) => {
      // The garden can overfill the wall, so until time moves on, a swept supply still has its
      // room.
      if supplies.size >= most_supplies and date != now { return :no_room }

      // The viewer may have swept this to get within their share, and then backed a mother.
      if swept.is_flagged and basket is some(left) and left.of(swept.cargo) < swept.left {
        return :short_basket
      }
    }
  }

  none
}
