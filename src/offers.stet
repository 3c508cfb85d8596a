// The bottle that an ask offers in return, as both people see it.
import ./access
import ./catalog { ShadeLabel }
import ./rows/asks { Ask }
import ./state { State }

// This says nothing of how it suits anyone. The owner gets that from `shelf.offers`.
pub data Offer { bottle_id: Text, shade: ShadeLabel, is_available: Bool }

pub fn made_by(db: State, ask: Ask) -> Offer? {
  bottle_id = try ask.offered_id
  bottle = access.any_bottle(db, bottle_id)
  Offer {
    bottle_id,
    shade: catalog.label(db, bottle.shade_id),
    is_available: bottle.place is :on_shelf,
  }
}
