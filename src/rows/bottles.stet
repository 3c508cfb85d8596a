// The unopened bottles that customers have listed.
import calls
import server/store

pub type Note = Text where it.char_count() <= 200, "Keep it to 200 characters."

pub type Place =
  | on_shelf
  | promised_to(ask_id: Text)  // It stays so at the counter, and once it's collected or unclaimed.
  | withdrawn                  // Its owner took it back, or it wasn't collected.
  | removed                    // Staff took it down.

pub data Bottle { owner_id: Text, shade_id: Text, note: Note, listed_at: Moment, place: Place }

pub fn Bottle.check_on_shelf(self) {
  if @place is :promised_to(_) {
    fail calls.invalid("That bottle has already been promised to someone.")
  }

  if @place is not :on_shelf { fail calls.invalid("That bottle is no longer on the shelf.") }
}

pub data BottleIndexes { owner: store.Index<Text>, is_on_shelf: store.Index<Bool> }

pub BottleIndexes is store.Indexes<Text, Bottle> {
  fn add_keys(edit self, _id: Text, bottle: Bottle) {
    @owner.add(bottle.owner_id)
    @is_on_shelf.add(bottle.place is :on_shelf)
  }
}
