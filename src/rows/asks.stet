// An ask is one customer's request for one bottle. Once it's accepted, it's the record of the swap.
import server/store
import ./bottles { Note }

// rules.stet says who may move an ask from one stage to another.
pub type Stage =
  | waiting
  | retracted  // It was taken back before it was answered.
  | declined
  | replaced  // Its asker was offered the bottle and traded for it, which made a new ask.
  | promised
  | called_off   // It ended before the bottle came in, and the bottle went back on the shelf.
  | turned_away  // The bottle failed the counter's check.
  | at_counter
  | to_give_back  // Staff ended the swap, and still have the bottle.
  | returned      // It was never collected, and its owner has it back.
  | cleared       // Its owner never came for it either, so staff stopped holding it.
  | collected
  // In a trade, only the other bottle was collected, and staff stopped holding this one.
  | unclaimed

pub fn Stage.holds_bottle(self) -> Bool {
  self is :promised | :at_counter | :collected | :unclaimed
}

pub fn Stage.has_fallen_through(self) -> Bool {
  self is :called_off | :turned_away | :to_give_back | :returned | :cleared
}

// Whether the counter has the bottle in its drawer.
pub fn Stage.is_in_drawer(self) -> Bool { self is :at_counter | :to_give_back }

// After these the customer may ask again. A declined ask stays, so that nobody can pester an owner.
pub fn Stage.is_let_go(self) -> Bool { self is :retracted | :replaced | :called_off }

pub data Ask {
  bottle_id: Text,
  asker_id: Text,
  message: Note,
  stage: Stage,
  changed_at: Moment,
  offered_id: Text? = none,  // A bottle of the asker's, which the owner may have in return.
  tied_to: Text? = none,     // In a trade, the ask for the other bottle.
  // How many of its check-ins were undone, since that makes a stage come round again.
  undos: Int = 0,
}

pub data AskIndexes {
  asker: store.Index<Text>,
  stage: store.Index<Text>,             // by its name
  standing: store.Index<(Text, Text)>,  // by bottle and asker
  standing_for: store.Index<Text>,      // by bottle
}

pub AskIndexes is store.Indexes<Text, Ask> {
  fn add_keys(edit self, _id: Text, ask: Ask) {
    @asker.add(ask.asker_id)
    @stage.add(ask.stage.name)
    if not ask.stage.is_let_go() {
      @standing.add_unique((ask.bottle_id, ask.asker_id))
      @standing_for.add(ask.bottle_id)
    }
  }
}
