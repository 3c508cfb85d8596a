// What's waiting for a customer, which the navigation counts.
import ../../src/my_asks { OwnAsk }
import ../../src/my_bottles { OwnBottle }

// The owner has an ask to answer, or has to bring the bottle in or take it back.
pub fn needs_owner(bottle: OwnBottle) -> Bool {
  bottle.status is :promised | :to_take_back
    or (bottle.status is :on_shelf and not bottle.asks.is_empty())
}

pub fn needs_asker(ask: OwnAsk) -> Bool { ask.ticket is not none }
