// These tests break each rule in `State.rules` on purpose. The mutations never do, so nothing else
// would notice if a rule were weakened or removed.
import ./rows/asks { Stage }
import ./rows/bottles { Place }

// Returns whether the rules let `user_id` make this edit, starting from a State in which Ann has
// listed a bottle of the catalog's one shade, and Bo and Cy have asked for it.
fn is_allowed(user_id: Str, role: Int = 0, make_edit: fn(edit State)) -> Bool {
  is_allowed_from(sample_state(), user_id, role, make_edit)
}

fn is_allowed_from(before: State, user_id: Str, role: Int = 0, make_edit: fn(edit State)) -> Bool {
  var after = copy before, tx = saved_state.fake_tx(user_id, Moment.epoch(), role)
  make_edit(edit after)
  saved_state.run_rules(before, after, edit tx)
  tx.broken_rule is none
}

fn sample_state() -> State {
  var db = State {}
  db.products.insert("silk", Product { brand: "Aurelle", name: "Silk" })
  db.shades.insert("sand", shade_named("Sand"))
  db.bottles.insert("bottle", anns_bottle())
  for asker_id in ["bo", "cy"] { db.asks.insert(asker_id, ask_by(asker_id, :waiting)) }
  db
}

fn promised_to_bo() -> State {
  var db = sample_state()
  force_promise(edit db, "bo")
  db
}

// Saves all that an acceptance does, with none of its checks.
fn force_promise(edit db: State, asker_id: Str) {
  force_move(edit db, asker_id, :promised, :promised_to(asker_id))
  db.codes.put(asker_id, Private(asker_id, Code { text: asker_id }))
}

fn force_move(edit db: State, asker_id: Str, stage: Stage, place: Place) {
  db.asks.put(asker_id, ask_by(asker_id, stage))
  db.bottles.put("bottle", Bottle { ..anns_bottle(), place })
}

fn anns_bottle() -> Bottle {
  Bottle {
    owner_id: "ann",
    shade_id: "sand",
    note: "",
    listed_at: Moment.epoch(),
    place: :on_shelf,
  }
}

fn ask_by(asker_id: Str, stage: Stage) -> Ask {
  Ask { bottle_id: "bottle", asker_id, message: "", stage, changed_at: Moment.epoch() }
}

fn shade_named(name: Str) -> Shade {
  Shade { product_id: "silk", name, swatch: "#e3bd97", undertone: :warm, is_retired: false }
}

test "only staff can set someone else's name" {
  expect is_allowed("ann", current => current.names.put("ann", "Ann"))
  expect not is_allowed("bo", current => current.names.put("ann", "Ann"))
  expect is_allowed("bo", Role.staff.rank(), current => current.names.put("ann", "Ann"))
}

test "only staff change the catalog, and nothing is deleted from it" {
  (product, id) = (Product { brand: "Nuvo", name: "Matte" }, each("silk", "matte"))
  expect is_allowed("sam", Role.staff.rank(), db => db.products.put(id, product))
  expect not is_allowed("ann", db => db.products.put(id, product))
  expect not is_allowed("sam", Role.staff.rank(), db => db.products.remove("silk"))
  expect is_allowed("sam", Role.staff.rank(), db => db.shades.put("sand", shade_named("Dune")))
  expect not is_allowed("ann", db => db.shades.put("sand", shade_named("Dune")))
  expect not is_allowed("sam", Role.staff.rank(), db => db.shades.remove("sand"))
}

test "no change makes a new pair of names that count as one, but a saved pair can stay" {
  (staff, twin) = (Role.staff.rank(), Product { brand: "Aurèlle", name: "Silk" })
  expect not is_allowed("sam", staff, db => db.products.put("twin", twin))
  expect not is_allowed("sam", staff, db => db.shades.put("twin", shade_named("Sänd")))

  var before = sample_state()
  before.shades.insert("twin", shade_named("Sänd"))
  before.shades.insert("dune", shade_named("Dune"))
  retired = Shade { ..shade_named("Sänd"), is_retired: true }
  expect is_allowed_from(before, "sam", staff, db => db.shades.put("twin", retired))
  expect is_allowed_from(before, "sam", staff, db => db.shades.put("twin", shade_named("Straw")))
  expect not is_allowed_from(before, "sam", staff, db => db.shades.put("dune", shade_named("Sànd")))
}

test "only a customer can change their own shades" {
  list = ShadeList { shade_ids: ["sand"] }
  expect is_allowed("ann", db => db.shade_lists.put("ann", Private("ann", list)))
  expect not is_allowed("ann", db => db.shade_lists.put("ann", Private("bo", list)))
  expect not is_allowed("sam", Role.admin.rank(), db => {
    db.shade_lists.put("ann", Private(each("ann", "sam"), list))
  })
}

test "a bottle is listed by its owner, and its owner and shade never change" {
  expect is_allowed("ann", db => db.bottles.put("new", anns_bottle()))
  expect not is_allowed("bo", db => db.bottles.put("new", anns_bottle()))
  expect not is_allowed("bo", db => db.bottles.put("bottle", Bottle {
    ..anns_bottle(),
    owner_id: "bo",
  }))

  expect not is_allowed("ann", db => db.bottles.put("bottle", Bottle {
    ..anns_bottle(),
    shade_id: "dune",
  }))

  expect not is_allowed("ann", db => db.bottles.remove("bottle"))
}

test "only its owner withdraws a bottle, and only staff take one down" {
  (withdrawn, removed) =
    (Bottle { ..anns_bottle(), place: :withdrawn }, Bottle { ..anns_bottle(), place: :removed })
  expect is_allowed("ann", db => db.bottles.put("bottle", withdrawn))
  expect not is_allowed("bo", db => db.bottles.put("bottle", withdrawn))
  expect is_allowed("sam", Role.staff.rank(), db => db.bottles.put("bottle", removed))
  expect not is_allowed("bo", db => db.bottles.put("bottle", removed))
}

test "a customer asks in their own name, for someone else's bottle that's on the shelf" {
  expect is_allowed("di", db => db.asks.put("new", ask_by("di", :waiting)))
  expect not is_allowed("bo", db => db.asks.put("new", ask_by("di", :waiting)))
  expect not is_allowed("ann", db => db.asks.put("new", ask_by("ann", :waiting)))
  expect not is_allowed("ann", db => db.asks.put("bo", ask_by("di", :declined)))
  expect not is_allowed("bo", db => db.asks.remove("bo"))
  expect not is_allowed("sam", Role.staff.rank(), db => {
    db.bottles.put("bottle", Bottle { ..anns_bottle(), place: :removed })
    db.asks.put("new", ask_by("sam", :waiting))
  })
}

test "an ask only offers the asker's own bottle from the shelf, and its offer never changes" {
  var before = sample_state()
  (owner_id, place) = (each("di", "bo"), each(Place.on_shelf, Place.withdrawn))
  before.bottles.insert("offered", Bottle { ..anns_bottle(), owner_id, place })
  is_saved = is_allowed_from(before, "di", db => {
    db.asks.put("new", Ask { ..ask_by("di", :waiting), offered_id: "offered" })
  })

  expect is_saved == (owner_id == "di" and place is :on_shelf)
  expect not is_allowed_from(before, "bo", db => {
    db.asks.put("bo", Ask { ..ask_by("bo", :retracted), offered_id: "offered" })
  })
}

test "of all the customers, only the asker retracts an ask, and only the owner declines it" {
  user_id = each("ann", "bo", "cy")
  expect is_allowed(user_id, db => db.asks.put("bo", ask_by("bo", :retracted))) == (user_id == "bo")
  expect is_allowed(user_id, db => db.asks.put("bo", ask_by("bo", :declined))) == (user_id == "ann")
}

test "only the owner promises a bottle, and only its two people call the swap off" {
  user_id = each("ann", "bo", "cy")
  expect is_allowed(user_id, db => force_promise(edit db, "bo")) == (user_id == "ann")
  expect is_allowed_from(
    promised_to_bo(),
    user_id,
    db => force_move(edit db, "bo", :called_off, :on_shelf),
  ) == (user_id != "cy")
}

test "a bottle is promised to only one person" {
  expect not is_allowed_from(promised_to_bo(), "ann", db => force_promise(edit db, "cy"))
  expect not is_allowed_from(promised_to_bo(), "ann", db => db.bottles.put("bottle", anns_bottle()))
  expect not is_allowed("ann", db => {
    force_promise(edit db, "bo")
    force_promise(edit db, "cy")
  })
}

test "an accepted ask gets a code, which never changes" {
  expect not is_allowed("ann", db => force_move(edit db, "bo", :promised, :promised_to("bo")))
  expect not is_allowed_from(promised_to_bo(), "ann", db => db.codes.put("bo", Private("bo", Code {
    text: "other",
  })))
}

test "a code is never saved for a second swap, however it's spelled" {
  var before = promised_to_bo()
  before.codes.put("bo", Private("bo", Code { text: "K7M-4QX" }))
  force_move(edit before, "bo", :called_off, :on_shelf)
  (text, is_new) = each(("K7M-4QY", true), ("K7M-4QX", false), ("k7m4qx", false))
  is_saved = is_allowed_from(before, "ann", db => {
    force_move(edit db, "cy", :promised, :promised_to("cy"))
    db.codes.put("cy", Private("cy", Code { text }))
  })

  expect is_saved == is_new
}

test "a code is only made for the ask that's being accepted" {
  code = Code { text: "K7M-4QX" }
  expect not is_allowed("ann", db => db.codes.put("bo", Private("bo", code)))
  expect not is_allowed("ann", db => {
    force_move(edit db, "bo", :promised, :promised_to("bo"))
    db.codes.put("bo", Private("cy", code))
  })
}

test "only staff record what happens at the counter, one step at a time" {
  (staff, user_id) = (Role.staff.rank(), each("ann", "bo"))
  var db = promised_to_bo()
  expect not is_allowed_from(
    db,
    "sam",
    staff,
    next => next.asks.put("bo", ask_by("bo", :collected)),
  )
  for stage in [Stage.at_counter, Stage.collected] {
    expect not is_allowed_from(db, user_id, next => next.asks.put("bo", ask_by("bo", stage)))
    expect is_allowed_from(db, "sam", staff, next => next.asks.put("bo", ask_by("bo", stage)))
    db.asks.put("bo", ask_by("bo", stage))
  }

  expect not is_allowed_from(
    db,
    "sam",
    staff,
    next => force_move(edit next, "bo", :called_off, :on_shelf),
  )
}

test "a bottle leaves the counter in one of three ways, and only staff record it" {
  from = each(Stage.at_counter, Stage.to_give_back, Stage.collected, Stage.returned, Stage.cleared)
  (to, needed) = each(
    (Stage.collected, Stage.at_counter),
    (Stage.returned, Stage.to_give_back),
    (Stage.cleared, Stage.to_give_back),
  )

  var before = promised_to_bo()
  force_move(
    edit before,
    "bo",
    from,
    if from.holds_bottle() { :promised_to("bo") } else { :withdrawn },
  )
  moved = Ask { ..ask_by("bo", to), changed_at: Moment.epoch() + 1h }
  for (user_id, role) in [("ann", 0), ("bo", 0), ("sam", Role.staff.rank())] {
    is_saved = is_allowed_from(before, user_id, role, db => db.asks.put("bo", moved))
    expect is_saved == (from == needed and user_id == "sam")
  }
}

test "only staff undo a check-in, and each undo is counted" {
  var before = promised_to_bo()
  from = each(Stage.at_counter, Stage.collected)
  before.asks.put("bo", ask_by("bo", from))
  undone = Ask { ..ask_by("bo", :promised), undos: each(0, 1, 2) }
  for (user_id, role) in [("ann", 0), ("bo", 0), ("sam", Role.staff.rank())] {
    is_saved = is_allowed_from(before, user_id, role, db => db.asks.put("bo", undone))
    expect is_saved == (from is :at_counter and undone.undos == 1 and user_id == "sam")
  }
}

test "an undo can't change the swap's code" {
  var before = promised_to_bo()
  before.asks.put("bo", ask_by("bo", :at_counter))
  expect not is_allowed_from(before, "sam", Role.staff.rank(), db => {
    db.asks.put("bo", Ask { ..ask_by("bo", :promised), undos: 1 })
    db.codes.put("bo", Private("bo", Code { text: "other" }))
  })
}

// As `is_allowed_from`, for an edit by staff. `state_for` is given the id of a disabled account.
fn is_allowed_with_disabled(state_for: fn(Text) -> State, make_edit: fn(edit State)) -> Bool {
  var tx = saved_state.fake_tx("sam", Moment.epoch(), Role.staff.rank())
  id = members.add_account(edit tx, "left@example.com", members.no_password(), database).id
  members.disable(edit tx, id, members.allowed_by_app(), database)
  before = state_for(id)
  var after = copy before
  make_edit(edit after)
  saved_state.run_rules(before, after, edit tx)
  tx.broken_rule is none
}

test "a swap that's called off frees its bottle, unless the owner is disabled" {
  (is_disabled, place) = (each(true, false), each(Place.on_shelf, Place.removed))
  is_saved = is_allowed_with_disabled(
    disabled_id => {
      var db = promised_to_bo()
      if is_disabled {
        _ = db.bottles.update("bottle", it => { it.owner_id = disabled_id })
      }

      db
    },
    db => {
      db.asks.put("bo", ask_by("bo", :called_off))
      _ = db.bottles.update("bottle", it => { it.place = place })
    },
  )

  expect is_saved == (place == if is_disabled { :removed } else { :on_shelf })
}

test "a bottle can't be tied to an ask that was accepted for another" {
  var before = promised_to_bo()
  before.bottles.insert("other", anns_bottle())
  expect not is_allowed_from(before, each("ann", "bo", "cy"), db => {
    db.bottles.put("other", Bottle { ..anns_bottle(), place: :promised_to("bo") })
  })
}

test "a swap that falls through lets go of its bottle" {
  (from, to, place) = each(
    (Stage.promised, Stage.called_off, Place.on_shelf),
    (Stage.promised, Stage.turned_away, Place.removed),
    (Stage.at_counter, Stage.to_give_back, Place.withdrawn),
  )

  var before = promised_to_bo()
  before.asks.put("bo", ask_by("bo", from))
  for tried in [Place.on_shelf, Place.removed, Place.withdrawn, Place.promised_to("bo")] {
    is_saved =
      is_allowed_from(before, "sam", Role.staff.rank(), db => force_move(edit db, "bo", to, tried))
    expect is_saved == (tried == place)
  }
}

test "staff only take back the ask of someone who is disabled" {
  is_disabled = each(true, false)
  is_saved = is_allowed_with_disabled(
    disabled_id => {
      var db = sample_state()
      if is_disabled { db.asks.put("bo", ask_by(disabled_id, :waiting)) }
      db
    },
    db => {
      _ = db.asks.update("bo", it => { it.stage = :retracted })
    },
  )

  expect is_saved == is_disabled
}

// ## Trades

// Bo has listed a bottle too, and his ask offers it.
fn with_offer() -> State {
  var db = sample_state()
  db.bottles.insert("bo's", Bottle { ..anns_bottle(), owner_id: "bo" })
  db.asks.put("bo", Ask { ..ask_by("bo", :waiting), offered_id: "bo's" })
  db
}

fn anns_ask(stage: Stage) -> Ask { Ask { ..ask_by("ann", stage), bottle_id: "bo's" } }

// Saves Bo's swap in a trade, with none of the checks. The next does the same for Ann's.
fn force_bos_side(edit db: State, stage: Stage) {
  force_side(edit db, "bo", Ask { ..ask_by("bo", stage), offered_id: "bo's", tied_to: "ann" })
}

fn force_anns_side(edit db: State, stage: Stage) {
  force_side(edit db, "ann", Ask { ..anns_ask(stage), tied_to: "bo" })
}

fn force_side(edit db: State, id: Str, ask: Ask) {
  place: Place = match ask.stage {
    :called_off => :on_shelf
    :turned_away => :removed
    :to_give_back => :withdrawn
    else => :promised_to(id)
  }

  db.asks.put(id, ask)
  _ = db.bottles.update(ask.bottle_id, it => { it.place = place })
  if not db.codes.has(id) { db.codes.put(id, Private(id, Code { text: id })) }
}

fn force_trade(edit db: State, bos: Stage = :promised, anns: Stage = :promised) {
  force_bos_side(edit db, bos)
  force_anns_side(edit db, anns)
}

test "a trade's bottles are promised together, by the owner who was offered one" {
  user_id = each("ann", "bo", "cy")
  expect is_allowed_from(with_offer(), user_id, db => force_trade(edit db)) == (user_id == "ann")
  expect not is_allowed_from(with_offer(), user_id, db => force_bos_side(edit db, :promised))
  expect not is_allowed_from(with_offer(), user_id, db => force_anns_side(edit db, :promised))
}

test "nobody trades for a bottle that wasn't offered, has left the shelf, or was given for free" {
  var before = with_offer()
  match each(0..3) {
    0 => {
      before.bottles.insert("spare", Bottle { ..anns_bottle(), owner_id: "bo" })
      _ = before.asks.update("bo", it => { it.offered_id = "spare" })
    }
    1 => _ = before.bottles.update("bo's", it => { it.place = :withdrawn })
    else => force_side(edit before, "bo", Ask { ..ask_by("bo", :promised), offered_id: "bo's" })
  }

  expect not is_allowed_from(before, "ann", db => {
    force_trade(edit db)
    _ = db.asks.update("bo", it => { it.offered_id = before.asks.get("bo")?.offered_id })
  })
}

test "an ask is only replaced by its asker's side of a trade" {
  var before = with_offer()
  before.asks.insert("earlier", anns_ask(each(Stage.waiting, Stage.declined)))
  is_trading = each(true, false)
  is_saved = is_allowed_from(before, "ann", db => {
    db.asks.put("earlier", anns_ask(:replaced))
    if is_trading { force_trade(edit db) }
  })

  expect is_saved == is_trading
}

// Whether staff may take a trade's two swaps from one pair of stages to another.
fn may_take_trade(from: (Stage, Stage), to: (Stage, Stage)) -> Bool {
  var before = with_offer()
  force_trade(edit before, from.0, from.1)
  is_allowed_from(before, "sam", Role.staff.rank(), db => force_trade(edit db, to.0, to.1))
}

test may_take_trade {
  (:promised, :promised), (:at_counter, :promised)        => true
  (:promised, :promised), (:called_off, :called_off)      => true
  (:promised, :promised), (:called_off, :promised)        => false
  (:promised, :promised), (:promised, :turned_away)       => false
  (:at_counter, :promised), (:to_give_back, :turned_away) => true
  (:at_counter, :promised), (:at_counter, :called_off)    => false
  (:at_counter, :promised), (:collected, :promised)       => false
  (:at_counter, :promised), (:collected, :called_off)     => false
  (:at_counter, :at_counter), (:collected, :at_counter)   => true
  (:at_counter, :at_counter), (:unclaimed, :at_counter)   => false
  (:at_counter, :at_counter), (:collected, :to_give_back) => false
  (:collected, :at_counter), (:collected, :unclaimed)     => true
  (:collected, :at_counter), (:collected, :to_give_back)  => false
}

test "a trade's check-in can't be undone once its other bottle is collected" {
  var before = with_offer()
  other = each(Stage.promised, Stage.at_counter, Stage.collected)
  force_trade(edit before, :at_counter, other)
  is_saved = is_allowed_from(before, "sam", Role.staff.rank(), db => {
    _ = db.asks.update("bo", it => {
      it.stage = :promised
      it.undos = 1
    })
  })

  expect is_saved == (other is not :collected)
}

test "a trade can't be untied, and a gift can't be left unclaimed" {
  var traded = with_offer(), given = promised_to_bo()
  force_trade(edit traded)
  expect not is_allowed_from(traded, "sam", Role.staff.rank(), db => {
    force_trade(edit db, :at_counter, :at_counter)
    for id in ["ann", "bo"] {
      _ = db.asks.update(id, it => { it.tied_to = none })
    }
  })

  given.asks.put("bo", ask_by("bo", :at_counter))
  expect not is_allowed_from(
    given,
    "sam",
    Role.staff.rank(),
    db => db.asks.put("bo", ask_by("bo", :unclaimed)),
  )
}
