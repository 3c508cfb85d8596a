// Runs generated steps on both the server and a plain model, which is written from NOTES.md and
// shares no code with it. After each step, it compares what everyone is shown.
import calls { ExportCall, Seen }
import server/scenarios { Reply, TestClient, kill, start }
import ./counter
import ./main { play }
import ./my_asks { AskStatus }
import ./my_bottles
import ./my_shades
import ./people
import ./shelf
import ./swaps { Ticket }
import ./helpers/accounts { id_of, joined, signed_in }
import ./helpers/cast { stock_catalog }

// With so few of each, steps often meet.
type Person = ann | bo | cy | di
type Tone = sand | honey | n2
type Pick = Int where 0 <= it < 12  // This picks one of the bottles or asks so far.

type AskStep =
  | retract
  | decline
  | accept
  | trade
  | call_off
  | check_in
  | undo
  | turn_away
  | hand_over
  | end
  | give_back
  | clear

type Step =
  | wear(Person, Tone, Bool)
  | list(Person, Tone)
  | withdraw(Person, Pick)
  | take_down(Pick)
  | ask(Person, Pick)
  | offer(Person, wanted: Pick, offered: Pick)
  | own_offer(wanted: Pick, offered: Pick)  // The offered bottle's owner makes this one.
  | try_step(Person, Pick, AskStep)
  | allowed_step(Pick)  // Chance alone would seldom take a swap to its end.
  | press_offline       // Each step that's allowed now is pressed, and held up on its way.
  | arrive(Pick)        // One of those reaches the server.
  | switch_account(Person)
  | restart

type Steps = List<Step> where it.size <= 24

data PlainBottle { id: Text, owner: Person, tone: Tone, is_gone: Bool = false }

// `status` is none once it's taken back or replaced, and stays `waiting` whatever becomes of the
// bottle. `offered` is a bottle, and `other` is the other ask of a trade. Times are `Model.now`.
data PlainAsk {
  id: Text,
  bottle: Int,
  asker: Person,
  status: AskStatus?,
  code: Text = "",
  offered: Int? = none,
  other: Int? = none,
  moved_at: Int = 0,
  undone_at: Int = 0,
}

data Model {
  worn: Set<(Person, Tone)> = Set(),
  disabled: Set<Person> = Set(),
  bottles: List<PlainBottle> = [],
  asks: List<PlainAsk> = [],
  drawer: Set<Text> = Set(),  // The ids of the asks whose bottles the counter has.
  now: Int = 0,               // How many times an ask has moved.
}

data Press { who: Person, at: Int, step: AskStep, pressed_at: Int, call: ExportCall<()> }

// ## The model

fn Model.has_ask_at(self, bottle: Int, status: AskStatus) -> Bool {
  @asks.any(ask => ask.bottle == bottle and ask.status == some(status))
}

fn Model.is_on_shelf(self, bottle: Int) -> Bool {
  not @bottles[bottle].is_gone and not @has_ask_at(bottle, :promised)
}

fn Model.has_listed(self, who: Person, tone: Tone) -> Bool {
  for at, bottle in @bottles {
    could_go_back = not bottle.is_gone or @asks.any(ask => ask.bottle == at and @may_undo(ask))
    if bottle.owner == who and bottle.tone == tone and could_go_back { return true }
  }

  false
}

fn Model.may_undo(self, ask: PlainAsk) -> Bool {
  ask.status == some(:at_counter)
    and not (ask.other is some(other) and @asks[other].status == some(:collected))
}

fn Model.may_ask(self, who: Person, bottle: Int) -> Bool {
  is_standing = @asks.any(ask => {
    ask.bottle == bottle and ask.asker == who and ask.status is not none | some(:called_off)
  })

  @is_on_shelf(bottle) and @bottles[bottle].owner != who and not is_standing
}

// The counter's steps are taken by staff, so `who` doesn't matter to those.
fn Model.allows(self, who: Person, at: Int, step: AskStep) -> Bool {
  ask = @asks[at]
  is_here = not @disabled.has(who)
  (is_asker, is_owner) =
    (is_here and who == ask.asker, is_here and who == @bottles[ask.bottle].owner)
  other = if ask.other is some(other_at) { @asks[other_at].status } else { none }
  match (ask.status, step) {
    (some(:waiting), :retract) => is_asker
    (some(:waiting), :decline) => is_owner
    (some(:waiting), :accept) => is_owner and @is_on_shelf(ask.bottle)
    (some(:waiting), :trade) => is_owner
      and @is_on_shelf(ask.bottle)
      and ask.offered is some(offered)
      and @is_on_shelf(offered)
    (some(:promised), :call_off) => (is_asker or is_owner) and other != some(:at_counter)
    (some(:promised), :check_in | :turn_away | :end) => true
    (some(:at_counter), :hand_over) => other != some(:promised)
    (some(:at_counter), :undo) => @may_undo(ask)
    (some(:at_counter), :end) => other != some(:collected)
    (some(:at_counter), :clear) => other == some(:collected)
    (some(:returned), :give_back | :clear) => @drawer.has(ask.id)
    else => false
  }
}

fn Model.allowed_steps(self) -> List<(Person, Int, AskStep)> {
  var allowed = List<(Person, Int, AskStep)>()
  for at in 0..@asks.size {
    for step in AskStep.all {
      if Person.all.first_where(who => @allows(who, at, step)) is some(who) {
        allowed.push((who, at, step))
      }
    }
  }

  allowed
}

// Whether something that has happened since the press rules it out.
fn Model.is_too_late(self, press: Press) -> Bool {
  ask = @asks[press.at]
  both = [copy ask, copy @asks[ask.other else press.at]]
  match press.step {
    :undo | :end | :clear => both.any(swap => swap.moved_at > press.pressed_at)
    :call_off => both.any(swap => swap.undone_at > press.pressed_at)
    else => ask.undone_at > press.pressed_at
  }
}

fn Model.move_ask(edit self, at: Int, step: AskStep) {
  status: AskStatus? = match step {
    :retract => none
    :decline => :declined
    :accept | :trade | :undo => :promised
    :end if @asks[at].status == some(:at_counter) => :returned
    :call_off | :end => :called_off
    :check_in => :at_counter
    :turn_away => :turned_away
    :hand_over => :collected
    :clear if @asks[at].status == some(:at_counter) => :unclaimed
    :give_back | :clear => :returned
  }

  @now += 1
  @asks[at].status = status
  @asks[at].moved_at = @now
  if step is :undo { @asks[at].undone_at = @now }
  if step is :check_in { @drawer.add(@asks[at].id) }
  if step is :undo | :hand_over | :give_back | :clear { @drawer.swap_remove(@asks[at].id) }
  edit bottle = @bottles[@asks[at].bottle]
  if step is :undo { bottle.is_gone = false }
  if step is :check_in | :turn_away
      or (status == some(:called_off) and @disabled.has(bottle.owner)) {
    bottle.is_gone = true
  }
}

// Adds the owner's side of a trade.
fn Model.tie(edit self, at: Int, new_id: Text) {
  (owner, bottle) = (@bottles[@asks[at].bottle].owner, @asks[at].offered else panic("no offer"))
  for edit ask in @asks {
    if ask.asker == owner and ask.bottle == bottle and ask.status is some(:waiting | :declined) {
      ask.status = none
    }
  }

  @asks[at].other = @asks.size
  @asks.push(PlainAsk { id: new_id, bottle, asker: owner, status: :promised, other: at })
}

fn Model.disable(edit self, who: Person) {
  @disabled.add(who)
  for at in 0..@bottles.size {
    if @bottles[at].owner == who and @is_on_shelf(at) { @bottles[at].is_gone = true }
  }

  for edit ask in @asks {
    if ask.asker == who and ask.status == some(:waiting) { ask.status = none }
  }
}

// Counts the others who wear both the bottle's shade and one of `tones`.
fn Model.twins(self, viewer: Person, bottle: PlainBottle, tones: [Tone]) -> Int {
  Person.all.count(other => {
    other != viewer
      and other != bottle.owner
      and @worn.has((other, bottle.tone))
      and tones.any(tone => @worn.has((other, tone)))
  })
}

fn Model.status_shown(self, ask: PlainAsk) -> AskStatus? {
  if ask.status != some(:waiting) or @is_on_shelf(ask.bottle) { return ask.status }
  if @has_ask_at(ask.bottle, :promised) { :in_line } else { :gone }
}

fn PlainAsk.code_shown(self) -> Text? {
  if @status is some(:promised | :at_counter) { @code } else { none }
}

// ## The server beside it

data Shop {
  staff: TestClient,
  customers: List<TestClient>,
  shade_ids: List<Text>,
  model: Model,
  held_up: List<Press> = [],
}

fn Shop.take_step(edit self, step: Step) {
  match step {
    :wear(who, tone, is_worn) => {
      reply =
        @customers[Int(who)].post_call(Server.my_shades.set_worn(@shade_ids[Int(tone)], is_worn))
      is_clash = is_worn and @model.has_listed(who, tone)
      if not is_done(reply, not @model.disabled.has(who) and not is_clash) { return }
      if is_worn { @model.worn.add((who, tone)) } else { @model.worn.swap_remove((who, tone)) }
    }
    :list(who, tone) => {
      reply = @customers[Int(who)].post_call(Server.my_bottles.add(@shade_ids[Int(tone)], "", true))
      is_clash = @model.worn.has((who, tone))
      if not is_done(reply, not @model.disabled.has(who) and not is_clash) { return }
      @model.bottles.push(PlainBottle { id: reply.text_at(""), owner: who, tone })
    }
    :withdraw(who, pick) => {
      at = pick % @model.bottles.size
      reply = @customers[Int(who)].post_call(Server.my_bottles.withdraw(@model.bottles[at].id))
      is_allowed = @model.is_on_shelf(at) and @model.bottles[at].owner == who
      if is_done(reply, is_allowed) { @model.bottles[at].is_gone = true }
    }
    :take_down(pick) => {
      at = pick % @model.bottles.size
      reply = @staff.post_call(Server.shelf.take_down(@model.bottles[at].id))
      if is_done(reply, @model.is_on_shelf(at)) { @model.bottles[at].is_gone = true }
    }
    :ask(who, pick) => @ask(who, pick % @model.bottles.size, none)
    :offer(who, wanted, offered) =>
      @ask(who, wanted % @model.bottles.size, offered % @model.bottles.size)
    :own_offer(wanted, offered) =>
      @take_step(:offer(@model.bottles[offered % @model.bottles.size].owner, wanted, offered))
    :try_step(who, pick, ask_step) => @try_step(who, pick % @model.asks.size, ask_step)
    :allowed_step(pick) => {
      allowed = @model.allowed_steps()
      if allowed.is_empty() { return }
      (who, at, ask_step) = allowed[pick % allowed.size]
      @try_step(who, at, ask_step)
    }
    :press_offline => {
      @held_up =
        @model.allowed_steps().filter_map(((who, at, ask_step)) => @press(who, at, ask_step))
    }
    :arrive(pick) => {
      if @held_up.is_empty() { return }
      press = @held_up.remove(pick % @held_up.size)
      @deliver(press)
    }
    :switch_account(who) => {
      was_disabled = @model.disabled.has(who)
      _ = @staff.send(Server.people.set_disabled(id_of(@staff, who.name), not was_disabled))
      if not was_disabled { return @model.disable(who) }
      @model.disabled.swap_remove(who)
      @customers[Int(who)] = signed_in(who.name)
    }
    :restart => {
      kill()
      start([])
    }
  }
}

fn Shop.ask(edit self, who: Person, bottle: Int, offered: Int?) {
  offered_id = offered.map(at => @model.bottles[at].id)
  reply =
    @customers[Int(who)].post_call(Server.my_asks.ask(@model.bottles[bottle].id, "", offered_id))
  may_offer =
    offered.map(at => @model.bottles[at].owner == who and @model.is_on_shelf(at)) else true
  if not is_done(
    reply,
    not @model.disabled.has(who) and @model.may_ask(who, bottle) and may_offer,
  ) {
    return
  }

  @model.asks.push(PlainAsk {
    id: reply.text_at(""),
    bottle,
    asker: who,
    status: :waiting,
    offered,
  })
}

fn Shop.try_step(edit self, who: Person, at: Int, step: AskStep) {
  if @press(who, at, step) is some(press) { @deliver(press) }
}

// Makes the call that a page would send, from what it shows now.
fn Shop.press(self, who: Person, at: Int, step: AskStep) -> Press? {
  ask = @model.asks[at]
  swap = @staff.send(Server.counter.look_up(ask.code))
  undos = swap?.undos else 0
  call = match step {
    :retract => Server.my_asks.retract(ask.id)
    :decline => Server.my_bottles.decline(ask.id)
    :accept => Server.my_bottles.accept(ask.id)
    :trade => Server.my_bottles.trade(ask.id)
    :call_off => Server.swaps.call_off(ask.id, @ticket_shown(who, ask)?.total_undos else 0)
    :check_in => Server.counter.check_in(ask.code, undos)
    :turn_away => Server.counter.turn_away(ask.code, undos)
    :hand_over => Server.counter.hand_over(ask.code, undos)
    :give_back => Server.counter.give_back(ask.code, undos)
    :undo => Server.counter.undo_check_in(Seen.of(try swap))
    :end => Server.counter.end(Seen.of(try swap))
    :clear => Server.counter.clear(Seen.of(try swap))
  }

  Press { who, at, step, pressed_at: @model.now, call }
}

fn Shop.ticket_shown(self, who: Person, ask: PlainAsk) -> Ticket? {
  if @model.disabled.has(who) { return none }
  customer = @customers[Int(who)]
  tickets = customer.send(Server.my_asks.list()).filter_map(it => it.ticket)
    + customer.send(Server.my_bottles.list()).filter_map(it => it.ticket)
  tickets.first_where(ticket => ticket.ask_id == ask.id)
}

fn Shop.deliver(edit self, press: Press) {
  Press { who, at, step, .. } = press
  (customer, ask) = (@customers[Int(who)], copy @model.asks[at])
  sender = if step is :retract | :decline | :accept | :trade | :call_off {
    customer
  } else {
    @staff
  }

  is_allowed = @model.allows(who, at, step) and not @model.is_too_late(press)
  if not is_done(sender.post_call(press.call), is_allowed) { return }
  @model.move_ask(at, step)
  if step is :call_off | :turn_away | :end and ask.other is some(other) {
    @model.move_ask(other, :end)
  }

  if step is not :accept | :trade { return }

  tickets = customer.send(Server.my_bottles.list()).filter_map(bottle => bottle.ticket)
  @record_code(at, tickets.first_where(ticket => ticket.ask_id == ask.id)?.code)
  if step is :trade {
    own_side = copy customer.send(Server.my_asks.list())[0]
    @model.tie(at, own_side.id)
    @record_code(@model.asks.size - 1, own_side.ticket?.code)
  }
}

fn Shop.record_code(edit self, at: Int, shown: Text?) {
  code = shown else panic("no code")
  expect @model.asks.all(other => other.code != code)
  @model.asks[at].code = code
}

// A refusal has to be the export's own, and not the 500 of a broken rule.
fn is_done(reply: Reply, is_allowed: Bool) -> Bool {
  expect if is_allowed { reply.status() == 200 } else { 400 <= reply.status() < 500 }
  is_allowed
}

fn Shop.compare_shelf(self, who: Person) {
  (customer, own) = (@customers[Int(who)], Tone.all.filter(tone => @model.worn.has((who, tone))))
  var on_shelf = List<PlainBottle>()
  for at, bottle in reverse @model.bottles {
    if @model.is_on_shelf(at) and bottle.owner != who { on_shelf.push(bottle) }
  }

  on_shelf.sort_by(bottle => (not own.has(bottle.tone), -@model.twins(who, bottle, own)))
  expect customer.send(Server.shelf.list()).map(it => (it.id, it.score))
    == on_shelf.map(bottle => (bottle.id, @model.twins(who, bottle, own)))

  in_return = on_shelf.filter(bottle => {
    @model.asks.any(ask => {
      ask.status == some(:waiting)
        and ask.offered.map(at => @model.bottles[at].id) == bottle.id
        and @model.bottles[ask.bottle].owner == who
        and @model.is_on_shelf(ask.bottle)
    })
  })

  expect customer.send(Server.shelf.offers()).map(it => (it.id, it.score, it.is_my_shade)).sorted()
    == in_return.map(it => (it.id, @model.twins(who, it, own), own.has(it.tone))).sorted()

  var counts_by_tone = Map<Tone, (Int?, List<(Text, Int)>)>()
  for bottle in on_shelf {
    split = own.map(tone => (@shade_ids[Int(tone)], @model.twins(who, bottle, [tone])))
    page = customer.send(Server.shelf.bottle(bottle.id))
    links = page.links.map(link => (link.shade.id, link.count)).sorted()
    expect links == split.filter(((_, count)) => count > 0).sorted()

    // Any difference between two bottles of one shade would be a clue to their owners' lists.
    counts = (page.listing?.score, links)
    expect counts_by_tone.get_or_insert(bottle.tone, counts) == counts
  }
}

fn Shop.compare_swaps(self, who: Person) {
  customer = @customers[Int(who)]
  made = @model.asks.reversed().filter(ask => ask.asker == who and ask.status is not none)
  expect customer.send(Server.my_asks.list()).map(it => (it.id, some(it.status), it.ticket?.code))
    == made.map(ask => (ask.id, @model.status_shown(ask), ask.code_shown()))
  expect customer.send(Server.my_asks.list())
      .map(it => (it.trade?.giving.id, it.ticket?.other_code))
    == made.map(ask => (@other_shade(ask), @other_code(ask)))

  own_bottles = customer.send(Server.my_bottles.list())
  expect own_bottles.map(it => it.id)
    == @model.bottles.reversed().filter(bottle => bottle.owner == who).map(bottle => bottle.id)
  for shown in own_bottles {
    received = @model.asks.filter(ask => @model.bottles[ask.bottle].id == shown.id)
    in_hand =
      received.first_where(ask => ask.status == some(:promised) or @model.drawer.has(ask.id))
    expect shown.ticket?.code == in_hand?.code
    expect shown.asks.map(it => (it.id, it.offer?.is_available))
      == received
        .filter(ask => ask.status == some(:waiting))
        .map(ask => (ask.id, ask.offered.map(at => @model.is_on_shelf(at))))
    if in_hand is some(ask) {
      expect (shown.trade?.getting.id, shown.ticket?.other_code)
        == (@other_shade(ask), @other_code(ask))
    }
  }
}

fn Shop.other_shade(self, ask: PlainAsk) -> Text? {
  @shade_ids[Int(@model.bottles[@model.asks[try ask.other].bottle].tone)]
}

// A trade's ticket has both codes, while both swaps are under way.
fn Shop.other_code(self, ask: PlainAsk) -> Text? {
  _ = try ask.code_shown()
  @model.asks[try ask.other].code_shown()
}

fn Shop.compare_counter(self) {
  overview = @staff.send(Server.counter.overview())
  on_screen = @model.asks.filter(ask => ask.status == some(:promised) or @model.drawer.has(ask.id))
  expect overview.under_way.map(swap => (swap.id, swap.owner, swap.stage is :promised)).sorted()
    == on_screen
      .map(ask => {
        (ask.id, Text(@model.bottles[ask.bottle].owner.name), not @model.drawer.has(ask.id))
      })
      .sorted()
  expect overview.under_way.sorted_by(swap => swap.id).map(swap => swap.traded_for?.shade.id)
    == on_screen.map(ask => @other_shade(ask))
  expect overview.collected == @model.asks.count(ask => ask.status == some(:collected))
}

// These come before anyone picks their shades, which could have them refused.
const first_bottles: List<Step> = [:list(:ann, :sand), :list(:bo, :n2)]

// Ann has promised her bottle to Bo, and Cy is in line for it. Ann has asked for Bo's.
const gift_opening: List<Step> = [
  :ask(:bo, 0),
  :ask(:cy, 0),
  :ask(:ann, 1),
  :try_step(:ann, 0, :accept),
]

// Ann and Bo have each offered their bottle for the other's, and Cy has asked for Bo's.
const offers: List<Step> = [:own_offer(0, 1), :own_offer(1, 0), :ask(:cy, 1)]

// Ann trades, both bottles come in, and Bo collects. A test takes none, some or all of these steps.
const trading: List<Step> = [
  :try_step(:ann, 0, :trade),
  :try_step(:ann, 3, :check_in),
  :try_step(:ann, 0, :check_in),
  :try_step(:ann, 0, :hand_over),
]

type Progress = Int where 0 <= it <= 4

test "the server agrees with a plain model" (outfits: [[Bool; 3]; 4], steps: Steps) with scenarios {
  set_time_limit(5m)
  compare_after_each(outfits, gift_opening + steps)
}

test "the server agrees with the model from any point in a trade" (
  outfits: [[Bool; 3]; 4],
  progress: Progress,
  steps: Steps,
) with scenarios {
  set_time_limit(5m)
  compare_after_each(outfits, offers + trading[..progress] + steps)
}

// Ann tries to tick her bottle's shade while it's held, and it then goes back on the shelf.
test "the server agrees with the model after a check-in is undone" (
  outfits: [[Bool; 3]; 4],
  progress: Progress,
  steps: Steps,
) with scenarios {
  set_time_limit(5m)
  undoing: List<Step> = [
    :try_step(:ann, 0, :check_in),
    :wear(:ann, :sand, true),
    :try_step(:ann, 0, :undo),
    :try_step(:bo, 0, :call_off),
  ]

  compare_after_each(outfits, gift_opening + undoing[..progress] + steps)
}

// Everything is pressed on a gift or a trade, and Ann's bottle then has a check-in undone. There
// are up to ten presses, and each has a turn at arriving first.
test "the server agrees with the model about presses that an undo overtakes" with scenarios {
  set_time_limit(5m)
  check_in: List<Step> = [:try_step(:ann, 0, :check_in)]
  opening = match each(0..3) {
    0 => gift_opening
    1 => gift_opening + check_in
    else => offers + trading[..each(1..=3)]
  }

  var steps = opening + [Step.press_offline] + check_in + [Step.try_step(:ann, 0, :undo)]
  if each(false, true) { steps += check_in }
  steps.push(:arrive(each(0..10)))
  steps += List.filled(9, Step.arrive(0))
  compare_after_each([[false; 3]; 4], steps)
}

fn compare_after_each(outfits: [[Bool; 3]; 4], steps: [Step]) {
  play(() => {
    shades = stock_catalog()
    var shop = Shop {
      staff: signed_in("admin"),
      customers: Person.all.map(who => joined(who.name)),
      shade_ids: [shades.sand, shades.honey, shades.n2],
      model: Model {},
    }

    for step in first_bottles { shop.take_step(step) }
    for who in Person.all {
      for tone in Tone.all {
        shop.take_step(:wear(who, tone, outfits[Int(who)][Int(tone)]))
      }
    }

    for step in steps {
      shop.take_step(step)
      shop.compare_counter()
      for who in Person.all {
        if shop.model.disabled.has(who) { continue }
        shop.compare_shelf(who)
        shop.compare_swaps(who)
      }
    }
  })
}
