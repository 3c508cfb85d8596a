// The bottles that a customer can ask for, scored for them. Nothing here says whose they are.
import server/backend { Staff, User }
import ./access
import ./catalog { ShadeLabel }
import ./matching { Twins, score_by_the_brief }
import ./my_asks { OwnAsk }
import ./rows/bottles { Bottle }
import ./state { State }

pub data Listing {
  key id: Text,
  shade: ShadeLabel,
  note: Text,
  listed_at: Moment,
  score: Int,
  is_my_shade: Bool,
  has_asked: Bool,
}

// `count` of the people in a score wear this one of the viewer's shades.
pub data Link { shade: ShadeLabel, count: Int }

// `listing` is none for the viewer's own bottle, and for one that has left the shelf.
pub data BottlePage {
  shade: ShadeLabel,
  is_mine: Bool,
  listing: Listing?,
  links: List<Link>,
  ask: OwnAsk?,
}

// Gives the viewer's own shades first, then the highest scores, and then the newest.
export query list(user: User, db: State) -> List<Listing> {
  claim if succeeds {
    every listing in result { is_scored_right(db, user.id, listing) }
  }

  (twins, own_shades) = (matching.twins_of(db, user.id), access.own_shades(db, user))
  var listings = List<Listing>()
  for (id, saved) in access.offered_bottles(db, user) {
    invariant every listing in listings { is_scored_right(db, user.id, listing) }

    prove twins.score(saved) == score_by_the_brief(db, user.id, saved)
    listings.push(listing_of(db, user, twins, own_shades, id, saved))
  }

  listings.reverse()
  listings.sorted_by(listing => (not listing.is_my_shade, -listing.score))
}

export query bottle(user: User, db: State, id: Text) -> BottlePage {
  claim if succeeds and result.listing is some(listing) { is_scored_right(db, user.id, listing) }

  saved = access.any_bottle(db, id)
  (shade, is_mine) = (catalog.label(db, saved.shade_id), access.owns(user, saved))
  ask = my_asks.for_bottle(db, user, id)
  if not access.is_offered_to(user, saved) {
    return BottlePage { shade, is_mine, listing: none, links: [], ask }
  }

  (twins, own_shades) = (matching.twins_of(db, user.id), access.own_shades(db, user))
  links = own_shades.map(shade_id => Link {
    shade: catalog.label(db, shade_id),
    count: twins.score_through(saved, shade_id),
  })

  BottlePage {
    shade,
    is_mine,
    listing: listing_of(db, user, twins, own_shades, id, saved),
    links: links.filter(link => link.count > 0).sorted_by(link => -link.count),
    ask,
  }
}

// For a listing that shouldn't be there. Staff do this without learning whose it is.
export mutation take_down(_: Staff, edit db: State, id: Text) {
  saved = access.any_bottle(db, id)
  saved.check_on_shelf()
  db.bottles.put(id, Bottle { ..saved, place: :removed })
}

fn listing_of(
  db: State,
  user: User,
  twins: Twins,
  own_shades: [Text],
  id: Str,
  saved: Bottle,
) -> Listing {
  claim if succeeds { result.id == id and result.score == twins.score(saved) }

  Listing {
    id,
    shade: catalog.label(db, saved.shade_id),
    note: saved.note,
    listed_at: saved.listed_at,
    score: twins.score(saved),
    is_my_shade: own_shades.has(saved.shade_id),
    has_asked: access.standing_ask(db, user, id) is not none,
  }
}

spec fn is_scored_right(db: State, viewer_id: Str, listing: Listing) -> Bool {
  db.bottles.row(listing.id) is some(saved)
    and listing.score == score_by_the_brief(db, viewer_id, saved)
}
