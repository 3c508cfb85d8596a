// The bottles that a customer can ask for, scored for them. Nothing here says whose they are.
import server/backend { Staff, User }
import ./access
import ./catalog { ShadeLabel }
import ./matching { Twins, score_by_the_brief, share_of_score, worn_by }
import ./my_asks { OwnAsk }
import ./rows/bottles { Bottle }
import ./state { State }

pub data Listing {
  key id: Text,
  shade: ShadeLabel,
  note: Text,
  listed_at: Moment,
  score: Int,
  is_my_shade: Bool,
  has_asked: Bool,
}

// `count` of the people in a score wear this one of the viewer's shades.
pub data Link { shade: ShadeLabel, count: Int }

// `listing` is none for the viewer's own bottle, and for one that has left the shelf.
pub data BottlePage {
  shade: ShadeLabel,
  is_mine: Bool,
  listing: Listing?,
  links: List<Link>,
  ask: OwnAsk?,
}

// Gives the viewer's own shades first, then the highest scores, and then the newest.
export query list(user: User, db: State) -> List<Listing> {
  claim if catalog.is_whole(db) { succeeds }
  claim if succeeds {
    every listing in result { is_listed_right(db, user, listing) }
  }

  claim if succeeds {
    every (id, saved) in db.bottles.entries() {
      if belongs_on_shelf_of(user.id, saved) {
        any listing in result { listing.id == id }
      }
    }
  }

  // The order leaves no ties, so this also says that no bottle is listed twice.
  claim if succeeds {
    every later in 0..result.size {
      every earlier in 0..later { comes_before(result[earlier], result[later]) }
    }
  }

  twins = matching.twins_of(db, user)
  own_shades = access.own_shades(db, user)
  in_shelf_order(
    access.shelf_for(db, user)
      .map(((id, saved)) => listing_of(db, user, twins, own_shades, id, saved))
  )
}

fn in_shelf_order(oldest_first: [Listing]) -> List<Listing> {
  proved require every later in 0..oldest_first.size {
    every earlier in 0..later { oldest_first[earlier].id < oldest_first[later].id }
  }

  claim is_permutation(result, oldest_first)
  claim every later in 0..result.size {
    every earlier in 0..later { comes_before(result[earlier], result[later]) }
  }

  var listings = oldest_first.reversed()
  listings.sort_by(listing => (not listing.is_my_shade, -listing.score))
  listings
}

// The listings of the bottles that waiting asks offer the viewer. One that's off the shelf has
// none, since its owner may wear its shade by now. These aren't part of `my_bottles.list`, which
// every screen loads, and which is proved to take nothing from anyone else's shades.
export query offers(user: User, db: State) -> List<Listing> {
  claim if succeeds {
    every listing in result { is_listed_right(db, user, listing) }
  }

  offered = access.offered_in_return(db, user)
  if offered.is_empty() { return [] }
  (twins, own_shades) = (matching.twins_of(db, user), access.own_shades(db, user))
  offered.map(((id, saved)) => listing_of(db, user, twins, own_shades, id, saved))
}

export query bottle(user: User, db: State, id: Text) -> BottlePage {
  claim if catalog.is_whole(db) { succeeds == (db.bottles.row(id) is not none) }
  claim if succeeds and db.bottles.row(id) is some(found) {
    result.shade.id == found.shade_id
      and catalog.is_label(db, result.shade)
      and result.is_mine == (found.owner_id == user.id)
  }

  claim if succeeds and db.bottles.row(id) is some(found) {
    if belongs_on_shelf_of(user.id, found) {
      result.listing is some(listing)
        and listing.id == id
        and is_listed_right(db, user, listing)
        and are_linked_right(db, user.id, found, result.links)
    } else {
      result.listing is none and result.links.is_empty()
    }
  }

  saved = access.any_bottle(db, id)
  (shade, is_mine) = (catalog.label(db, saved.shade_id), access.owns(user, saved))
  ask = my_asks.for_bottle(db, user, id)
  if not access.is_on_shelf_for(user, saved) {
    return BottlePage { shade, is_mine, listing: none, links: [], ask }
  }

  (twins, own_shades) = (matching.twins_of(db, user), access.own_shades(db, user))
  BottlePage {
    shade,
    is_mine,
    listing: listing_of(db, user, twins, own_shades, id, saved),
    links: links_of(db, twins, own_shades, saved),
    ask,
  }
}

fn links_of(db: State, twins: Twins, own_shades: [Text], saved: Bottle) -> List<Link> {
  claim if every id in own_shades { catalog.has_label(db, id) } { succeeds }
  claim if succeeds {
    every link in result {
      own_shades.has(link.shade.id)
        and link.count == twins.score_through(saved, link.shade.id)
        and link.count > 0
    }
  }

  claim if succeeds {
    every id in own_shades {
      if twins.score_through(saved, id) > 0 {
        any link in result { link.shade.id == id }
      }
    }
  }

  claim if succeeds {
    every i in 1..result.size { result[i - 1].count >= result[i].count }
  }

  links = own_shades.map(shade_id => Link {
    shade: catalog.label(db, shade_id),
    count: twins.score_through(saved, shade_id),
  })

  prove every i in 0..links.size {
    links[i].shade.id == own_shades[i]
      and links[i].count == twins.score_through(saved, own_shades[i])
  }

  links.filter(link => link.count > 0).sorted_by(link => -link.count)
}

// For a listing that shouldn't be there. Staff do this without learning whose it is.
export mutation take_down(_: Staff, edit db: State, id: Text) {
  saved = access.any_bottle(db, id)
  saved.check_on_shelf()
  db.bottles.put(id, Bottle { ..saved, place: :removed })
}

fn listing_of(
  db: State,
  user: User,
  twins: Twins,
  own_shades: [Text],
  id: Str,
  saved: Bottle,
) -> Listing {
  claim succeeds == catalog.has_label(db, saved.shade_id)
  claim if succeeds {
    result.id == id
      and catalog.is_label(db, result.shade)
      and result.note == saved.note
      and result.listed_at == saved.listed_at
      and result.has_asked == (access.standing_ask(db, user, id) is not none)
      and result.shade.id == saved.shade_id
      and result.score == twins.score(saved)
      and result.is_my_shade == own_shades.has(saved.shade_id)
  }

  Listing {
    id,
    shade: catalog.label(db, saved.shade_id),
    note: saved.note,
    listed_at: saved.listed_at,
    score: twins.score(saved),
    is_my_shade: own_shades.has(saved.shade_id),
    has_asked: access.standing_ask(db, user, id) is not none,
  }
}

// ## What the shelf has to be
// These are only for proofs, and share no code with the functions above.

spec fn belongs_on_shelf_of(viewer_id: Str, saved: Bottle) -> Bool {
  saved.place is :on_shelf and saved.owner_id != viewer_id
}

// This names every field, so one that's added to carry more than a count won't compile.
spec fn is_listed_right(db: State, viewer: User, listing: Listing) -> Bool {
  Listing { id, shade, note, listed_at, score, is_my_shade, has_asked } = listing
  db.bottles.row(id) is some(saved)
    and belongs_on_shelf_of(viewer.id, saved)
    and shade.id == saved.shade_id
    and catalog.is_label(db, shade)
    and note == saved.note
    and listed_at == saved.listed_at
    and score == score_by_the_brief(db, viewer.id, saved)
    and is_my_shade == worn_by(db, viewer.id).has(saved.shade_id)
    and has_asked == (access.standing_ask(db, viewer, id) is not none)
}

// A newer bottle has a later id.
spec fn comes_before(first: Listing, second: Listing) -> Bool {
  if first.is_my_shade != second.is_my_shade { return first.is_my_shade }
  if first.score != second.score { return first.score > second.score }
  first.id > second.id
}

// The links are the viewer's shades that some of the score comes through, with the most first.
spec fn are_linked_right(db: State, viewer_id: Str, saved: Bottle, links: [Link]) -> Bool {
  own_ids = worn_by(db, viewer_id)
  are_exact = every link in links {
    own_ids.has(link.shade.id)
      and link.count == share_of_score(db, viewer_id, saved, link.shade.id)
      and link.count > 0
  }

  none_is_missing = every own_id in own_ids {
    if share_of_score(db, viewer_id, saved, own_id) > 0 {
      any link in links { link.shade.id == own_id }
    }
  }

  are_exact
    and none_is_missing
    and every i in 1..links.size { links[i - 1].count >= links[i].count }
}
