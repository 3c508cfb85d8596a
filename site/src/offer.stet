// The bottle that an ask offers in return.
import icons { Icon }
import ../../src/offers { Offer }
import ../../src/shelf { Listing }
import ./names { full_name }
import ./swatches { Dot }

// `listing` is how it suits the viewer, which only the owner who is offered it has.
pub view OfferedBottle(offer: Offer, lead: Str, listing: Listing? = none) {
  <div class="offer">
    <Dot swatch={offer.shade.swatch}/>
    <div>
      <p class="offered">"{lead} " <b>{full_name(offer.shade)}</b></p>
      if not offer.is_available {
        <p><span class="badge">"Unavailable"</span></p>
      } else if listing is some(found) {
        if not found.note.is_blank() { <p class="note">"“{found.note}”"</p> }
        <p class="row">
          <span class="score" class.muted={found.score == 0}>
            <Icon name={icons.users}/>{found.score.with_noun("twin wears it", "twins wear it")}
          </span>
          if found.is_my_shade { <span class="badge success">"Your shade"</span> }
        </p>
      }
    </div>
  </div>
}
