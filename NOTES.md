# Notes

## Open questions about the spec
- **Does "ignores the bottle's owner" hide the owner too?** It's read as: the owner is never counted in the score. That makes two bottles of one shade score differently when one owner wears it, so a name on a listing would give away that owner's shades. Customers therefore never see each other's names.
- **What does a bottle score if it's in a shade that the viewer already wears?** By the brief's words, every other customer who wears it counts. It's recommended first, even if that's nobody.
- **Is it one code or two?** One, which both people get. The counter sees their names, and so can tell who is who.
- **What does the owner get in return?** The brief doesn't say, so the app records no price, credit or second bottle.

## Rules that must always hold
Who may see and do what:
- A visitor can only join or sign in.
- A customer sees the catalog and the shelf, and their own shades, bottles and asks. Only they can change their shades, or list a bottle or ask for one in their name.
- Only staff change the catalog, take someone else's bottle off the shelf, or record what happens at the counter. Staff can be customers too.
- Only admins give roles.

Scores:
- A bottle's score is the number of customers who wear both its shade and at least one of mine.
- Nobody is counted twice, however many shades we share.
- I'm never counted, and nor is the bottle's owner.

Privacy:
- Nobody sees my list of shades but me, not even staff. Others only see counts.
- No customer is shown another's name. Staff see the two names on a swap.
- Only the two people in a swap are shown its code.

Swaps:
- A bottle is promised to only one person at a time, and is handed over only once.
- Only a bottle's owner can promise it, and only to someone who is asking for it.
- Nobody can ask for their own bottle.
- A bottle's owner and shade never change, so I get the bottle that I asked for.
- Every accepted ask has a code, which never changes and is never used for another swap.
