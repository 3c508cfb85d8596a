# Notes

## Open questions about the spec
- **Should a disabled account's shades still count?** They do, so staff can't undo scores that someone has padded with extra accounts. Leaving them out would let staff read a named customer's shades, by disabling them and seeing which counts fall.
- **How far are staff trusted?** Fully, with bottles. They can check in and hand over their own swap, and nothing limits how many codes they try. A script tries some 60,000 a second, out of 887 million. The alternatives are a second member of staff for their own swaps, and a limit on wrong codes.
- **Should anyone be able to join?** They can, with any address that gets mail. Each account's bottles and asks are limited by the day, but nothing is ever deleted, so thousands of accounts could still fill the server or bury the shelf. share/joining.stet can make it by invitation only.
- **Does "ignores the bottle's owner" hide the owner too?** It's read as: the owner is never counted in the score. That makes two bottles of one shade score differently when one owner wears it, so a name on a listing would give away that owner's shades. Customers therefore never see each other's names.
- **What does a bottle score if it's in a shade that the viewer already wears?** By the brief's words, every other customer who wears it counts. It's recommended first, even if that's nobody.
- **What becomes of a disabled owner's bottle when its swap is called off?** It's taken down, like their other bottles. If they're enabled again, they can list it afresh.
- **Is it one code or two?** One, which both people get. The counter tells them apart by name, but people choose their own names, and two can be alike. So an asker could bring in some other bottle and have the owner's turned away, or an owner could collect their own. A code for each would prevent that.
- **What does the owner get in return?** The brief doesn't say, so the app records no price, credit or second bottle.

## Rules that must always hold
Who may see and do what:
- A visitor can only join or sign in.
- A customer sees the catalog and the shelf, and their own shades, bottles and asks. Only they can change their shades, or list a bottle or ask for one in their name.
- Only staff change the catalog, take someone else's bottle off the shelf, or record what happens at the counter. Staff can be customers too.
- Only admins give roles.

Scores:
- A bottle's score is the number of customers who wear both its shade and at least one of mine.
- Nobody is counted twice, however many shades we share.
- I'm never counted, and nor is the bottle's owner.

Privacy:
- Nobody sees my list of shades but me, not even staff. Others only see counts.
- Nobody can come to wear a shade while their own bottle of it is on the shelf or could go back there, whichever they do first.
- No customer is shown another's name. Staff see the list of accounts, and the two names on a swap.
- Only the two people in a swap are shown its code.

Swaps:
- A bottle is promised to only one person at a time, and is handed over only once.
- Only a bottle's owner can promise it, and only to someone who is asking for it.
- Nobody can ask for their own bottle.
- Only I can take back my ask, unless my account is disabled.
- A bottle is never left promised once its swap has fallen through.
- Every bottle that's checked in stays on the counter's screen until staff record that it was handed over, given back or cleared, and only one of those ever happens to it.
- A disabled account has no bottle on the shelf.
- A bottle's owner and shade never change, so I get the bottle that I asked for.
- Every accepted ask has a code, which never changes and is never used for another swap.

## Other rules
- The shelf shows bottles in my own shades first, then the highest scores, and then the newest. It leaves out my own bottles and those that are promised.
- I can keep up to 30 shades, and can't list a bottle while I have 20 on the shelf. A note or a message has up to 200 characters.
- I can't list a bottle in one of my own shades. Nor can I tick a shade, or say that it suits me, while I have a bottle of it that's on the shelf, or promised and not yet checked in. A refusal says why and changes nothing. I can always take a shade off my list.
- A list and a bottle that an earlier release saved together both stay, and nothing else is refused because of them.
- In any 24 hours I can list up to 100 bottles and make up to 100 asks, including those that I take back. An ask counts from when it last moved, or from when staff ended its swap.
- A listing can't be edited. Its owner withdraws it and lists it again.
- Staff retire a shade and never delete it. While it's retired nobody can pick it, and "It suits me" isn't offered for it, but existing lists and bottles keep it. A correction to its name or color shows everywhere.
- No two products have the same brand and name, and no product has two shades of one name, whatever their case. A name is saved with one space between its words.
- I can ask for a bottle again after taking my ask back or after a swap is called off, but not after being declined.
- When one ask is accepted, the others stay in line until the bottle reaches the counter.
- Either person can call a swap off until the bottle is checked in. The code then stops working, and the bottle goes back on the shelf unless its owner is disabled.
- Staff need the code to check a bottle in, turn it away or hand it over. One that's turned away doesn't go back on the shelf.
- A swap has no deadline, and staff can end one without its code. A bottle that they're holding then stays on their screen as "To give back", with its shade, its owner's name and when the swap ended, and counts in "Held here". Its owner keeps the code, and the asker no longer sees it.
- That code then only lets staff give the bottle back to its owner, and for an owner who never comes, they can clear it without the code, after confirming. Either way the code stops working, and the owner sees which it was. Neither sends mail or puts the bottle back on the shelf. A swap that an earlier release ended counts as given back.
- An owner is mailed at each customer's first ask for a bottle. An asker is mailed when they're accepted, and when the bottle is checked in or turned away. Both are mailed when a swap is called off or ended, unless they did it. That mail has no names or codes.
- Mail about a swap is dropped if the swap has moved on before it can be sent. So is mail about a call-off, if its reader has since agreed another swap of that bottle. An owner isn't told to come for a bottle that the counter no longer has, but its asker is still told that the swap ended.
- Disabling an account takes its bottles off the shelf and takes back its waiting asks. Its shades still count, and its swaps that are under way are left to the counter. It gets no mail about swaps, and no link to reset its password.
