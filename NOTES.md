# Notes

## Rules that must always hold
Who may see and do what:
- A visitor can only join or sign in.
- A customer sees the catalog and the shelf, and their own shades, bottles and asks. Only they can change their shades, or list a bottle or ask for one in their name.
- Only staff change the catalog, take someone else's bottle off the shelf, or record what happens at the counter, including an undo. Staff can be customers too.
- Only admins give roles. Once an admin is disabled or demoted, no invitation that was waiting then can make anyone staff or an admin.

The catalog and scores:
- No change to the catalog makes a new pair of names that count as one.
- A bottle's score is the number of customers who wear both its shade and at least one of mine. Nobody is counted twice, and neither I nor the bottle's owner is counted.

Privacy:
- Nobody sees my list of shades but me, not even staff. Others only see counts.
- Nobody can come to wear a shade while their own bottle of it is on the shelf or could go back there, whichever they do first.
- No customer is shown another's name. Staff see the list of accounts, and the two names on a swap.
- Only the two people in a swap are shown its code.
- An asker is shown nothing of how the bottle that they offer suits the owner.

Swaps:
- A bottle is promised to only one person at a time, by trade or by gift, and is never left promised once its swap has fallen through.
- Only a bottle's owner can promise it, by accepting an ask for it or by offering it in an ask of their own. It's only promised to someone who is asking for it, or who takes that offer.
- Nobody can ask for their own bottle. Only I can take back my ask, unless my account is disabled.
- A disabled account has no bottle on the shelf.
- A bottle's owner and shade never change, so I get the bottle that I asked for.
- Every accepted ask has a code, which never changes and is never used for another swap.
- A trade's two bottles are promised together or not at all, and neither is handed over until both have been checked in. Once one is handed over, the other is never given back or put back on the shelf.

The counter:
- Every bottle that's checked in stays on the counter's screen until staff record that it was handed over, given back or cleared. Only one of those ever happens to it, and only once.
- A check-in that's undone no longer counts as having happened, so the bottle isn't handed over until it has been checked in again. An undo changes no code and no other swap.
- Nothing that was pressed for a swap before an undo moves that swap after it. The exception is turning away a trade's bottle, which works whatever was undone for the other bottle, and ends both swaps.

## Other rules
Accounts:
- Anyone may join, with any address that gets mail.
- Disabling an account takes back its waiting asks, and leaves its swaps that are under way to the counter. It gets no mail about swaps, and no link to reset its password.
- When an admin who has joined is disabled or given a lower role, every unaccepted invitation as staff or admin is withdrawn, whoever sent it. That includes demoting one who is already disabled, but not disabling them twice, and enabling or promoting them brings none back.
- People shows the admin who did that each invitation's name, address and role, until they dismiss it or reload. They can invite those addresses again, and only the new link works.
- An admin can give a role to someone who was invited as a customer. Their link then brings them in with it.

The catalog:
- Two names count as one if they differ only in case, spacing, accents on Latin letters, straight or curly apostrophes, or invisible characters. So "TrueMatch" and "True Match" are one name, and a stroke, as in ø or ł, counts as an accent. Two products clash if both their brands and their names count as one, and two shades only within one product.
- A name is saved as it was typed, with one space between its words. One with nothing visible is refused as blank.
- Staff retire a shade and never delete it. While it's retired nobody can pick it, and "It suits me" isn't offered for it, but existing lists and bottles keep it. A correction to its name or color shows everywhere.

Shades and the shelf:
- A bottle in one of my own shades is recommended even if nobody else wears it. Each card has its bottle's note, and when it was listed.
- For the rule of wrong shades, a bottle could go back on the shelf while it's due in, or held with a check-in that staff could still undo. A refusal to list a bottle or to add a shade says why.
- A listing can't be edited. Its owner withdraws it and lists it again.
- Staff aren't told who listed a bottle on the shelf, even when they take it down.

How many:
- I can keep up to 30 shades, and can't list a bottle while I have 20 on the shelf. A note or a message has up to 200 characters.
- In any 24 hours I can list up to 100 bottles, including those that I withdraw.
- A new ask of mine, or my side of a trade, is refused if each of the last 100 asks that I made has been made or has moved in the past 24 hours. Those that I took back count. Older asks aren't looked at, even if they moved today. It isn't a move when a trade replaces an ask, or when its bottle is given back or cleared.

Asks and offers:
- I can ask for a bottle again after taking my ask back or after a swap is called off, but not after being declined.
- When one ask is accepted, the others stay in line while the bottle is due in.
- A bottle that I offer stays on the shelf, and can be offered in several asks. I see what I offered, and the owner sees its shade, note, score and "Your shade" mark. While it's off the shelf, we both see just its shade and that it's unavailable, and the owner can only give or decline.
- The owner gets nothing in return unless they trade, and the app records no price or credit. If they just give, the asker is told that they owe nothing. They're never told to leave the offered bottle at home, since another swap may need it.
- A customer's question before a call-off, a decline or a withdrawal names the product and the shade.

Trades:
- A trade is refused, and nothing changes, if either bottle has left the shelf.
- The owner's side of a trade is an ask of theirs, which is in My asks. It replaces any waiting or declined ask of theirs for that bottle, along with that ask's offer. The replaced ask doesn't come back if the trade is called off, and they may then ask again.
- Both people see that it's a trade, both shades, which code is for bringing and which for collecting, and what it's waiting for. The counter's list and look-up mark it, and show the other bottle's shade and status.
- The bottles are checked in separately, in either order, and neither is called ready until both are in. Then each person collects when they like.

At the counter:
- Staff need the code to check a bottle in, turn it away, hand it over or give it back. They need none to end a swap, undo a check-in or clear a bottle, but confirm first. That question names the product, the shade and both people, and for a trade both bottles. Confirming acts only on that swap or trade, however the rows have moved.
- Staff are trusted with bottles and codes. They can check in and hand over their own swap, and nothing limits how many codes they try.

When a swap falls through:
- A swap has no deadline. Either person can call it off while none of its bottles is checked in, and staff can end it until one is collected. Calling off, ending or turning away either swap of a trade ends both.
- A bottle that's turned away stays off the shelf. Any other that isn't checked in goes back on it, and its code stops working. If its owner is disabled, it's taken down instead, and they can list it afresh if they're enabled again.
- A bottle that's checked in stays on the counter's screen as "To give back", with its shade, its owner's name and when the swap ended, and counts in "Held here". Its owner keeps the code, which now only gets it back, and the asker no longer sees it.
- Staff can clear a bottle whose owner never comes back for it, or a trade's second bottle whose collector never comes. Once a bottle is given back or cleared, its code stops working, and it doesn't go back on the shelf. Its owner sees which it was, and for a trade's second bottle so does its collector.

Undos and old presses:
- "Undo check-in" is on the counter's list and in the look-up. A bottle that's "To give back" has none, and nor has a trade's bottle once the other is collected, even if its check-in was a mistake.
- After an undo the swap is "Due in" like any other, and "Since" is the time of the undo.
- An undo, an end or a clear is refused if the swap, or the other swap of its trade, has moved since the screen showed it, even if it has moved back.
- A check-in, turning away or hand-over is refused if its own swap has had an undo since the screen showed it, whatever has happened to a trade's other bottle. A call-off is of the whole trade, so an undo of either bottle refuses it. A press that asks first counts from when its question opened.
- Each such refusal says why and changes nothing, and a fresh press works.

Mail about swaps:
- It has no names or codes, and nobody is mailed about their own action. Nobody is mailed when a bottle is handed over, given back or cleared.
- An owner is mailed at each customer's first ask for a bottle. A side of a trade counts as that first ask.
- In a gift, the asker is mailed when they're accepted, and when the bottle is checked in or turned away. Both are mailed when the swap is called off or ended.
- In a trade, the asker is told to bring their bottle when it's agreed. At the first check-in, the other person is told that it's waiting for theirs, and at the second, each is told that theirs is ready. If it falls through, each gets one mail, which tells them to come only if their bottle is to be given back.
- At an undo, the owner is told that the check-in was a mistake, and to bring the bottle. The other person is told that it isn't at the counter after all. The next check-in sends its usual mail.
- Mail that can't be sent is tried again for three days, and is then given up. Meanwhile, mail that tells someone to bring, collect or take back a bottle, or that it's promised to them or isn't in after all, is dropped if that bottle's swap moves at all. "Agreed" and "waiting for your bottle" are also dropped if the trade's other bottle is no longer where it was, and "waiting" and "ready" if that one's check-in has been undone.
- Held-up news of a call-off, or that a trade fell through with nothing to take back, is dropped if its reader has since agreed another swap of one of its bottles, and that one hasn't been called off too. Other mail isn't dropped for being late.

Data from earlier releases:
- A list and a bottle in one of its shades both stay, and nothing else is refused because of them, not even an undo of that bottle's check-in.
- Look-alike or blank names all stay, and those rows can be used and edited. Any change to such a name has to set it apart and make it visible.
- A swap that was ended before there was "To give back" counts as given back.
- A tab from before presses carried a count of undos has to be reloaded to move a swap that has had one.
