# Notes

## Open questions about the spec
- **Should turning one of a trade's bottles away be refused if it was pressed before an undo of the other's check-in?** For now it isn't, since what happens to the other bottle is to refuse no such press. But it ends the whole trade, so it's the one way that an older press can move a swap after its undo.
- **Are "True Match" and "TrueMatch" one name?** For now they are, as are "3 N" and "3N", since they differ only in spacing. A name that's refused can be reworded, but two products can't be merged.

## Rules that must always hold
Who may see and do what:
- A visitor can only join or sign in.
- A customer sees the catalog and the shelf, and their own shades, bottles and asks. Only they can change their shades, or list a bottle or ask for one in their name.
- Only staff change the catalog, take someone else's bottle off the shelf, or record what happens at the counter. Staff can be customers too.
- Only admins give roles.
- Once an admin is disabled or demoted, no invitation that was waiting then can make anyone staff or an admin.

The catalog:
- No change to it makes a new pair of names that count as one.

Scores:
- A bottle's score is the number of customers who wear both its shade and at least one of mine.
- Nobody is counted twice, however many shades we share.
- I'm never counted, and nor is the bottle's owner.

Privacy:
- Nobody sees my list of shades but me, not even staff. Others only see counts.
- Nobody can come to wear a shade while their own bottle of it is on the shelf or could go back there, whichever they do first.
- No customer is shown another's name. Staff see the list of accounts, and the two names on a swap.
- Only the two people in a swap are shown its code.
- An asker is shown nothing of how the bottle that they offer suits the owner.

Swaps:
- A bottle is promised to only one person at a time, by trade or by gift, and is handed over only once.
- Only a bottle's owner can promise it, by accepting an ask for it or by offering it in an ask of their own. It's only promised to someone who is asking for it, or who takes that offer.
- Nobody can ask for their own bottle.
- Only I can take back my ask, unless my account is disabled.
- A bottle is never left promised once its swap has fallen through.
- Every bottle that's checked in stays on the counter's screen until staff record that it was handed over, given back or cleared, and only one of those ever happens to it. A check-in that's undone no longer counts as having happened, here or in any other rule.
- Only staff can undo a check-in, and doing so changes no code and no other swap.
- A bottle whose check-in was undone isn't handed over until it has been checked in again.
- Nothing that was pressed for a swap before an undo moves that swap after it.
- A disabled account has no bottle on the shelf.
- A bottle's owner and shade never change, so I get the bottle that I asked for.
- Every accepted ask has a code, which never changes and is never used for another swap.

Trades:
- A trade's two bottles are promised together or not at all.
- Neither is handed over until both have been checked in.
- Once one is handed over, the other is never given back or put back on the shelf.

## Other rules
- Anyone may join, with any address that gets mail.
- The shelf shows bottles in my own shades first, then the highest scores, and then the newest. It leaves out my own bottles and those that are promised. Each card has its bottle's note, and when it was listed.
- Scores are exact, and follow each change at once, though that can give a list away, as README.md explains.
- Staff aren't told who listed a bottle on the shelf, even when they take it down.
- A bottle in one of my own shades is recommended first, even if nobody else wears it. Every other customer who does counts in its score, apart from its owner.
- I can keep up to 30 shades, and can't list a bottle while I have 20 on the shelf. A note or a message has up to 200 characters.
- I can't list a bottle in one of my own shades. Nor can I tick a shade, or say that it suits me, while I have a bottle of it that's on the shelf, due in, or held with a check-in that staff could still undo. A refusal says why and changes nothing. I can always take a shade off my list.
- A list and a bottle that an earlier release saved together both stay, and nothing else is refused because of them, not even an undo of that bottle's check-in.
- In any 24 hours I can list up to 100 bottles and make up to 100 asks, including those that I take back. An ask counts from when it last moved, or from when staff ended its swap.
- A listing can't be edited. Its owner withdraws it and lists it again.
- Staff retire a shade and never delete it. While it's retired nobody can pick it, and "It suits me" isn't offered for it, but existing lists and bottles keep it. A correction to its name or color shows everywhere.
- Two names count as one if they differ only in case, spacing, accents on Latin letters, straight or curly apostrophes, or invisible characters. A stroke, as in ø or ł, counts as an accent. A product can't be added or renamed so that both its brand and its name count as another's, and nor can a shade within its product. A name with nothing visible is refused as blank.
- A name is saved as it was typed, with one space between its words.
- Look-alike or blank names that an earlier release saved all stay, and those rows can be used and edited. Any change to such a name has to set it apart and make it visible.
- I can ask for a bottle again after taking my ask back or after a swap is called off, but not after being declined.
- When one ask is accepted, the others stay in line until the bottle reaches the counter.
- A swap has one code, which both people get. Staff tell the two apart by name, though two people can have the same one.
- The owner gets nothing in return unless they trade, and the app records no price or credit.
- Either person can call a swap off until the bottle is checked in. The code then stops working, and the bottle goes back on the shelf. If its owner is disabled, it's taken down instead, and they can list it afresh if they're enabled again.
- Staff are trusted with bottles and codes. They can check in and hand over their own swap, and nothing limits how many codes they try.
- Staff need the code to check a bottle in, turn it away or hand it over. One that's turned away doesn't go back on the shelf.
- On the counter's list, the question before an end, an undo or a clear names the product, the shade and both people, and for a trade both bottles. Confirming acts only on that swap or trade, however the rows have moved. A customer's question before a call-off, a decline or a withdrawal names the product and the shade.
- A swap has no deadline, and staff can end one without its code. A bottle that they're holding then stays on their screen as "To give back", with its shade, its owner's name and when the swap ended, and counts in "Held here". Its owner keeps the code, and the asker no longer sees it.
- That code then only lets staff give the bottle back to its owner, and for an owner who never comes, they can clear it without the code, after confirming. Either way the code stops working, and the owner sees which it was. Neither sends mail or puts the bottle back on the shelf. A swap that an earlier release ended counts as given back.
- An owner is mailed at each customer's first ask for a bottle. An asker is mailed when they're accepted, and when the bottle is checked in or turned away. Both are mailed when a swap is called off or ended, unless they did it. That mail has no names or codes.
- Mail about a swap is dropped if the swap has moved on before it can be sent. So is mail about a call-off, if its reader has since agreed another swap of that bottle. An owner isn't told to come for a bottle that the counter no longer has, but its asker is still told that the swap ended.
- Mail that can't be sent is tried again for three days, and is then given up.
- Disabling an account takes its bottles off the shelf and takes back its waiting asks. Its shades still count in scores, and its swaps that are under way are left to the counter. It gets no mail about swaps, and no link to reset its password.

Removing an admin:
- When an admin who has joined is disabled or given a lower role, every unaccepted invitation as staff or admin is withdrawn, whoever sent it. That includes demoting one who is already disabled, but not disabling them twice. Enabling or promoting them brings none back.
- People shows the admin who did it each one's name, address and role, until they dismiss that or reload. They can invite those addresses again, and only the new link works.
- Customers' invitations stay, and an admin can still choose to give such a person a role before they join. Their link then brings them in with it.

Undoing a check-in:
- A bottle that's "Held here" has "Undo check-in" on the counter's list, where it needs no code, and in the look-up. Staff confirm first, and are told which swap it is. A bottle that's "To give back" has none, and nor has a trade's bottle once the other is collected, even if its check-in was a mistake.
- The swap is "Due in" again, with the same code, and "Since" is the time of the undo. It goes on like any other that's due in, and the bottle's other asks are in line again. In a trade, only that bottle's check-in is undone.
- An undo is refused if the swap, or the other swap of its trade, has moved since the screen showed it, even if it has moved back. A refusal says why and changes nothing.
- A check-in, turning away, hand-over or call-off is refused if that swap has had an undo since the screen showed it, as it has if the press came first. The refusal says why and changes nothing, and a fresh press works. A press that asks first counts from when its question opened.
- What happens to a trade's other bottle holds up no check-in, turning away or hand-over in that way. A call-off is of the whole trade, so an undo of either bottle refuses it.
- A tab that's still on the release before that rule has to be reloaded to move a swap that has ever had an undo.
- The owner is mailed that the check-in was a mistake, and to bring the bottle. The other person is mailed that it isn't at the counter after all. Neither is mailed if they did it, or if that swap has moved on before the mail can be sent.
- An undo drops the held-up mail about that swap. In a trade it also drops what that check-in told the two about the other bottle, which is "ready to collect" or "waiting for your bottle". The next check-in sends its usual mail.

Offers:
- An ask may offer one of my own bottles that's on the shelf. It stays there, and can be offered in several asks. An offer can't be edited.
- Beside the ask, the owner sees the offered bottle's shade, note, score and "Your shade" mark, as their shelf gives them. They can trade, just give their bottle, or decline. The asker sees what they offered.
- If the owner just gives, the asker is told that they owe nothing for that bottle. They're never told to leave the offered one at home, since another swap may need it.
- While the offered bottle is off the shelf, both see just its shade and that it's unavailable, and the owner can only give or decline. If it comes back, they can trade again.

Trades, where they differ from other swaps:
- A trade is two swaps tied together, one for each bottle, and each has its own code. It's refused, and nothing changes, if either bottle has left the shelf.
- The owner's side is an ask of theirs. It's in My asks and counts toward their daily asks, so they can't trade once they've made 100. It also counts as their first ask for that bottle, so a later one sends no mail.
- It replaces any waiting or declined ask of theirs for that bottle, along with that ask's offer. The replaced ask doesn't come back if the trade is called off, and they may then ask again. It counts toward the daily limit only as it did before.
- Both people see that it's a trade, both shades, which code is for bringing and which for collecting, and what it's waiting for. The counter's list and look-up mark it, and show the other bottle's shade and status.
- The bottles are checked in separately, in either order, and neither is called ready until both are in. Then each person collects when they like.
- Either person can call the whole trade off until the first check-in. After that only staff can end it, and once a bottle is collected nobody can.
- Calling off, ending or turning away either swap ends both. A checked-in bottle becomes "To give back", for its own owner, and a turned-away one stays off the shelf. Any other goes back on it, or is taken down if its owner is disabled.
- Once one bottle is collected, the other stays held for its collector. If they never come, staff can clear it without the code, after confirming. Its code then stops working, both people see that the counter no longer holds it, and nobody is mailed.
- After the ask, a trade has its own mail, and nobody is mailed about their own action. When it's agreed, the asker is told to bring their bottle. At the first check-in, the other person is told that it's waiting for theirs. At the second, each is told that theirs is ready. If it falls through, each gets one mail, which tells them to come only if their bottle is to be given back.
- That mail is dropped if what it asks for has been overtaken. So is news that a trade fell through, if its reader has since agreed another swap of either bottle.
