# Reviews

## 2027-01-09, at 1184581
I found four small bugs. Scores, codes, promises and access held in all that I tried, and no saved data was lost.

**Tried on the built server:** odd and longest names, notes, ids and codes; joining while invited; a relay that keeps refusing one address; 400 races among trades, undos and hand-overs; a kill and restart; and a data folder that was cut short, linked, in use or from the earlier release. With 4,000 customers and 19,520 bottles, one viewer's scores all matched a separate count, and the shelf took 0.4 s. **In Chromium and in scenes:** double clicks, long lists, a till that goes offline, and mail outages.

### Bugs, worst first
The first three start like this. Sam is on the staff, Ann lists a 3N, and Bo asks for it and offers his 2N.

1. **A check-in that was pressed before an undo can cancel that undo.**
   - Input: Ann just gives the 3N. Sam looks up its code, his till goes offline, and he presses "Check in". Three seconds later it's checked in at a second till, and five seconds after that it's undone there. Then the first till's network comes back.
   - Right: it stays "Due in". Nobody has checked it in since the undo, and NOTES.md says that it isn't handed over until it has been checked in again.
   - Seen: with no further press, it's "Held here" again. Bo is mailed "isn't at the counter after all" and then "ready to collect", and the hand-over is allowed. This needs the undo to come while the first till is still retrying.
2. **An asker is told not to bring a bottle that they've promised.**
   - Input: Bo also offers the 2N in an ask for Cy's 4N. Ann just gives, and Cy trades.
   - Right: nothing tells Bo to leave the 2N at home, since Cy's trade is waiting for it.
   - Seen: My asks says "Bring yours to the counter" on one card, and "You offered your 2N, but this is a gift, so don't bring it" on the next. The 3N's own page has only the second.
3. **After an outage and an undo, an asker is never mailed that their trade was agreed.** The undo's author noticed this too.
   - Input: mail is down. Ann trades, and Sam checks in the 3N. He undoes that 30 minutes later, and mail comes back.
   - Right: Bo gets "Your trade is agreed, so please bring your bottle", as he does if the undo comes at once. NOTES.md says that an undone check-in no longer counts as having happened, and the trade is still waiting for his 2N.
   - Seen: his only mail is "The bottle isn't at the counter after all". His screens are right.
4. **An older ask that moved today doesn't always count toward the day's 100.** This does little harm.
   - Input: Cy asks for one bottle, and then asks for another and takes that back. Two days later the first ask is declined, and Cy asks and takes back until he's refused.
   - Right: 99 asks, as he gets without the second ask. NOTES.md says that an ask counts from when it last moved.
   - Seen: 100.

### For the owner to decide
I tried each of these. They may be deliberate, but each could hurt someone.
- **Staff can read a named customer's shades from the scores.** After handing Bo a bottle, they tick its shade and note the shelf. When Bo adds that shade, as "It suits me" invites him to, the scores that rise are his list. Among 4,000 customers this gave exactly those of his shades that had a bottle on the shelf, 6 of 9. It needs nobody else's change to get in between. NOTES.md says that not even staff see a list. Should scores be delayed or rounded, or that promise softened?
- **Fake accounts keep their say once they're disabled.** Three accounts at eve+0@, eve+1@ and eve+2@ raised a bottle's score from 0 to 3. It stayed at 3 after they were disabled, and staff can't remove their shades. Should a disabled account count?
- **A mistaken check-in in a trade can cost someone their bottle.** If Bo's 2N is checked in by mistake and he collects Ann's 3N, Bo is told that his part is done, and Ann that hers is ready. Staff can't undo it, and if they clear it, Ann sees "Not collected". This is the second open question in NOTES.md.
- **Mail that's held up for more than three days is never sent.** After an outage of 80 hours, Bo wasn't told that his bottle was ready, though it still was. NOTES.md doesn't give that limit.
- **An earlier release's data can still give away a list.** In src/earlier_disk, Ann wears the shade of her own bottle. Comparing its page with that of a second 1N showed staff both of her shades.
