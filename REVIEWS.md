# Reviews
Each review describes the program as it then was. Since the second:
- **Fixed:** bugs 1 and 2 of the first, bugs 2 and 3 of the second, and the disabled admin's invitation.
- **Settled:** the owner has kept the rest of "For the owner to decide" as the program has it.
- **Still open:** bugs 3 and 4 of the first, and bugs 1 and 4 of the second.

## 2027-01-09, at 1184581
I found four small bugs. Scores, codes, promises and access held in all that I tried, and no saved data was lost.

**Tried on the built server:** odd and longest names, notes, ids and codes; joining while invited; a relay that keeps refusing one address; 400 races among trades, undos and hand-overs; a kill and restart; and a data folder that was cut short, linked, in use or from the earlier release. With 4,000 customers and 19,520 bottles, one viewer's scores all matched a separate count, and the shelf took 0.4 s. **In Chromium and in scenes:** double clicks, long lists, a till that goes offline, and mail outages.

### Bugs, worst first
The first three start like this. Sam is on the staff, Ann lists a 3N, and Bo asks for it and offers his 2N.

1. **A check-in that was pressed before an undo can cancel that undo.**
   - Input: Ann just gives the 3N. Sam looks up its code, his till goes offline, and he presses "Check in". Three seconds later it's checked in at a second till, and five seconds after that it's undone there. Then the first till's network comes back.
   - Right: it stays "Due in". Nobody has checked it in since the undo, and NOTES.md says that it isn't handed over until it has been checked in again.
   - Seen: with no further press, it's "Held here" again. Bo is mailed "isn't at the counter after all" and then "ready to collect", and the hand-over is allowed. This needs the undo to come while the first till is still retrying.
2. **An asker is told not to bring a bottle that they've promised.**
   - Input: Bo also offers the 2N in an ask for Cy's 4N. Ann just gives, and Cy trades.
   - Right: nothing tells Bo to leave the 2N at home, since Cy's trade is waiting for it.
   - Seen: My asks says "Bring yours to the counter" on one card, and "You offered your 2N, but this is a gift, so don't bring it" on the next. The 3N's own page has only the second.
3. **After an outage and an undo, an asker is never mailed that their trade was agreed.** The undo's author noticed this too.
   - Input: mail is down. Ann trades, and Sam checks in the 3N. He undoes that 30 minutes later, and mail comes back.
   - Right: Bo gets "Your trade is agreed, so please bring your bottle", as he does if the undo comes at once. NOTES.md says that an undone check-in no longer counts as having happened, and the trade is still waiting for his 2N.
   - Seen: his only mail is "The bottle isn't at the counter after all". His screens are right.
4. **An older ask that moved today doesn't always count toward the day's 100.** This does little harm.
   - Input: Cy asks for one bottle, and then asks for another and takes that back. Two days later the first ask is declined, and Cy asks and takes back until he's refused.
   - Right: 99 asks, as he gets without the second ask. NOTES.md says that an ask counts from when it last moved.
   - Seen: 100.

### For the owner to decide
I tried each of these. They may be deliberate, but each could hurt someone.
- **Staff can read a named customer's shades from the scores.** After handing Bo a bottle, they tick its shade and note the shelf. When Bo adds that shade, as "It suits me" invites him to, the scores that rise are his list. Among 4,000 customers this gave exactly those of his shades that had a bottle on the shelf, 6 of 9. It needs nobody else's change to get in between. NOTES.md says that not even staff see a list. Should scores be delayed or rounded, or that promise softened?
- **Fake accounts keep their say once they're disabled.** Three accounts at eve+0@, eve+1@ and eve+2@ raised a bottle's score from 0 to 3. It stayed at 3 after they were disabled, and staff can't remove their shades. Should a disabled account count?
- **A mistaken check-in in a trade can cost someone their bottle.** If Bo's 2N is checked in by mistake and he collects Ann's 3N, Bo is told that his part is done, and Ann that hers is ready. Staff can't undo it, and if they clear it, Ann sees "Not collected". This is the second open question in NOTES.md.
- **Mail that's held up for more than three days is never sent.** After an outage of 80 hours, Bo wasn't told that his bottle was ready, though it still was. NOTES.md doesn't give that limit.
- **An earlier release's data can still give away a list.** In src/earlier_disk, Ann wears the shade of her own bottle. Comparing its page with that of a second 1N showed staff both of her shades.

## 2027-01-09, a second review, at 923f8a2
I looked mostly at the page, accounts and the catalog, where the first review said least. I found four small bugs, and none in scores, codes, promises or access. The code hasn't changed since the first review, so I didn't try its findings again.

**Tried on the built server:** two admins removing each other at once, 12 times; inviting an address that's taken, invited or disabled; old links and sessions after a new password; swap mail to addresses with capitals, accents and apostrophes; and restarts with other settings. **In Chromium:** screens that change just before a press, double clicks and taps, two staff editing one shade, shades with the same label, reloading a half-filled form, a shared browser, signing out offline, losing a session or a role with a screen open, and a 70-second outage.

**Sizes:** My shades opened in 0.6 s with 6,000 shades. With everyone wearing 30 of the same 100 shades and listing 20 bottles, the shelf took 0.07 s for 250 customers, 1.3 s for 1,000 and 5 s for 2,000. Twelve of the slowest at once didn't hold up the counter's look-up. **Not tried:** `stet deploy docker` and out/backup, which need a tool that this copy of Stet lacks.

### Bugs, worst first
The first two need someone else's change to reach the screen just before a press, too late for the person to react.

1. **"Accept" can promise a different bottle to a different person.**
   - Input: Ann lists a 2N and then a 3N, and Bo asks for the 2N. On My bottles, she aims at his ask's "Accept". Cy asks for the 3N, and her click lands up to 0.3 s after that shows.
   - Right: Bo gets the 2N, or nothing happens. She never chose to give Cy anything.
   - Seen: the 3N's card jumps above the 2N's, with its "Accept" in the same spot. With no question asked, the 3N is promised to Cy, who is mailed "The owner said yes". Ann has to notice and call it off. It happens at a phone's width too. Likewise, if both ask for one bottle and Bo takes his ask back, the click accepts Cy's.
2. **Staff can end the wrong swap, and the question doesn't say which it is.**
   - Input: Bo's, Cy's and Di's swaps are due in, in that order. Sam aims at "End" on Cy's row. Another till checks in Bo's bottle, Sam's click lands 0.1 s after that shows, and he confirms.
   - Right: Cy's swap ends, or the question lets him see that it's someone else's, as it does for a gift that's held here.
   - Seen: the rows move up, and "End this swap?" names no shade and nobody. Di's swap ends, her code stops working, and she and the owner are mailed that it's called off. Staff can't bring it back.
3. **A product can be added twice under names that look the same, which splits its scores.**
   - Input: staff add "L'Oréal" "True Match" with a 3N, and again as "L’Oréal", with the curly apostrophe that phones type. Cy wears the first 3N and one of Bo's shades. Ann lists a bottle of each 3N.
   - Right: the second product is refused, as it is with a change of case or an extra space. NOTES.md says that no two products have the same brand and name, and the shelf's search treats the two spellings as one.
   - Seen: both are saved, and Bo's scores for the two bottles are 1 and 0. A brand with a zero-width space pasted after it gets in too. Staff can't merge the two.
4. **A slow check-in wipes the next customer's code.** This does little harm.
   - Input: replies to the till take 2 s. Sam presses "Check in", and types the next code while he waits.
   - Right: what he typed stays, as it does in the "New shade" form.
   - Seen: the check-in is saved, and its reply empties the field.

### For the owner to decide
I tried each of these. They may be deliberate, but each could hurt someone.
- **An admin who is disabled can get back in by an invitation that they sent earlier.** Eve invited a second address of hers as an admin, and was then disabled. Its link, which lasts a week, still made her an admin, and she disabled the one who had disabled her. People lists the invitation, but not who sent it. Should disabling someone end their invitations?
- **Staff can't tell whom to disable for an abusive listing.** Eve listed a bottle with an advert as its note. Each time staff took it down she listed it again, 100 times, until the day's limit stopped her. Neither the listing nor taking it down names her, which keeps owners private. Should staff be able to disable a listing's owner without learning who it is?
- **An ask that looks over can still commit the bottle that it offered.** Cy offered his 4N for Ann's 3N, which was then checked in for Di. His ask moved to "Earlier" as "No longer available", with no "Take back". After an undo and a call-off, Ann traded on it, and Cy's only mail was to bring his 4N. The ticket does put such asks back in line, and he can call the trade off. Should he be able to take it back meanwhile?
