# The Wrong Shade Swap

This is a web app for a beauty counter, whose customers pass on unopened foundation that they bought in the wrong shade.

Customers record the shades that suit them, and list the bottles that were mistakes. The shelf recommends a bottle to you when other customers wear both its shade and one of yours, and its score says how many do. You ask for it, the owner accepts, and you both get a code. The owner leaves the bottle at the counter with that code, and you collect it. Customers never see each other's names.

An ask can also offer one of your own bottles in return. The owner can then just give theirs, decline, or trade. A trade is two swaps tied together, each with its own code, and the counter hands over neither bottle until it has both.

## Trying it
You need Stet, and Node 22.15 or later. Start an empty server from this folder:

    ADMIN_EMAIL=you@example.com ADMIN_PASSWORD=a-long-password stet run --watch

Open http://127.0.0.1:8081. A score needs three people, so you'll play the admin, Ann and Bo in turn. Press "Sign out" at the end of each step.

1. **The admin fills the catalog.** Sign in as you@example.com, with the password a-long-password. Under Staff → Catalog, press "New product", and add the brand Nuvo with the name Skin. Add two shades to it, named 2N and 3N. Staff can be customers too, so open My shades and tap both.
2. **Ann lists a bottle.** Press "Create an account", and join as ann@example.com, with the name Ann and the same password. The server prints its mail in the terminal, so copy her code from there. Under My bottles, press "List a bottle", choose Nuvo Skin 3N, tick that it's unopened, and put it on the shelf.
3. **Bo asks for it.** Join as bo@example.com, with the name Bo, and tap 2N under My shades. The Shelf now has the 3N under "Picked for you", with the score "1 twin wears it", because the admin wears both that and Bo's 2N. Open it, and press "Ask for this bottle".
4. **Ann accepts.** Sign in as Ann, and press "Accept" under My bottles. Note the code that appears, which Bo has under My asks too.
5. **The counter passes it on.** Sign in as the admin, and open Staff. Look up the code and press "Check in", as you would when Ann brings the bottle. Look it up again, press "Hand over", and confirm with "Give it". Bo's My asks now says "Collected".

The server saves in the folder data/, so stop it and delete that to start again. At a real counter, an admin gives the staff their roles under Staff → People, where staff also invite and disable customers.

## What's proved
`stet prove` shows that these hold for the server, whatever calls it's sent. Where one says that someone "may" do something, it means that the check before the call passes.

The shelf and its scores:
- Your shelf has every listed bottle that's available and isn't yours, once each, and no other. Your own shades come first, then the highest scores, and then the newest.
- A score is exactly the number of customers who wear the bottle's shade and one of yours, including disabled ones. Each counts once, and you and the owner don't count.
- A bottle's page says exactly how many of those people wear each of your shades.
- The shelf and a bottle's page always find their shades in the catalog.

Secrets:
- You're sent only your own list of shades. Ticking a shade changes only that shade, and taking one off is never refused.
- Someone else's list can only affect the shelf, a bottle's page and the bottles that you're offered. A listing there takes nothing from it but counts.
- You can't come to wear a shade while a bottle of yours in it is on the shelf or could go back there. So a bottle's counts are the same whoever owns it, unless an earlier release let its owner wear its shade.
- Someone else's name makes no difference to anything that a customer can look up.
- A swap's ticket has its code for both people while it's under way, and only for the owner while the bottle waits to be given back. Nobody else can look a code up, though staff can try one that they're shown.

Asks and promises:
- Nobody asks for their own bottle. You can only offer one that's yours and on the shelf, and an offer never changes.
- Any note or score that an owner is sent with an offer is what their shelf would show. So they get neither once that bottle has left the shelf.
- Only you can promise your bottle, by accepting an ask for it or by offering it in one that's still waiting. While it's on the shelf you may accept any waiting ask, and that changes no other.
- A bottle is never promised to, held for or collected by two people. A swap that falls through lets go of its bottle.
- An accepted ask has a code, which never changes and which no other swap has had.

Trades:
- An owner may trade whenever both bottles are on the shelf and the ask is waiting, within their asks for the day. That promises each bottle to the other's owner, with two different codes.
- Neither bottle is ever promised without the other, or handed over before both have been checked in.
- Once one is handed over, the other can only be held, handed over or cleared. It never goes back on the shelf.
- Nobody else's trade can replace an ask of yours.

The counter:
- Checking in, handing over and giving back move only the swap whose code was typed. Turning away moves only that one and the other swap of its trade.
- A checked-in bottle stays in the list that staff are sent until they undo the check-in, hand it over, give it back or clear it. The last three are final.
- A bottle can only be handed over before its swap is ended, and only given back or cleared afterwards. The exception is a trade's second bottle, which can be cleared once the first is collected.
- Staff may undo the check-in of any bottle that's held for its asker, unless its trade's other bottle has been collected. The undo is refused if that swap has moved since the screen showed it.
- An undo makes its swap due in from that moment, and changes no code and no other swap. The bottle can't be handed over until it's checked in again.
- Each undo is counted, and a press at the counter only works if it comes with its swap's current count. So does a call-off, which in a trade needs the total for both swaps.

Who changes what:
- Only you change your shades, or list or ask in your name. A bottle's owner and shade never change.
- Only staff change the catalog, set someone else's name, check a bottle in or out, or undo a check-in.
- Adding or renaming a product or a shade never makes a new pair of names that count as one.
- Only an admin can give a role or invite staff, and a change of role gives the one that they chose.
- Disabling an account leaves none of its bottles on the shelf and none of its asks waiting. A call-off doesn't put its bottle back, and staff can't take back the ask of anyone who isn't disabled.

The compiler also checks that only the functions named in src/main.stet can look inside a saved shade list or code, and that queries find bottles and asks by id or by an index.

The proofs take Stet's store and sign-in on trust, and say nothing of a call that panics, or of how long one takes. Those about secrets cover every query that's handed the saved rows, with its refusals, but not the replies to changes, the log or the staff's list of people. Those about saved rows cover each change that this release makes, starting from an empty server. When a new release starts, it checks another's rows only for the rule of one promise and the rule that keeps a trade's swaps in step.

## What's only tested
`stet test --scripts` runs the tests. They compare the server with a plain model on generated steps, and play scenes with races, lost replies, crashes and restarts.

These three aren't proved, but the server checks them at every save, as it does each named rule in src/state.stet:
- No two products have the same name, and nor do two shades of one product, whatever their case. That includes the rows of earlier releases.
- Nobody has two standing asks for one bottle.
- No account lists more than 100 bottles, or makes more than 100 asks, in a day.

Only tests show the rest:
- The page shows and sends what it should, including the count of undos that its screen showed at a press. One test follows the steps under "Trying it".
- The right people are mailed, held-up mail agrees with the screens, and no mail or log has a swap's code in it.
- An allowed call succeeds and saves what was asked for.
- My asks and My bottles have the right rows, stages, offers and tickets, and the counter has the right names and counts.
- An undo is refused if its trade's other swap has moved, and that other swap holds up no check-in.
- The server works out rightly which names count as one, and which typed codes are the same apart from case, dashes and spaces.
- It also works out who is staff, an admin or disabled. Someone who is signed out or disabled can't call anything that needs an account, and customers can't call what's for staff.
- Joining, signing in and passwords work. An invitation gives the role that was chosen, and staff can't demote someone by inviting them again.
- Removing an admin withdraws just the invitations as staff or admin, and their links never work again.
- No reply tells a customer who listed a bottle or is asking for one, or tells anyone which of two people wears a shade, and no reply to a change gives away a code. Those tests play a scene twice and compare every reply, apart from that to setting a password by a mailed link.
- The limits on shades, bottles and notes are kept. Other people's withdrawn bottles and retracted asks don't add to the memory that a customer's screens need.
- The data folders of two earlier releases still open and work, and so does the mail that earlier releases queued.

## Limits
NOTES.md says how many shades, bottles and asks an account can have, and how long mail is tried.

What it doesn't do:
- It's only for wrong shades, so you can't list a spare bottle of one that you wear. Nor can you add a shade while you have a bottle of it that's on the shelf or could go back there, as one that the counter is holding still can.
- It knows what staff record, and not who walks away with a bottle. Both people have the same code, so staff tell them apart by name, though two people can have the same one.
- The catalog only refuses names that look alike, as NOTES.md defines. So "Loreal" can be added beside "L'Oréal", and would split that product's scores. Staff can rename such a pair apart, as they can one that an earlier release saved, but can't merge it.
- Any admin can demote or disable another. That withdraws the waiting invitations as staff or admin, but customers' invitations stay, and so do accounts that have already joined. So if you don't trust that admin, look through People for any other account of theirs that has a role. If an earlier release removed them, withdraw their invitations by hand.

What isn't kept secret:
- Scores are exact counts, and follow each change at once. Someone who knows when you add a shade can work out others of yours from the scores that change, and staff may know that, having just handed you the bottle. Knowing who else uses the app, as staff do, can give a list away too.
- If an earlier release let an owner list a shade that they wear, staff can read their list by comparing that bottle with another, until it leaves the shelf or they take the shade off. The same goes if it let an owner tick a held bottle's shade, and that bottle goes back on the shelf after an undo.
- An offer tells the owner that one person has both that bottle and that ask, though not who.
- Notes and messages are shown as they're typed, so people can name themselves in them.

What can go wrong:
- A new ask can move another "Accept" under an owner's click.
- A slow check-in's reply empties the field of the next code.
- If a mail outage spans a trade's agreement, a check-in and its undo, the asker may never be mailed to bring their bottle.
- An older ask that moved today doesn't always count toward the day's 100.
- An ask that's "No longer available" can't be taken back on the page, yet can be traded on if that bottle returns to the shelf.
- If you go back to an earlier release, it can't send the mail that this one has queued.
- Stet's pages are experimental.

## Finding your way
- NOTES.md has the rules, and AGENTS.md says what to keep in mind as you change the code.
- The server is in src/. Begin with state.stet and rows/ for the data, rules.stet for how it may change, and access.stet for who may see it. Scores are in matching.stet, what ties two swaps together is in trades.stet, and mail is in notices.stet. privacy.stet and wrong_shades.stet prove that secrets are kept.
- The tests are beside the server's code. They share the helpers in src/helpers/, and the plain model is in src/plain_model.tests.
- The page is in site/, and starts in site/src/app.stet. share/ has what both sides use.

The page uses Stet's look, data table, dialogs, menus, toasts and combobox. It leaves out tabs, since each staff screen has its own address, and MultiSelect, since people choose their shades by seeing the whole range side by side. The bottle to offer is picked from a plain select and not the combobox, since a customer has only about 20 on the shelf.

## Putting it online
For a hosting service, run `stet release --verify --target x86_64-linux-gnu` and then `stet deploy docker`, which adds a Dockerfile and out/backup. Ship everything in out/, and give it these settings. `stet doc DEPLOY BACKUPS` has the rest.
- HOST=0.0.0.0 serves other machines, and PORT is 8080 by default. HOSTS lists the names that people call it by, separated by commas, such as notes.example.com or a router's nas.lan or nas.fritz.box. The server refuses any other, apart from an address or a local name such as localhost.
- STET_BEHIND_PROXY=https says that a proxy in front of it handles TLS. With no proxy, as on a local network, set it to `none`. Passwords and cookies then travel unencrypted.
- DATA is the folder that it saves in, which has to be on a disk that lasts. After the first start, set DATA_THERE=1, so that it won't start empty if that disk is missing. Back it up with `out/backup --from FOLDER --to NEW_FOLDER`, and never with cp.
- ADMIN_EMAIL and ADMIN_PASSWORD add an admin. Use an address that's yours, since its mail can reset the password. If no admin can sign in, a new address adds another.
- SMTP is the mail relay's HOST:PORT, and SMTP_LOGIN is user:password@HOST if it needs a login. MAIL_FROM is the sender's address, and SITE_URL is where a mail's links lead. Nobody can join until these are set. To try a built server without a relay, SMTP=log prints the mail.
