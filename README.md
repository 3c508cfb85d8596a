# The Wrong Shade Swap

A beauty counter's exchange for unopened foundation that was bought in the wrong shade. Customers record the shades that suit them and list their mistakes. The shelf recommends a bottle when other customers wear both its shade and one of yours, and says how many do. You ask, the owner accepts, and you both get a code. The owner drops the bottle at the counter with it, and you collect it. If you don't, the counter keeps track of it until its owner takes it back with the same code, or staff clear it. If staff check in a bottle by mistake, they can undo that, and it's due in again with the same code. Customers never see each other's names.

An ask can offer one of your own bottles in return. The owner sees how it suits them, and can trade, just give theirs, or decline. A trade is two swaps tied together, so you get a code for bringing and a code for collecting. The counter hands over neither bottle until it has both, and if one swap falls through, so does the other.

It's only for wrong shades, so you can't list a spare bottle of one that you wear. Nor can you add a shade to your list while you have a bottle of it that's on the shelf or could go back there, as one that the counter is holding still can.

## Starting it
It's written in Stet, and its tests and `stet run --watch` need Node 22.15 or later.

    ADMIN_EMAIL=you@example.com ADMIN_PASSWORD=a-long-password stet run --watch

Open http://127.0.0.1:8081, sign in, and add a foundation and its shades under Staff → Catalog. Customers join by themselves, with a code that's mailed to them, and `stet run` prints that mail. Under Staff → People, staff invite and disable customers, and admins give roles. Any admin can demote or disable another.

    stet prove              # proves the claims
    stet test --scripts     # runs the tests, and opens the built server's page in Chromium

## What's proved
- **The shelf.** It has every bottle that's on the shelf and isn't yours, once each, and no other. Your own shades come first, then the highest scores, and then the newest. Neither the shelf nor a bottle's page is ever refused for a shade that's missing from the catalog.
- **Scores.** Each score is exactly the number of customers who wear the bottle's shade and one of yours. Each counts once, and you and the owner don't count. A bottle's page names its shade, and gives the exact count for each of your shades that has one.
- **Shades.** You're sent just the list that's saved as yours, and ticking a shade changes only that shade. Someone else's list makes no difference to any query but the shelf, a bottle's page and the listings of what you're offered. In those, a listing takes nothing from it but the score, and a split nothing but its counts.
- **Wrong shades only.** No call can make an owner wear the shade of a bottle of theirs that's on the shelf, due in, or held with a check-in that could be undone, whether it's the tick or the listing that comes last. Two bottles of one shade whose owners don't wear it have the same score and the same split. Taking a shade off your list is never refused.
- **Names.** Someone else's name makes no difference to any query that a customer can make.
- **Codes.** An accepted ask has a code, which never changes and which no other swap has had. The function that makes a ticket gives it to both people while the swap is under way, and only to the owner while the bottle waits to be given back. It makes no difference to any query of anyone else's, staff included, apart from the counter's look-up. A trade's second code is on a ticket by the same rule. Checking in, handing over and giving back each move only the swap whose code was typed, and turning away only that one and the other swap of its trade.
- **One promise.** No call can leave a bottle promised to, held for or collected by two people. The check before an acceptance lets an owner choose any waiting ask while the bottle is on the shelf, and accepting changes no other ask. A swap that falls through lets go of its bottle.
- **Offers.** An ask can only offer a bottle that's the asker's own and on the shelf, and its offer never changes. Any listing that an owner is sent for an offer is just what their shelf would give, so there's none for a bottle that's off the shelf. That each available offer has one is only tested.
- **Trades.** A trade that succeeds promises the bottle that was asked for and the one that was offered, each to the other's owner, with two different codes. The check before it passes whenever both are on the shelf and the ask is waiting. No call can leave one of the two promised without the other, or hand one over before both have been checked in. Once one is handed over, the other can only be held, handed over or cleared, and never goes back on the shelf. An ask is only replaced by its own asker's side of a trade.
- **The counter's bottles.** A bottle that's checked in is in the list that staff are sent until they undo the check-in, or record that it was handed over, given back or cleared. After any of those three, its swap never changes stage again. It can only be handed over before the swap is ended, and only given back or cleared afterwards, except that a trade's second bottle can be cleared once the first is collected. Drawing that list, and the names and counts on it, are only tested.
- **Undoing a check-in.** Only staff can. An undo that succeeds takes a held swap back to due in, as of that moment, and changes no code and no other swap. It fails if that swap's time or its count of undos isn't what the screen showed. The check before it passes for every held swap, unless its trade's other bottle has been collected. No call can hand over a bottle that's due in, so staff have to check it in again first.
- **Who changes what.** Only you change your shades, or list or ask in your name. Only staff change the catalog, set someone else's name, or check a bottle in and out. Only a bottle's owner accepts an ask, and nobody else promises their bottle unless a waiting ask of theirs offers it to that person. Nobody asks for their own bottle, and a bottle's owner and shade never change. Only an admin can give a role or invite staff, and the role that's given is the one that they chose.
- **Disabling.** It leaves none of that account's bottles on the shelf, and none of its asks waiting. A swap that's called off doesn't put a disabled owner's bottle back. Staff can't take back the ask of a customer who isn't disabled.

The compiler also checks which functions can look inside a saved shade list or code, and which may call those. src/main.stet names them. It checks too that queries find bottles and asks only by id or by an index.

### Where the proofs stop
- They take Stet's store and sign-in on trust, and say nothing of a call that panics, or of how long one takes.
- Rules about saved rows are proved of each change that this release makes, starting from an empty server. Of rows that another release saved, only the rule of one promise and the rule that keeps a trade's swaps in step are checked, when a new release starts.
- The proofs of privacy cover the queries that src/privacy.stet lists, refusals included. That's all of today's that are handed the saved rows. They don't cover mutations' replies, mail, the log or the staff's list of people.
- The counter compares codes by a hash that ignores case, dashes and spaces. That it tells different codes apart is only tested.

## What's checked at run time
Each named rule in src/state.stet is also checked at every save. These are checked there and not proved:
- No two products have the same name, and no two shades of one product.
- Nobody has two standing asks for one bottle.
- No account goes over the day's limit on bottles or asks.

## What's only tested
- That replies don't tell a customer who listed a bottle or is asking for one, or tell anyone which of two people wears a shade, and that mutations don't give away a code. Those tests play a scene twice and compare every reply, apart from that to setting a password by a mailed link.
- That allowed calls succeed and save what was asked for, and that My asks and My bottles show the right rows, stages, offers and tickets, including what a trade is waiting for. Generated steps compare the server with a plain model, and scenes add races, lost replies, crashes and restarts.
- That someone who is signed out or disabled can't call anything, and that customers can't call what's for staff.
- That staff can't demote someone by inviting them again.
- That no mail or log has a code in it, and that mail which was held up agrees with the screens.
- That other people's withdrawn bottles and retracted asks don't add to the memory that a customer's screens need.
- That a data folder from the release before the rule of wrong shades still opens and works. It's in src/earlier_disk.
- Accounts, mail, limits and everything on the page.

Scores are exact counts. So someone who watches them change over time may still guess at a list, and so may someone who knows who else uses the app, as staff do. If an earlier release let an owner list a shade that they wear, staff can still read their list by comparing that bottle with another, until it leaves the shelf or they take the shade off. So can they if an earlier release let an owner tick a held bottle's shade, and that bottle goes back on the shelf after an undo. An offer tells the owner that one person has both that bottle and that ask, though not who. Notes and messages are shown as they're typed, so people can name themselves in them.

## Finding your way
- NOTES.md has the rules, and the open questions about the brief.
- src/ is the server. Begin with state.stet and rows/ for the data, rules.stet for how it may change, access.stet for who may see it, matching.stet for scores, and trades.stet for what ties two swaps together. privacy.stet and wrong_shades.stet prove that secrets are kept, and routes.tests has the plain model.
- site/ is the page, which starts in site/src/app.stet. share/ has what both sides use.
- After changing a saved type, run `stet accept`.

The page uses Stet's look, data table, dialogs, menus, toasts and combobox. It leaves out tabs, since each staff screen has its own address, and MultiSelect, since people choose their shades by seeing the whole range side by side. The bottle to offer is picked from a plain select and not the combobox, since a customer has only about 20 on the shelf.

## Putting it online
Stet's pages are experimental.

For a hosting service, run `stet release --verify --target x86_64-linux-gnu` and then `stet deploy docker`, which adds a Dockerfile and out/backup. Ship everything in out/, and give it these settings. `stet doc DEPLOY BACKUPS` has the rest.
- HOST=0.0.0.0 serves other machines, and PORT is 8080 by default. HOSTS lists the names that people call it by, separated by commas, such as notes.example.com or a router's nas.lan or nas.fritz.box. The server refuses any other, apart from an address or a local name such as localhost.
- STET_BEHIND_PROXY=https says that a proxy in front of it handles TLS. With no proxy, as on a local network, set it to `none`. Passwords and cookies then travel unencrypted.
- DATA is the folder that it saves in, which has to be on a disk that lasts. After the first start, set DATA_THERE=1, so that it won't start empty if that disk is missing. Back it up with `out/backup --from FOLDER --to NEW_FOLDER`, and never with cp.
- ADMIN_EMAIL and ADMIN_PASSWORD add an admin. Use an address that's yours, since its mail can reset the password. If no admin can sign in, a new address adds another.
- SMTP is the mail relay's HOST:PORT, and SMTP_LOGIN is user:password@HOST if it needs a login. MAIL_FROM is the sender's address, and SITE_URL is where a mail's links lead. Nobody can join until these are set. To try a built server without a relay, SMTP=log prints the mail.
