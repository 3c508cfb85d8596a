# The Wrong Shade Swap

A beauty counter's exchange for unopened foundation that was bought in the wrong shade. Customers record the shades that suit them and list their mistakes. The shelf recommends a bottle when other customers wear both its shade and one of yours, and says how many do. You ask, the owner accepts, and you both get a code. The owner drops the bottle at the counter with it, and you collect it. If you don't, the counter keeps track of it until its owner takes it back with the same code, or staff clear it. If staff check in a bottle by mistake, they can undo that, and it's due in again with the same code. Customers never see each other's names.

An ask can offer one of your own bottles in return. The owner sees how it suits them, and can trade, just give theirs, or decline. A trade is two swaps tied together, so you get a code for bringing and a code for collecting. The counter hands over neither bottle until it has both, and if one swap falls through, so does the other.

It's only for wrong shades, so you can't list a spare bottle of one that you wear. Nor can you add a shade to your list while you have a bottle of it that's on the shelf or could go back there, as one that the counter is holding still can.

The catalog refuses a product, or a shade of one, whose name differs from another's only in case, spacing, accents on Latin letters, the shape of an apostrophe, or invisible characters. Other misspellings aren't caught, so "Loreal" can be added beside "L'Oréal", and would split that product's scores. Pairs that an earlier release saved both stay, and staff can rename them apart but not merge them.

## Starting it
It's written in Stet, and its tests and `stet run --watch` need Node 22.15 or later.

    ADMIN_EMAIL=you@example.com ADMIN_PASSWORD=a-long-password stet run --watch

Open http://127.0.0.1:8081, sign in, and add a foundation and its shades under Staff → Catalog. Customers join by themselves, with a code that's mailed to them, and `stet run` prints that mail. Under Staff → People, staff invite and disable customers, and admins give roles. Any admin can demote or disable another.

Demoting or disabling an admin withdraws every unaccepted invitation as staff or admin, whoever sent it, and says which, so that you can send them again. Customers' invitations stay, and so do accounts that have already joined. So if you don't trust that admin, look through People for any other account of theirs that has a role. If an earlier release removed them, withdraw their invitations by hand.

    stet prove              # proves the claims
    stet test --scripts     # runs the tests, and opens the built server's page in Chromium

## What's proved
These hold for the server, whatever calls it's sent. The next section says where the proofs stop.

- **The shelf.** It has every bottle that's on the shelf and isn't yours, once each, and no other. Your own shades come first, then the highest scores, and then the newest. The shelf and a bottle's page always find their shades in the catalog.
- **Scores.** A score is exactly the number of customers who wear the bottle's shade and one of yours, disabled accounts included. Each counts once, and you and the owner don't count. A bottle's page also says exactly how many of them wear each of your shades.
- **Shades.** You're sent just your own list. Ticking a shade changes only that shade, and taking one off is never refused. Someone else's list can only affect the shelf, a bottle's page and the bottles that you're offered, and a listing there takes nothing from it but counts. Those counts can still give a list away, as "What isn't kept secret" explains.
- **Wrong shades only.** You can't come to wear a shade while a bottle of yours in it is on the shelf or could go back there, whether you tick it or list it first. So the counts for a bottle are the same whoever owns it, unless an earlier release let its owner wear its shade.
- **Names.** Someone else's name makes no difference to anything that a customer can look up.
- **Codes.** An accepted ask has a code, which never changes and which no other swap has had. A swap's ticket has that code for both people while it's under way, and only for the owner while the bottle waits to be given back. Nobody else can look a code up, though staff can try one that they're shown. Checking in, handing over and giving back move only the swap whose code was typed. Turning away moves only that one and the other swap of its trade.
- **One promise.** A bottle is never promised to, held for or collected by two people. While it's on the shelf, its owner may choose any waiting ask, and accepting one changes no other. A swap that falls through lets go of its bottle.
- **Offers.** You can only offer a bottle that's yours and on the shelf, and an offer never changes. Any note or score that the owner is sent with it is what their shelf would show, so they get neither once it has left the shelf.
- **Trades.** An owner may trade whenever both bottles are on the shelf and the ask is waiting, within their limit of asks for the day. That promises each bottle to the other's owner, with two different codes. Neither is ever promised without the other, or handed over before both have been checked in. Once one is handed over, the other can only be held, handed over or cleared, and never goes back on the shelf. Nobody else's trade can replace an ask of yours.
- **The counter's bottles.** A checked-in bottle stays in the list that staff are sent until they undo the check-in, hand it over, give it back or clear it. The last three are final. It can only be handed over before its swap is ended, and only given back or cleared afterwards. The exception is a trade's second bottle, which can be cleared once the first is collected.
- **Undoing a check-in.** Only staff can. They may for any bottle that's held for its asker, unless its trade's other bottle has been collected. The swap is due in again from that moment, and no code or other swap changes. The bottle can't be handed over until it's checked in again. Each undo is counted, and a press at the counter only works if it comes with its swap's current count. The same goes for a call-off, which in a trade needs the count of both swaps. That the page sends the count that it showed at the press, and that a trade's other bottle holds up no check-in, is only tested. An undo is refused if that swap has moved since the screen showed it. That it's also refused if the trade's other swap has moved isn't proved.
- **The catalog.** Adding or renaming never gives a product a name that counts as another's, or a shade one that counts as that of another in its product. Working out which names count as one is only tested.
- **Who changes what.** Only you change your shades, or list or ask in your name. Only staff change the catalog, set someone else's name, or check a bottle in and out. Only you can promise your bottle, by accepting an ask for it or by offering it in one that's still waiting. Nobody asks for their own bottle, and a bottle's owner and shade never change. Only an admin can give a role or invite staff. A change of role gives the one that they chose, but that an invitation does is only tested.
- **Disabling.** It leaves none of that account's bottles on the shelf, and none of its asks waiting. A swap that's called off doesn't put a disabled owner's bottle back. Staff can't take back the ask of a customer who isn't disabled.

The compiler also checks that only the functions named in src/main.stet can look inside a saved shade list or code, and that queries find bottles and asks by id or by an index.

### Where the proofs stop
- They take Stet's store and sign-in on trust, and say nothing of a call that panics, or of how long one takes.
- "May" means that the check before the call passes. That the whole call then succeeds is only tested.
- They don't cover the page or mail. Nor do they cover the names and counts at the counter, or whether your screens are sent each ticket and offered bottle that they should be.
- They cover what staff record, and not who walks away with a bottle. Both people have the same code, so staff tell them apart by name.
- Working out who is staff, an admin or disabled is only tested. So is telling one typed code from another, which ignores case, dashes and spaces.
- The proofs about shades, names and codes cover the queries that src/privacy.stet lists, refusals included. That's every query that's handed the saved rows. They don't cover the replies to changes, the log or the staff's list of people. That a customer can't tell who listed or asked for a bottle by something other than a name is only tested.
- Rules about saved rows are proved of each change that this release makes, starting from an empty server. Rows that another release saved are checked when a new release starts, but only for the rule of one promise and the rule that keeps a trade's swaps in step.

## What's checked at run time
Each named rule in src/state.stet is also checked at every save. These are checked there and not proved:
- No two products have the same name, and no two shades of one product, whatever their case. That includes the rows of earlier releases.
- Nobody has two standing asks for one bottle.
- No account lists more than 100 bottles, or makes more than 100 asks, in a day.

## What's only tested
- That replies don't tell a customer who listed a bottle or is asking for one, or tell anyone which of two people wears a shade, and that mutations don't give away a code. Those tests play a scene twice and compare every reply, apart from that to setting a password by a mailed link.
- That allowed calls succeed and save what was asked for, and that My asks and My bottles show the right rows, stages, offers and tickets, including what a trade is waiting for. Generated steps compare the server with a plain model, and scenes add races, lost replies, crashes and restarts.
- That someone who is signed out or disabled can't call anything, and that customers can't call what's for staff.
- That staff can't demote someone by inviting them again.
- That removing an admin withdraws just the invitations as staff or admin, and that their links never work again.
- That no mail or log has a code in it, and that mail which was held up agrees with the screens.
- That other people's withdrawn bottles and retracted asks don't add to the memory that a customer's screens need.
- That a data folder from the release before the rule of wrong shades still opens and works. It's in src/earlier_disk. So does one with look-alike and blank names, in src/lookalikes_disk.
- Accounts, mail, limits and everything on the page.

## What isn't kept secret
- Scores are exact counts. Someone who knows when you add a shade can work out others of yours from the scores that change, and staff may know that, having just handed you the bottle. Knowing who else uses the app, as staff do, can give a list away too.
- If an earlier release let an owner list a shade that they wear, staff can read their list by comparing that bottle with another, until it leaves the shelf or they take the shade off. The same goes if it let an owner tick a held bottle's shade, and that bottle goes back on the shelf after an undo.
- An offer tells the owner that one person has both that bottle and that ask, though not who.
- Notes and messages are shown as they're typed, so people can name themselves in them.

## Finding your way
- NOTES.md has the rules.
- src/ is the server. Begin with state.stet and rows/ for the data, rules.stet for how it may change, access.stet for who may see it, matching.stet for scores, and trades.stet for what ties two swaps together. privacy.stet and wrong_shades.stet prove that secrets are kept, and plain_model.tests has the plain model.
- site/ is the page, which starts in site/src/app.stet. share/ has what both sides use.
- After changing a saved type, run `stet accept`.

The page uses Stet's look, data table, dialogs, menus, toasts and combobox. It leaves out tabs, since each staff screen has its own address, and MultiSelect, since people choose their shades by seeing the whole range side by side. The bottle to offer is picked from a plain select and not the combobox, since a customer has only about 20 on the shelf.

## Putting it online
Stet's pages are experimental.

For a hosting service, run `stet release --verify --target x86_64-linux-gnu` and then `stet deploy docker`, which adds a Dockerfile and out/backup. Ship everything in out/, and give it these settings. `stet doc DEPLOY BACKUPS` has the rest.
- HOST=0.0.0.0 serves other machines, and PORT is 8080 by default. HOSTS lists the names that people call it by, separated by commas, such as notes.example.com or a router's nas.lan or nas.fritz.box. The server refuses any other, apart from an address or a local name such as localhost.
- STET_BEHIND_PROXY=https says that a proxy in front of it handles TLS. With no proxy, as on a local network, set it to `none`. Passwords and cookies then travel unencrypted.
- DATA is the folder that it saves in, which has to be on a disk that lasts. After the first start, set DATA_THERE=1, so that it won't start empty if that disk is missing. Back it up with `out/backup --from FOLDER --to NEW_FOLDER`, and never with cp.
- ADMIN_EMAIL and ADMIN_PASSWORD add an admin. Use an address that's yours, since its mail can reset the password. If no admin can sign in, a new address adds another.
- SMTP is the mail relay's HOST:PORT, and SMTP_LOGIN is user:password@HOST if it needs a login. MAIL_FROM is the sender's address, and SITE_URL is where a mail's links lead. Nobody can join until these are set. To try a built server without a relay, SMTP=log prints the mail.
