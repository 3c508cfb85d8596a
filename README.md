# The Wrong Shade Swap

A beauty counter's exchange for unopened foundation that was bought in the wrong shade. Customers record the shades that suit them and list their mistakes. The shelf recommends a bottle when other customers wear both its shade and one of yours, and says how many do. You ask, the owner accepts, and you both get a code. The owner drops the bottle at the counter with it, and you collect it. Customers never see each other's names.

## Starting it
It's written in Stet, and its tests and `stet run --watch` need Node 22.15 or later.

    ADMIN_EMAIL=you@example.com ADMIN_PASSWORD=a-long-password stet run --watch

Open http://127.0.0.1:8081, sign in, and add a foundation and its shades under Staff → Catalog. Customers join by themselves, with a code that's mailed to them, and `stet run` prints that mail. Under Staff → People, staff invite and disable customers, and admins give roles. Any admin can demote or disable another.

    stet prove              # proves the claims
    stet test --scripts     # runs the tests, and opens the built server's page in Chromium

## What's proved
- **Scores.** Each score that the server sends, for the shelf or for one bottle, is exactly the number of customers who wear its shade and one of yours. Each counts once, and you and the owner don't count.
- **One promise.** Starting from an empty server, no call can leave a bottle promised to, held for or collected by two people, and a collected swap never changes stage again. The first of these is also checked at every save.
- **Who changes what.** Only you change your shades, or list or ask in your name. Only staff change the catalog, or check a bottle in and out. Only a bottle's owner accepts an ask. Nobody asks for their own bottle, and a bottle's owner and shade never change.
- **Codes.** An accepted ask has a code, which never changes. The function that reads a code gives it only to the swap's two people.

The compiler also checks that just three functions can look inside a saved shade list or code, which src/main.stet names. The proofs take Stet's store and sign-in on trust.

## What's only tested
- Which bottles are on your shelf, their order, and how a score splits among your shades.
- That replies don't tell a customer who listed a bottle or is asking for one, or tell anyone which of two people wears a shade. Those tests play a scene twice and compare every reply.
- That the counter needs the right code. That no two swaps share one is checked at every save.
- That allowed calls succeed and save what was asked for, through races, lost replies, crashes and restarts.
- Accounts, mail, limits and everything on the page.

Scores are exact counts. So someone who already knows who else uses the app, or who owns a bottle, may be able to infer some of their shades. Notes and messages are shown as they're typed, so people can name themselves in them.

## Finding your way
- NOTES.md has the rules, and the open questions about the brief.
- src/ is the server. Begin with state.stet and rows/ for the data, rules.stet for how it may change, access.stet for who may see it, and matching.stet for scores.
- site/ is the page, which starts in site/src/app.stet. share/ has what both sides use.
- After changing a saved type, run `stet accept`.

The page uses Stet's look, data table, dialogs, menus, toasts and combobox. It leaves out tabs, since each staff screen has its own address, and MultiSelect, since people choose their shades by seeing the whole range side by side.

## Putting it online
Stet's pages are experimental.

For a hosting service, run `stet release --verify --target x86_64-linux-gnu` and then `stet deploy docker`, which adds a Dockerfile and out/backup. Ship everything in out/, and give it these settings. `stet doc DEPLOY BACKUPS` has the rest.
- HOST=0.0.0.0 serves other machines, and PORT is 8080 by default. HOSTS lists the names that people call it by, separated by commas, such as notes.example.com or a router's nas.lan or nas.fritz.box. The server refuses any other, apart from an address or a local name such as localhost.
- STET_BEHIND_PROXY=https says that a proxy in front of it handles TLS. With no proxy, as on a local network, set it to `none`. Passwords and cookies then travel unencrypted.
- DATA is the folder that it saves in, which has to be on a disk that lasts. After the first start, set DATA_THERE=1, so that it won't start empty if that disk is missing. Back it up with `out/backup --from FOLDER --to NEW_FOLDER`, and never with cp.
- ADMIN_EMAIL and ADMIN_PASSWORD add an admin. Use an address that's yours, since its mail can reset the password. If no admin can sign in, a new address adds another.
- SMTP is the mail relay's HOST:PORT, and SMTP_LOGIN is user:password@HOST if it needs a login. MAIL_FROM is the sender's address, and SITE_URL is where a mail's links lead. Nobody can join until these are set. To try a built server without a relay, SMTP=log prints the mail.
