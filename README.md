# Before the Walls Close

An electrician's portal for new-home buyers, where an extra outlet's price depends on how far construction has got in that room.

- **Buyers** see their house drawn room by room. They add and remove extras, with today's price beside the price if they wait, and have a statement and a history.
- **The foreman** gets each room's list of extras to wire, says when it's due to move on, moves it, and hands the house over. **Electricians** tick those lists off.
- **The contractor** keeps the price list, sets up houses, invites everyone, and can download the site's orders.

[NOTES.md](NOTES.md) has the rules, and the questions that the brief left open.

## Starting it

    ADMIN_EMAIL=you@example.com ADMIN_PASSWORD=choose-a-password stet run --watch

Open http://127.0.0.1:8081 and sign in with those, as the contractor. Under Price list, start with the common extras. Under Site, add a house. Under People, invite a foreman and a buyer: `stet run` prints each invitation's link in place of mailing it. Any contractor can demote or disable another.

`stet test` runs the tests, which need Node 22.15 or later and Chromium, and `stet prove` checks the proofs.

## What's proved
These are proved of every change that the server can make (src/rules.stet), and are checked again as each is saved:
- A new order has the listed price for its room's stage, and its stage, price and quantity never change.
- A room never advances while an extra in it is unwired, so no unwired extra is ever left in a room that has moved past the stage at which it was ordered.
- An extra that's wired isn't removed, and nor is a room that has orders.
- Only a house's buyers order for it, and only they or the contractor remove an order. No buyer changes what's wired.
- Only the foreman moves a room, one stage at a time, sets its date or hands a house over. Only the contractor changes the price list, sets up houses and rooms, or says who is buying.
- A house is handed over only when it's all painted and wired, and its rooms and orders then stay as they are until it's reopened.
- Each change to an order or a stage adds to the house's history, and no entry is edited or removed. What an entry says is only tested.

These are proved of the function that decides:
- An order that's accepted is saved with the stage, the price and the quantity that the buyer's page sent. A quote passes exactly when it matches the room and the price list (src/ordering.stet).
- A buyer is let into their own house and no other (`admit` in src/access.stet). The compiler checks that nothing else, apart from the rules, can unlock an order's terms or a history entry.

## What's only tested
- That each query asks `admit` about the person who is calling, and so shows a buyer nothing of another house. One test tries every route as every role, and another compares a neighbor's replies with and without an order next door.
- That what's allowed does succeed, and what each refusal says.
- Totals, counts, wiring lists, dates, accounts, and all that the page shows or sends.
- Presses at the same moment, lost replies, crashes and restarts (src/mishaps.tests).

## The code
src/ is the server. Start at state.stet for the data, rules.stet for how it may change, and access.stet for who may do what. site/src/ is the page, which starts in app.stet, and share/ has the stages and prices that both use. Most tests start from the small site in src/site.tests.

The page uses Stet's look, data tables, dialogs, toasts, tabs, menus, icons and MultiSelect. It leaves these parts:
- `relative_time`, since a history that settles who was first needs exact times.
- `SearchableSelect`, since one site's houses fit in a plain select.
- `tooltips`, since the crew works on phones, where nothing hovers.
- `sortable`, since rooms stay in the order in which they were added.

## Putting it online
For a hosting service, run `stet release --verify --target x86_64-linux-gnu` and then `stet deploy docker`, which adds a Dockerfile and out/backup. Ship everything in out/, and give it these settings. `stet doc DEPLOY BACKUPS` has the rest.
- HOST=0.0.0.0 serves other machines, and PORT is 8080 by default. HOSTS lists the names that people call it by, separated by commas, such as extras.example.com. The server refuses any other, apart from an address or a local name such as localhost.
- STET_BEHIND_PROXY=https says that a proxy in front of it handles TLS. With no proxy, as on a local network, set it to `none`. Passwords and cookies then travel unencrypted.
- DATA is the folder that it saves in, which has to be on a disk that lasts. After the first start, set DATA_THERE=1, so that it won't start empty if that disk is missing. Back it up with `out/backup --from FOLDER --to NEW_FOLDER`, and never with cp.
- ADMIN_EMAIL and ADMIN_PASSWORD add the first contractor. Use an address that's yours, since its mail can reset the password. If no contractor can sign in, a new address adds another.
- SMTP is the mail relay's HOST:PORT, and SMTP_LOGIN is user:password@HOST if it needs a login. MAIL_FROM is the sender's address, and SITE_URL is where a mail's links lead. Nobody can be invited without these.
