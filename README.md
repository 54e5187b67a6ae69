# Before the Walls Close

This is a portal in which the buyers of new homes order extras, such as outlets and lights, from their electrical contractor. An extra is cheapest while its room's walls are open, and usually costs more once they're closed or painted. An order keeps the price at which it was accepted, and a room can't move on until its extras are wired.

The contractor keeps the price list, sets up the houses and invites everyone else. Buyers order for their own house, and see no other. Electricians tick off what they've wired. The foreman moves each room from stage to stage, and hands the house over. The app says what each house owes, but takes no payments.

## Try it
Start the server from this folder. It saves its data in data/.

    ADMIN_EMAIL=you@example.com ADMIN_PASSWORD=choose-a-password stet run

1. Open http://127.0.0.1:8080, and sign in with that address and password. You're the contractor.
2. Under Price list, choose "Start with common extras".
3. Under Site, choose "New house", name it `Lot 1`, and choose "Add house".
4. Under People, choose "Invite someone", and invite `Ann`, at `ann@example.com`, as a Buyer of Lot 1. Then invite `Fay`, at `fay@example.com`, as a Foreman. The server prints each invitation's link in your terminal, in place of mailing it.
5. Open Ann's link, set a password of at least 8 characters, and sign in as her. Choose the Kitchen, where an outlet costs **$85** today, and $165 once the walls close. Choose "Add" beside Outlet, and then "Place order".
6. Open Fay's link, set a password, and sign in as her. Choose Lot 1. The Kitchen's walls can't be closed yet, so tick "1 × Outlet" to say that it's wired. Then choose "Close the walls", and confirm that.
7. Sign out from the menu under Fay's name, and sign in as Ann. Another outlet in the Kitchen now costs **$165**, but her Statement still has the first one at **$85**.

## Other jobs
- **To close a room to new orders,** the foreman chooses "Order deadline" on its card. After that time its buyers can only make requests, which the foreman accepts or declines.
- **If a room was moved by mistake,** the foreman moves it back from its card's menu.
- **If an order is in the wrong room,** a buyer chooses "Change room" beside it.
- **If an extra can't be done,** the contractor cancels it on the house's statement, and says why.
- **To bill a house,** type its whole name in the search of Orders, which then lists only that house's orders, even if it has none. Any other search lists each order whose extra, house or room has the whole search, as one phrase, in its name. Case and spacing are ignored, as they are for duplicate names. Filters narrow the result, and the totals and the download follow it.
- **When a sale falls through,** choose "Disable" on its buyer under People, and answer "No longer buying". To leave their account working, choose "Change role or house" instead. Then give the house to its next buyer.
- **When a contractor leaves,** any other can disable them or give them another role. People then marks their unaccepted invitations as stopped, so choose "Invite again" for anyone whom you still want. Look there too for accounts that they made, or whose role they changed, since those keep working.

[NOTES.md](NOTES.md) has the rules in full.

## What's proved and what's tested
`stet prove` checks the proofs, and `stet test --scripts` runs the tests, which need Node 22.15 or later and Chromium.

These things are proved of the server:
- **Prices.** A new order has the listed price for its room's stage, and its price and quantity never change. An order or a request is refused unless its screen matches the room's stage and the price list.
- **Wiring.** A room never advances while an extra in it is unwired, and an extra that's wired is never removed. A room's list has every extra that holds it up.
- **Roles.** Every order was placed or asked for by one of its house's buyers. Only the foreman moves a room, sets a deadline or hands a house over, and only the contractor changes prices or says who is buying a house.
- **Deadlines.** Past its deadline, a room gains an order only when the foreman accepts a request. That uses the request up, and the order has its terms.
- **Changing an order.** An order changes room whole, and its house owes the same. A tick, a removal, a cancellation or a change of room is refused unless the order is in the room and at the place that its screen showed.
- **What goes through.** Until a house is handed over, its buyers can always order from an up-to-date screen, within the room's deadline and the house's limits. The foreman can always move an unpainted room on once nothing in it is unwired.
- **Bills.** A house's statement, and the contractor's list, have each order exactly once, at its accepted price times its quantity.
- **History.** Each change to an order or a stage writes one entry, with its true author and time, and no entry is edited or removed. A buyer's page of history doesn't name a past buyer as the author of an order or a request, or give a reason from before they got the house.
- **Privacy.** What a query about the site sends a buyer depends only on their own house, their account and the price list. Of a page of history, it's only proved that each line is from their own house, and that other houses don't affect whether it's refused. The proof lists today's queries by hand, and leaves out the list of people and the clock.

Of the page, it's proved only that a search for the name of just one house finds exactly that house's orders. All else that the page shows, adds up or sends is only tested, so "its screen" above means what the page sent.

The checks on who may be mailed about a house, and on a stopped invitation's link, are proved. That each mail and each link goes through them is only tested, as are a mail's words, due dates, unique names, the paging of history and the words of most refusals. It's also only tested that setting up prices, houses, deadlines and accounts succeeds. The rule that only the contractor sets someone else's name is checked on every change, and isn't proved.

The tests compare long runs of mixed steps with a plain model, try every route as every role, and compare a neighbor's replies with and without changes next door. They also cover presses at the same moment, lost replies, crashes and floods. Layouts were tried only in Chromium, and a device whose clock is wrong only by hand.

The proofs take Stet's word for the store, accounts, sessions and the order of ids. They don't rule out a slow reply, or a call that panics and saves nothing. They don't cover rows that another release saved, though the server checks a few rules on those as it starts.

## Known limits
- A removed contractor can come back through a second contractor's account that they had already accepted, and People doesn't say who invited anyone.
- An order that leaves a room which is past its deadline can't go back, and the dialog doesn't warn of that.
- Moving a room back doesn't lower the price of orders that were placed meanwhile, or bring back the deadline that the move cleared.
- A house whose history has 10,000 entries takes no more orders, even from its next buyer, and the contractor can't lift that.
- A house's next buyer reads whatever the last one typed as an order's place.
- If one request is withdrawn and another made while the foreman confirms a move, the new one lapses without a second question.
- A buyer who orders an extra while their request for it is still waiting pays twice if the foreman then accepts the request.
- The foreman can move a room on, and so raise its prices, before the deadline that its buyers were mailed, and they aren't told.
- An order doesn't keep the description that its buyer agreed to, so that's lost if the contractor changes it.
- "Cancel" doesn't stop an order that's waiting for a signal, which is placed once the buyer is online again.
- A tick that's made with no signal is dropped after about half a minute, and the notice doesn't name its house or room.
- A deadline for every room reopens those whose orders had closed, and the dialog doesn't say so.
- A new house can get a room that wasn't typed, since Enter takes a suggestion and a comma splits a name, though both show before it's saved.

## Putting it online
For a hosting service, run `stet release --verify --target x86_64-linux-gnu` and then `stet deploy docker`, which adds a Dockerfile and out/backup. Ship everything in out/, and give it these settings. `stet doc DEPLOY BACKUPS` has the rest.
- HOST=0.0.0.0 serves other machines, and PORT is 8080 by default. HOSTS lists the names that people call it by, separated by commas, such as extras.example.com. The server refuses any other, apart from an address or a local name such as localhost.
- STET_BEHIND_PROXY=https says that a proxy in front of it handles TLS. With no proxy, as on a local network, set it to `none`. Passwords and cookies then travel unencrypted.
- DATA is the folder that it saves in, which has to be on a disk that lasts. After the first start, set DATA_THERE=1, so that it won't start empty if that disk is missing.
- ADMIN_EMAIL and ADMIN_PASSWORD add the first contractor. Use an address that's yours, since its mail can reset the password. If no contractor can sign in, a new address adds another.
- SMTP is the mail relay's HOST:PORT, and SMTP_LOGIN is user:password@HOST if it needs a login. MAIL_FROM is the sender's address, and SITE_URL is where a mail's links lead. Nobody can be invited without these, and mail to buyers waits until they're set.

Back the data up with `out/backup --from FOLDER --to NEW_FOLDER`, and never with cp. **Backups haven't been tried,** and nor have `--verify` and `stet deploy docker`, so try restoring one before you rely on it.

### Upgrading
- Take a backup first. A release from before "Change room" won't start on data that this one has written.
- Have everyone reload. A page from before presses carried an order's place can't tick, remove or cancel an order, or change its room.
- Look through People for buyers who were disabled by an earlier release. They still have their houses, and their requests still wait, so use "Change role or house" on any who are no longer buying.
- Withdraw any invitation that you don't know. One from a release that didn't record senders stops only when a contractor is next disabled or given another role, so if its sender left before that upgrade, it may work for the rest of its week.

## The code
The server is in src/. Start at state.stet for the data, rules.stet for how it may change, and access.stet for who may do what. facts.stet, expected.stet and privacy.stet are only for proofs. The page is in site/src/, and starts in app.stet. share/ has what both use, and [AGENTS.md](AGENTS.md) says how to make a change.

The page uses Stet's look, data tables, dialogs, toasts, tabs, menus, icons and MultiSelect. It leaves these parts:
- `GroupedTable` would put a statement's rooms by alphabet, so the statement is built from that package's `Table`, `GroupRow` and `TableRow`.
- The data table's `Toolbar` and `Search` go word by word in every column, so Orders has its own box.
- `relative_time` isn't exact enough for a history that settles who was first.
- `SearchableSelect` isn't needed, since a site's houses and a house's rooms fit in a plain select.
- `tooltips` don't suit a crew that works on phones, where nothing hovers.
- `sortable` isn't needed, since rooms stay in the order in which they were added.
