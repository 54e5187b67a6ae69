# Before the Walls Close

An electrician's portal for new-home buyers, where an extra outlet's price depends on how far construction has got in that room.

- **Buyers** see their house drawn room by room. They add and remove extras, with today's price beside the price if they wait, can change an unwired order's room, and have a statement and a history. Once a room is past its deadline, they can only make a request.
- **The foreman** gets each room's list of extras to wire, says when it's due to move on and when its orders close, answers late requests, moves it, and hands the house over. **Electricians** tick those lists off.
- **The contractor** keeps the price list, sets up houses, invites everyone, and can download the site's orders.

[NOTES.md](NOTES.md) has the rules.

## Starting it

    ADMIN_EMAIL=you@example.com ADMIN_PASSWORD=choose-a-password stet run --watch

Open http://127.0.0.1:8081 and sign in with those, as the contractor. Under Price list, start with the common extras. Under Site, add a house. Under People, invite a foreman and a buyer: `stet run` prints each invitation's link in place of mailing it. Any contractor can demote or disable another.

**To close a room to new orders,** the foreman chooses "Order deadline" on its card. Late requests then wait under Requests, and hold nothing up. Buyers can still remove an unwired order, or change it to another room. The house's buyers are mailed about deadlines, answers, and requests that a move or a handover lapses.

**If an order is in the wrong room,** a buyer chooses "Change room" beside it, and it keeps its price. The new room has to be at the same stage, and not past its deadline.

**If an extra can't be done,** the contractor cancels it on the house's statement. Each of its buyers is mailed the room, the extra, the quantity, the amount and the reason.

**To bill a house,** type its whole name in the search of Orders. That lists only that house's orders, even if it has none. Any other search lists each order whose extra, house or room has the whole search, as one phrase, in its name. Case and spacing are ignored, as they are for duplicate names. Filters narrow the result, and the totals and the download follow it.

**When a contractor leaves,** disable them or give them another role. Their unaccepted invitations stop, and People marks those as stopped. Choose "Invite again" for anyone whom you still want. Accounts that were already accepted keep working, so look through People for accounts that the departing contractor made, or whose role they changed.

**When a sale falls through,** choose "Disable" on its buyer under People, and answer "No longer buying". To leave their account working, choose "Change role or house" instead. Then give the house to its next buyer. They take over its orders, but don't see the last buyer's name in its history, or why earlier orders were canceled or requests declined. The last buyer's waiting requests lapse. The next buyer does see the place that was typed for each order.

`stet test` runs the tests, which need Node 22.15 or later and Chromium, and `stet prove` checks the proofs.

## What's proved
The proofs are about the server, and the page is only tested, but for one rule of its search. A house is "open" until it's handed over.

**Of every change that the server can make** (src/rules.stet). All but "no unwired extra is left" are also checked as each change is saved:
- A new order has the listed price for its room's stage, and its stage, price, quantity and other terms never change. Only its place can, and only as it changes room.
- Only a house's buyers change an order's room, and only while it's unwired. It leaves one room and arrives whole in one other, at the same stage, and no other order changes.
- A room never advances while an extra in it is unwired, so no unwired extra is left in a room that has moved past the stage at which it was ordered.
- Once a room moves on, each extra in it stays ticked until the room is moved back, whatever stage it was ordered at.
- An extra that's wired isn't removed. Nor is a room that has orders or waiting requests, or a house that has rooms or a history.
- No order or request takes a house past 500 orders and waiting requests, or past 10,000 entries in its history. No change of room takes it past those entries.
- Every order is placed by one of its house's buyers, or made by the foreman from a request. Only those buyers or the contractor remove one. No buyer changes what's wired.
- Only the foreman changes a deadline, and a new one is in the future. A move clears its room's, and a handover all of its house's.
- Past its deadline, a room gains no order, even from another room, unless the foreman accepts a request. An acceptance uses that request up, and adds one order with its room, stage, extra, name, price, quantity and place.
- Only an open house's buyers make a request, for a room that's past its deadline, at the listed price for its stage. It never changes, and unless it lapses, only that house's buyers or the foreman take it away.
- No request outlasts a move of its room, a handover, or its asker's having the house.
- Only the foreman moves a room, one stage at a time, sets its date or hands a house over. Only the contractor changes the price list, sets up houses and rooms, or says who is buying.
- When a buyer is given a house, the server records which of its history came before them. That record stays as it is while they have the house.
- An invitation's recorded sender changes only to the contractor who is making the change. The record that a contractor was disabled or given another role is never erased.
- A house is handed over only when it's all painted and wired, and its rooms and orders then stay as they are until it's reopened.
- Each order, removal, cancellation, change of room, tick, untick, move, handover, reopening, request, withdrawal, acceptance and decline, and each press that changes deadlines, writes one entry in its house's history. Nothing else does, not even a lapse.
- An entry has the true author, time and kind of event, and any room, stage, extra, quantity, price or deadline in it is true too. No entry is edited or removed.

**Of when a press goes through, and what it saves** (the claims at the top of each mutation):
- A buyer's order for their own house, unless it's been handed over, goes through exactly when their screen matches the room's stage and the price list, the room isn't past its deadline, and the house is within its limits. It's saved with the extra, the name, the stage and the price that they saw, and the quantity and the place that they typed. Even if it's refused, it makes no request.
- A request is taken on the same terms, but only past the deadline, and is saved with what they saw and typed. Making, withdrawing or declining one changes no order.
- The foreman can accept a waiting request exactly when its extra is on offer with the name, description and price that its buyer saw, and the house is within its limits. The foreman can always decline one, and its house's buyers can always withdraw it. None of these changes another request, and a decline's entry has the reason that was given.
- A buyer's change of room in their own open house goes through exactly when the order is unwired, in the room and at the place that they saw, the new room is another of that house's at the same stage and isn't past its deadline, and the history has under 10,000 entries. It's saved with the place that they typed. The house has as many orders as before, and what they cost adds up to the same.
- A deadline that's saved goes to just the rooms that its press covers, changes no order or request, and has just the rooms that changed in its entry. That a press goes through, with the time that was typed, is only tested.
- The foreman can move an unpainted room of an open house on, from the stage that they saw, exactly when nothing in it is unwired. They can always hand a finished house over. So no request holds either up.
- In an open house, its buyers can remove any unwired order, and the contractor can cancel one. The crew can tick any order, and untick it until its room moves on. Each is refused if the order isn't in the room and at the place that they saw, and changes no other order. So a tick marks nothing as wired at a place that they didn't see. A cancellation's entry has the reason that was given.
- A buyer who has a house is disabled only along with an answer about it. "Still buying" changes no house or request. "No longer buying" goes through only if they have the house that was asked about, and then takes it from them alone, and lapses just their requests there. Neither changes an order. That an answer goes through, and that they're then signed out, is only tested.
- The foreman can always reopen a house, and can move a closed or painted room of an open house back from the stage that they saw. A move changes no other room.

**Of mail about a house** (`may_be_mailed` in src/access.stet):
- The check on who may be mailed passes only an accepted, enabled account that has had the house since before the press. It's only tested that each mail is checked, at the press and again as it's sent, that it's sent at all, and what it says.
- A cancellation that goes through starts the mail to its house's buyers once. One that's refused, and a buyer's own removal, never do.

**Of invitations** (src/invitations.stet):
- Recording that a contractor has left stops exactly the invitations that are recorded as theirs, and those with no known sender. The check on a link refuses exactly those that have stopped.
- The steps around that are only tested: that sending or changing an invitation records its sender, that disabling or demoting a contractor records that they've left, and that choosing a password checks the link. So it's only partly proved that nobody gets in by a departed contractor's invitation.
- Disabling, enabling, and changing a role or a house leave every stopped invitation stopped.
- The compiler checks that no other export disables someone or sets a role, apart from inviting.

**Of what the queries send** (src/expected.stet):
- A house's statement and the contractor's list have each order exactly once, at its accepted price times its quantity. A room's total and counts add up just that room's orders, each once.
- A room's wiring list has every extra that holds the room up. It's all ticked, and its count of what's to wire is 0, exactly when nothing does. The site's list has that list for each room that's held up, in every house that hasn't been handed over.
- A house's list of requests, and the site's, has each waiting request as it was made. A room is sent with its deadline and its count of requests. The order of the site's list, and the count in the foreman's navigation, are only tested.
- A buyer is offered every extra that's on offer, at the listed price for that room's stage, with the listed prices for waiting.
- Each line on a page of history is an entry of that house, as it was written, but two things are kept from a buyer. An order, a removal, a change of room, a request or a withdrawal by someone who isn't now buying the house reads "A previous buyer". A cancellation or a decline from before they got the house has no reason.

**Of the search of Orders** (site/src/order_search.stet):
- A search that's the name of just one house finds exactly that house's orders, among those that the page has. When two names count as the same, what other searches find, and that the list, the totals and the download follow the search, are only tested.

**That buyers see only their own house** (src/privacy.stet):
- What a query sends a buyer, or how it refuses them, depends only on their own house, their account and the price list. For a page of history, the proof is just that other houses don't affect whether it's refused, and that each line is from their own.
- A buyer who orders or asks for another house, or removes an order or a request there, or changes an order's room there, is always told just that the house can't be found. That the replies to a buyer's other presses give nothing away is only tested.
- Saving someone's house (`set_home` in src/people.stet) leaves them with just that one, or with none if they aren't a buyer, and changes nobody else's. That it's the house which the contractor chose is only tested. An invitation never changes the name or the house of someone who is already listed.
- An order's terms, a request's and a history entry are locked to their house. The compiler checks that only the rules, and the test of who may see a house (`admit` in src/access.stet), can unlock them.

### Where the proofs stop
- They take Stet's word for the store, for accounts and their mailed links, for who is signed in and with which role, and that a later id sorts after an earlier one, so that no two orders share one.
- They don't rule out a call that panics, which saves nothing, or a slow reply. So "goes through" and "can always" mean that the app doesn't refuse the press.
- They start at the call. "What they saw" and "their screen" mean what the page sent, and that it sends what it showed is only tested.
- They end at the server's reply. The page adds up a statement's lines and a house's rooms by itself, works out the order dialog's figures, and counts the requests that a move or a handover will lapse.
- They say what's on a page of history, but would let it leave entries out.
- The privacy proof lists today's queries by hand, and leaves out the list of people, which the library refuses to all but the contractor, and the server's clock. Houses, rooms, deadlines, names, ticks, who made a request and mail that's waiting to go aren't locked as terms are, so a new query could show them to a neighbor. Only src/access.tests, which finds and tries each new query, would notice. Hiding a past buyer's name and reasons is proved just for today's history query.
- Rows that another release saved aren't covered. At start, `State.invariants` checks that each order has a room, each request has one at its own stage, each room has a house, and no unwired extra has been left behind.

## What's checked at run time
Only the contractor can set someone else's name. That's a `guard_rule`, which refuses a change that breaks it.

## What's only tested
- Long runs of mixed steps by six people, with stale screens and restarts, are compared with a plain model: whether each step is accepted, what one of them is then shown, and how many mails each gets (src/long_runs.tests). That also covers due dates, the order of the site's wiring list and that it has no room twice, and that the history's pages have every entry, newest first.
- Runs of invitations by contractors who are disabled, demoted and restored are compared with a model of whose each invitation is, which links work, and what People marks as stopped (src/invitation_runs.tests). src/invitations.tests adds races, unsent mail and invitations from an earlier release, and test/invitation_flood.mjs removes a contractor who has sent 11,000.
- The owner's cases for changing an order's room, that it's then listed by when it was accepted, that nobody is mailed, and that an open dialog doesn't follow an order to its new room (src/room_changes.tests). test/flood.mjs has the case at the limits.
- What a press from a screen with an old place is told, also offline or from an open dialog (src/places.tests), and the question that "Disable" asks, with its races and crashes (src/disabling.tests).
- Drawn searches of Orders are compared with a plain version of the rule, in the list, the total and the download (src/searches.tests).
- That amounts aren't cut off, broken or overlapping, in Chromium, with the largest figures and at thirteen widths from 320 to 1,920 pixels (src/amounts.tests). Other browsers and fonts weren't tried.
- Every route is tried as every role. Other tests compare all of a neighbor's replies, to writes too, with and without orders, removals, cancellations, changes of room, ticks, dates, deadlines, requests, answers, moves, a resale and a handover next door, and all of a house's next buyer's replies with two different reasons for a cancellation and a decline (src/access.tests).
- The owner's cases for deadlines and requests (src/late_cases.tests), and each mail's words and who gets it after an outage (src/notices.tests). test/slow_relay.mjs takes a house from a buyer whose mail is half sent.
- Each rule in src/rules.stet refuses a change that breaks it (src/rules.tests).
- That setting up houses, prices, dates and accounts succeeds, that names are unique and don't look alike (src/names.tests), what other refusals say, and all that the page shows or sends.
- That a press on an old People screen doesn't undo another contractor's correction (src/people.tests).
- A buyer who floods the built server with the largest orders or requests is stopped, and the crew's screens still load (test/flood.mjs).
- Presses at the same moment, lost replies, crashes and restarts (src/mishaps.tests, src/requests.tests and src/room_changes.tests).

That the page follows the server's clock on a device whose own is wrong was tried by hand, since a scene gives both the same clock.

## The code
src/ is the server. Start at state.stet for the data, rules.stet for how it may change, and access.stet for who may do what. facts.stet, expected.stet and privacy.stet are only for proofs. site/src/ is the page, which starts in app.stet, and share/ has the stages, the prices and the comparison of names that both use. Most tests start from the small site in src/site.tests.

The page uses Stet's look, data tables, dialogs, toasts, tabs, menus, icons and MultiSelect. It leaves these parts:
- `GroupedTable`, since it puts a statement's rooms by alphabet. The statement is built from that package's `Table`, `GroupRow` and `TableRow`.
- The data table's `Toolbar` and `Search` on Orders, since they search word by word, in every column. That screen has its own box, beside the package's `Filter` and `ColumnChooser`.
- `relative_time`, since a history that settles who was first needs exact times.
- `SearchableSelect`, since one site's houses, and one house's rooms, fit in a plain select.
- `tooltips`, since the crew works on phones, where nothing hovers.
- `sortable`, since rooms stay in the order in which they were added.

## Putting it online
For a hosting service, run `stet release --verify --target x86_64-linux-gnu` and then `stet deploy docker`, which adds a Dockerfile and out/backup. Ship everything in out/, and give it these settings. `stet doc DEPLOY BACKUPS` has the rest.
- HOST=0.0.0.0 serves other machines, and PORT is 8080 by default. HOSTS lists the names that people call it by, separated by commas, such as extras.example.com. The server refuses any other, apart from an address or a local name such as localhost.
- STET_BEHIND_PROXY=https says that a proxy in front of it handles TLS. With no proxy, as on a local network, set it to `none`. Passwords and cookies then travel unencrypted.
- DATA is the folder that it saves in, which has to be on a disk that lasts. After the first start, set DATA_THERE=1, so that it won't start empty if that disk is missing. Back it up with `out/backup --from FOLDER --to NEW_FOLDER`, and never with cp.
- ADMIN_EMAIL and ADMIN_PASSWORD add the first contractor. Use an address that's yours, since its mail can reset the password. If no contractor can sign in, a new address adds another.
- SMTP is the mail relay's HOST:PORT, and SMTP_LOGIN is user:password@HOST if it needs a login. MAIL_FROM is the sender's address, and SITE_URL is where a mail's links lead. Nobody can be invited without these, and mail to buyers waits until they're set.

A page that was opened before presses carried an order's place has to be reloaded before it can tick, remove, cancel or change the room of one.

A release from before "Change room" won't start on data that this one has written, so take a backup before upgrading.

An invitation from a release that didn't record senders stops when any contractor is next disabled or given another role. If one left before that upgrade, their invitations may work for the rest of their week, so withdraw any that you don't know.
