# Before the Walls Close

An electrician's portal for new-home buyers, where an extra outlet's price depends on how far construction has got in that room.

- **Buyers** see their house drawn room by room. They add and remove extras, with today's price beside the price if they wait, can change an unwired order's room, and have a statement and a history. Once a room is past its deadline, they can only make a request.
- **The foreman** gets each room's list of extras to wire, says when it's due to move on and when its orders close, answers late requests, moves it, and hands the house over. **Electricians** tick those lists off.
- **The contractor** keeps the price list, sets up houses, invites everyone, and can download the site's orders.

[NOTES.md](NOTES.md) has the rules.

## Starting it

    ADMIN_EMAIL=you@example.com ADMIN_PASSWORD=choose-a-password stet run --watch

Open http://127.0.0.1:8081 and sign in with those, as the contractor. Under Price list, start with the common extras. Under Site, add a house. Under People, invite a foreman and a buyer: `stet run` prints each invitation's link in place of mailing it. Any contractor can demote or disable another.

**To make a room's list final,** the foreman chooses "Order deadline" on its card. Late requests then wait under Requests, and hold nothing up. The house's buyers are mailed about deadlines, answers, and requests that a move or a handover lapses.

**If an order is in the wrong room,** a buyer chooses "Change room" beside it, and it keeps its price. The new room has to be at the same stage, and not past its deadline.

**When a contractor leaves,** disable them or give them another role. Their unaccepted invitations stop, and People marks those as stopped. Choose "Invite again" for anyone whom you still want. Accounts that were already accepted keep working, so look through People for accounts that the departing contractor made, or whose role they changed.

**When a sale falls through,** take the house from its buyer under People, and give it to the next. They take over its orders, but don't see the last buyer's name in its history, or why earlier orders were canceled or requests declined. The last buyer's waiting requests lapse. The next buyer does see the place that was typed for each order.

`stet test` runs the tests, which need Node 22.15 or later and Chromium, and `stet prove` checks the proofs.

## What's proved
**Of every change that the server can make** (src/rules.stet). All but "no unwired extra is left" are also checked as each change is saved:
- A new order has the listed price for its room's stage, and its stage, price, quantity and other terms never change. Only its place can, and only as it changes room.
- Only a house's buyers change an order's room, and only while it's unwired. It leaves one room and arrives whole in one other, at the same stage, and no other order changes.
- A room never advances while an extra in it is unwired, so no unwired extra is left in a room that has moved past the stage at which it was ordered.
- Once a room moves on, each extra in it stays ticked until the room is moved back, whatever stage it was ordered at.
- An extra that's wired isn't removed. Nor is a room that has orders or waiting requests, or a house that has rooms or a history.
- No order or request takes a house past 500 orders and waiting requests, or past 10,000 entries in its history. No change of room takes it past those entries.
- Every order is placed by one of its house's buyers, or made by the foreman from a request. Only those buyers or the contractor remove one. No buyer changes what's wired.
- Only the foreman changes a deadline, and a new one is in the future. A move clears its room's, and a handover all of its house's.
- Past its deadline, a room gains no order, even from another room, unless the foreman accepts a request. An acceptance uses that request up, and adds one order with its room, stage, extra, name, price, quantity and place.
- Only an open house's buyers make a request, for a room that's past its deadline, at the listed price for its stage. It never changes, and unless it lapses, only that house's buyers or the foreman take it away.
- No request outlasts a move of its room, a handover, or its asker's having the house.
- Only the foreman moves a room, one stage at a time, sets its date or hands a house over. Only the contractor changes the price list, sets up houses and rooms, or says who is buying.
- When a buyer is given a house, the point that its history has reached is recorded, and stays as it is for as long as they have that house.
- Only a contractor changes whose an invitation is, and only to themselves. A contractor's recorded removal is never taken back.
- A house is handed over only when it's all painted and wired, and its rooms and orders then stay as they are until it's reopened.
- Each order, removal, cancellation, change of room, tick, untick, move, handover, reopening, request, withdrawal, acceptance and decline, and each press that changes deadlines, writes one entry in its house's history. A lapse writes none. The entry has the true author, time and kind of event, and the true rooms, stage, extra, quantity, price and deadline where it has those. No other entry is written, and none is edited or removed.

**Of the mutations that do the day's work** (the claims at the top of each):
- A buyer's order for their own house, unless it's been handed over, goes through exactly when their screen matches the room's stage and the price list, the room isn't past its deadline, and the house is within its limits. It's saved with the extra, the name, the stage and the price that they saw, and the quantity and the place that they typed. Even if it's refused, it makes no request.
- A request is taken on the same terms, but only past the deadline, and is saved with what they saw and typed. Making, withdrawing or declining one changes no order.
- The foreman can accept a waiting request exactly when its extra is on offer with the name, description and price that its buyer saw, and the house is within its limits. The foreman can always decline one, and its house's buyers can always withdraw it. None of these changes another request, and a decline's entry has the reason that was given.
- A buyer's change of room in their own open house goes through exactly when the order is unwired and in the room that they saw, the new room is another of that house's at the same stage and isn't past its deadline, and the history has under 10,000 entries. It's saved with the place that they typed. The house has as many orders as before, and what they cost adds up to the same.
- A deadline that's saved goes to just the rooms that its press covers, changes no order or request, and has just the rooms that changed in its entry. That a press goes through, with the time that was typed, is only tested.
- The foreman can move an unpainted room of an open house on, from the stage that they saw, exactly when nothing in it is unwired. They can always hand a finished house over. So no request holds either up.
- Removing, canceling, ticking, moving back and reopening each go through exactly when NOTES.md allows. A removal, a cancellation or a tick changes no other order, and a move no other room. A cancellation's entry has the reason that was given.

**Of mail about a house** (`may_be_mailed` in src/access.stet):
- It allows only an accepted, enabled account that has the house, and that wasn't given it after the press. That it's asked at the press and again as each mail is sent, that the mail is sent at all, and what it says, are only tested.

**Of invitations** (src/invitations.stet):
- Recording a contractor's removal stops exactly their invitations and those with no known sender. `check_open` refuses exactly those that have stopped. That disabling and demoting record a removal, and that choosing a password asks `check_open`, are only tested.
- Disabling, enabling, and changing a role or a house leave every stopped invitation stopped.
- The compiler checks that no other export disables someone or sets a role, apart from inviting.

**Of what the queries send** (src/expected.stet):
- A house's statement and the contractor's list have each order exactly once, at its accepted price times its quantity. A room's total and counts add up just that room's orders, each once.
- A room's wiring list has every extra that holds the room up. It's all ticked, and its count of what's to wire is 0, exactly when nothing does. The site's list has that list for each room that's held up, in every house that hasn't been handed over.
- A house's list of requests, and the site's, has each waiting request as it was made. A room is sent with its deadline and its count of requests. The order of the site's list, and the count in the foreman's navigation, are only tested.
- A buyer is offered every extra that's on offer, at the listed price for that room's stage, with the listed prices for waiting.
- Each line on a page of history is an entry of that house, as it was written, with two exceptions for a buyer and none for the crew. An order, a removal, a change of room, a request or a withdrawal by someone who isn't now buying the house reads "A previous buyer". A cancellation or a decline has no reason if it comes at or before the point recorded for that buyer, as all do that were in the history when they got the house.

**That buyers see only their own house** (src/privacy.stet):
- However two sites differ outside a buyer's house, the price list and that buyer's account, each query that's listed there gives that buyer the same reply or the same refusal. For a page of history, that covers only whether it's refused.
- A buyer who orders or asks for another house, or removes an order or a request there, or changes an order's room there, is always told just that the house can't be found.
- `set_home` in src/people.stet leaves someone with just the house that it's given, or with none if they aren't a buyer, and changes nobody else's. An invitation changes the name and the house of nobody who is already listed. That the contractor's choice is what reaches `set_home` is only tested.
- The compiler checks that only `admit` in src/access.stet, and the rules, can unlock an order's terms, a request's or a history entry. A `Visit` gives out an entry only as the line that its visitor may see.

### Where the proofs stop
- They take Stet's word for the store, for accounts and their mailed links, for who is signed in and with which role, and that a later id sorts after an earlier one, so that no two orders share one. They say nothing of a call that panics, which saves nothing, or of how long a reply takes.
- They end at the server's reply. The page adds up a statement's lines and a house's rooms by itself, works out the order dialog's figures, and counts the requests that a move or a handover will lapse.
- They say what's on a page of history, but would let it leave entries out.
- The privacy proof lists today's queries by hand, and leaves out the list of people, which the library refuses to all but the contractor, and the server's clock. Houses, rooms, deadlines, names, ticks, who made a request and mail that's waiting to go aren't locked as terms are, so a new query could read them without a `Visit`. Only the tests in src/access.tests, which try each new query by themselves, would notice.
- Rows that another release saved aren't covered. At start, `State.invariants` checks that each order has a room, each request has one at its own stage, each room has a house, and no unwired extra has been left behind.

## What's checked at run time
Only the contractor can set someone else's name. That's a `guard_rule`, which refuses a change that breaks it.

## What's only tested
- Long runs of mixed steps by six people, with stale screens and restarts, are compared with a plain model: whether each step is accepted, what one of them is then shown, and how many mails each gets (src/long_runs.tests). That also covers due dates, the order of the site's wiring list and that it has no room twice, and that the history's pages have every entry, newest first.
- Runs of invitations by contractors who are disabled, demoted and restored are compared with a model of whose each invitation is, which links work, and what People marks as stopped (src/invitation_runs.tests). src/invitations.tests adds races, unsent mail and invitations from an earlier release, and test/invitation_flood.mjs removes a contractor who has sent 11,000.
- The owner's cases for changing an order's room, that it's then listed by when it was accepted, that nobody is mailed, and that an open dialog doesn't follow an order to its new room (src/room_changes.tests). test/flood.mjs has the case at the limits.
- Every route is tried as every role. Other tests compare all of a neighbor's replies, to writes too, with and without orders, removals, cancellations, changes of room, ticks, dates, deadlines, requests, answers, moves, a resale and a handover next door, and all of a house's next buyer's replies with two different reasons for a cancellation and a decline (src/access.tests).
- The owner's cases for deadlines and requests (src/late_cases.tests), and each mail's words and who gets it after an outage (src/notices.tests). test/slow_relay.mjs takes a house from a buyer whose mail is half sent.
- Each rule in src/rules.stet refuses a change that breaks it (src/rules.tests).
- That setting up houses, prices, dates and accounts succeeds, that names are unique and don't look alike (src/names.tests), what other refusals say, and all that the page shows or sends.
- That a press on an old People screen doesn't undo another contractor's correction (src/people.tests).
- A buyer who floods the built server with the largest orders or requests is stopped, and the crew's screens still load (test/flood.mjs).
- Presses at the same moment, lost replies, crashes and restarts (src/mishaps.tests, src/requests.tests and src/room_changes.tests).

That the page follows the server's clock on a device whose own is wrong was tried by hand, since a scene gives both the same clock.

## The code
src/ is the server. Start at state.stet for the data, rules.stet for how it may change, and access.stet for who may do what. facts.stet, expected.stet and privacy.stet are only for proofs. site/src/ is the page, which starts in app.stet, and share/ has the stages and prices that both use. Most tests start from the small site in src/site.tests.

The page uses Stet's look, data tables, dialogs, toasts, tabs, menus, icons and MultiSelect. It leaves these parts:
- `GroupedTable`, since it puts a statement's rooms by alphabet. The statement is built from that package's `Table`, `GroupRow` and `TableRow`.
- `relative_time`, since a history that settles who was first needs exact times.
- `SearchableSelect`, since one site's houses, and one house's rooms, fit in a plain select.
- `tooltips`, since the crew works on phones, where nothing hovers.
- `sortable`, since rooms stay in the order in which they were added.

## Putting it online
For a hosting service, run `stet release --verify --target x86_64-linux-gnu` and then `stet deploy docker`, which adds a Dockerfile and out/backup. Ship everything in out/, and give it these settings. `stet doc DEPLOY BACKUPS` has the rest.
- HOST=0.0.0.0 serves other machines, and PORT is 8080 by default. HOSTS lists the names that people call it by, separated by commas, such as extras.example.com. The server refuses any other, apart from an address or a local name such as localhost.
- STET_BEHIND_PROXY=https says that a proxy in front of it handles TLS. With no proxy, as on a local network, set it to `none`. Passwords and cookies then travel unencrypted.
- DATA is the folder that it saves in, which has to be on a disk that lasts. After the first start, set DATA_THERE=1, so that it won't start empty if that disk is missing. Back it up with `out/backup --from FOLDER --to NEW_FOLDER`, and never with cp.
- ADMIN_EMAIL and ADMIN_PASSWORD add the first contractor. Use an address that's yours, since its mail can reset the password. If no contractor can sign in, a new address adds another.
- SMTP is the mail relay's HOST:PORT, and SMTP_LOGIN is user:password@HOST if it needs a login. MAIL_FROM is the sender's address, and SITE_URL is where a mail's links lead. Nobody can be invited without these, and mail to buyers waits until they're set.

A release from before "Change room" won't start on data that this one has written, so take a backup before upgrading.

An invitation from a release that didn't record senders stops when any contractor is next disabled or given another role. If one left before that upgrade, their invitations may work for the rest of their week, so withdraw any that you don't know.
