# Reviews

## 2027-01-09, at 2635f88
One small bug, in how a price is shown. I found no wrong charge, lost order or leak between houses.

### Bug: a room's screen cuts off today's price
- **Input:** the contractor lists an extra at $1,299.99 for open walls, and another at $12,499.99. A buyer opens a room that has open walls, in Chromium, in a window 800, 1280 or 1920 pixels wide.
- **Right answer:** "Today" reads $1,299.99 and $12,499.99. SPEC.md says that buyers "see today's price beside the price if they wait", and NOTES.md allows any price up to $1,000,000.
- **What it did:** "Today" reads "$1,299.…" and "$12,49…", beside prices for waiting that are whole. A wider window doesn't help.
- **Also seen:** with just the common extras, a browser set to British or Canadian English cuts off the 240-volt outlet's $1,050 in a painted room, as "US$1,0…". On the statement, 10 at $12,499.99 reads "10 × $12,49…".
- The order dialog and a phone's layout show the whole price, and the right amount is charged.

### For the owner to decide
I saw each of these. README.md or NOTES.md allows it, but it could hurt someone.
1. **An old tick can land on a new place.** Eli ticks "2 × Outlet, By the sink" in the Kitchen while he's offline. Al changes the order to the Office and back, and types "On the island". When Eli is online again, his tick goes through with no warning. The order reads "On the island, Wired", the buyers can't remove it, and Fay can close the walls. Going there and back is the only way to correct a place and keep the price, so buyers have a reason to do it. Should a tick be refused once the place has changed?
2. **A removed contractor can come back through a second account.** Mal invites another address of his as a contractor, and accepts. The owner disables Mal. The second account then enables Mal and disables the owner. README.md says to look through People for such accounts, but People doesn't say who invited anyone.
3. **Leaving a room that's past its deadline can't be undone, and nothing says so.** The Den is past its deadline. Ann changes an order from there to the Office, with no warning in the dialog, and her change back is refused. So the Den's list isn't final either. This goes with the open question in NOTES.md.
4. **Taking back a mistaken move doesn't undo all of it.** Fay closes the Den's walls by mistake, Ann orders 2 outlets at $165, and Eli ticks them. Fay moves the room back, where an outlet is $85. Ann still owes $330, and can't remove the order while it's ticked. A move and a move back also clear a deadline that had passed, so that room takes orders again.
5. **A full history shuts the house for good, even to its next buyer.** A script, signed in as Ann, changed one order's room until the history had 10,000 entries, which took under a minute. The house went to Cy, whose first order was refused with "Please ask your contractor". The contractor has no way to lift that.
6. **The next buyer reads whatever the last one typed as a place.** Cy was sent "Ann Smith's oxygen, 555-0100", though the history hides Ann's name from him.
7. **A request can lapse that the foreman wasn't told of.** Fay is told "1 waiting request will lapse". While she reads that, Ann withdraws hers and Al asks for 40 outlets. Fay confirms, isn't asked again, and Al's lapses. The count was right, but NOTES.md's "asked again if more have come" could be read as covering this.

### What I tried
All of it was on the built server, by its calls and in Chromium.
- **Changing room:** 150 races of two changes and a tick, a tick sent late from an offline screen, a change sent while offline, a chosen room that's deleted, and a house at each limit.
- **Strangers:** a neighbor and a visitor, with another house's ids, history cursor and addresses. A buyer who loses the house, or is disabled, with a screen open.
- **Dialogs that are overtaken:** a removal on a sorted statement, an acceptance, a move and a deadline.
- **Odd input:** half-typed dates, daylight saving's gap and overlap, the year 9999, prices in American and German forms, bad quantities, look-alike rooms, and formulas in the CSV.
- **Mail:** no settings and then a restart, one full mailbox among good ones, control characters in a reason, and 500 of the largest requests lapsing at once.
- **Restarts:** after a kill, with the first contractor demoted or disabled, and on data from the first release.
- **Size:** 128 extras, a statement of 500 orders, and 400 houses with 12,000 unwired orders. The slowest screen was the site's wiring list, at about 3 seconds for 100 such houses and 11 for 400.

## 2027-01-09, a second look, at ae77d23
One small bug, in the contractor's search of orders. I found no wrong charge, lost order or leak between houses. The code hasn't changed since the review above, so its findings stand.

### Bug: searching Orders for a numbered house totals and downloads other houses too
- **Input:** on January 9, 2027, Lot 1's buyer orders an outlet ($85), Lot 2's a ceiling light ($140), and Lot 3's a 240-volt outlet ($480), each for the Kitchen. The contractor opens Orders, types `Lot 2` in the search box, and chooses "Download CSV".
- **Right answer:** Lot 2's one order, with a total of $140. The screen says "The totals and the download follow your search and filters", it's the list that the contractor bills from, and the app itself suggests names such as "Lot 4".
- **What it did:** it listed all three orders, with a total of $705, and the file had all three houses, with the places that their buyers typed. `Lot 1` gave the same, and so did `Lot 7`, `Lot 9` and `Lot 27`, which don't exist. `Lot 3` gave just its own $480, so the search can seem to work. Quotation marks find nothing.
- **Also seen:** on a site of 100 houses, `Plot 27` matched all 3,001 orders. `To be wired` and `$85` match nothing, though rows show those very words.
- The rows do name their houses. The House filter and each house's statement are right.

### For the owner to decide
I saw each of these. README.md and NOTES.md don't rule it out, but it could hurt someone.
1. **A buyer can pay twice for what they asked for once.** Ann requests 2 outlets, "By the sink". Fay lifts the deadline, and the mail doesn't mention the request. Ann orders the same 2 outlets, and Fay then accepts the request. Neither dialog mentions the other, and the house owes $340. Ann can remove one only until it's ticked.
2. **The price can rise long before the deadline that a buyer was mailed.** Ann is mailed "Orders close on Friday, January 29" for the Den. Fay closes its walls on January 9, and her dialog doesn't mention that deadline. An outlet goes from $85 to $165, and nobody is mailed.
3. **Nobody is mailed about a cancellation.** The contractor cancels Ann's car charger, and Fay closes the Garage's walls. The order is gone from the room, and only History says why. To order it again now costs $790, and not $480. A declined request is mailed, though less is at stake.
4. **The description that a buyer agreed to isn't kept.** Ann orders a 240-volt outlet "On its own 50-amp circuit", and the contractor changes that to "On a shared 20-amp circuit". The old words are then in no order, wiring list or history entry, so neither Ann nor the electrician can tell what she bought.
5. **Disabling a buyer whose sale fell through doesn't take them off the house.** The contractor disables Ann, and invites Cy to Lot 1. Cy sees "Ann and Cy", and her name in the history. Her request for $4,800 keeps waiting, and when Fay accepts it, Cy's house owes that. README.md gives the right step, but People doesn't prompt for it.
6. **"Cancel" doesn't stop an order that's waiting for a signal.** Offline, Ann presses "Place order" and then "Cancel". The dialog stays, with "Waiting for the server", and the order is placed when she's online again.
7. **Ticks made with no signal are dropped after about half a minute.** Eli's boxes clear, and a notice for each asks him to try again. It names the extra and its place, run together, but not the house or the room.
8. **A deadline for "every room" reopens those that had closed.** The Kitchen is past its deadline. Fay sets one for the Den and ticks that box, and the Kitchen takes orders again. The dialog doesn't say so.
9. **A new house can get a room that wasn't typed.** The dialog says "Type a name and press Enter". `Bedroom` then adds "Bedroom 3", and `Hall, upstairs` adds two rooms. Both show before the house is saved.

### What I tried
All of it was on the built server, by its calls and in Chromium, and chosen for what the first review left.
- **Lists:** Orders' search, filters and download, with look-alike and punctuated names. Look-alike rooms on a statement. A printed statement and wiring list of 90 orders, and a wiring list printed in dark mode. Long names at widths from 320 to 1280.
- **Bad networks:** an order that's offline, slow, pressed twice or has its reply lost, also across a change of price. Each made exactly one order.
- **Accounts:** odd addresses, repeated invitations, a disabled person's reset link and unsent tick, a changed password, and a changed ADMIN_EMAIL. Two contractors demoting each other at once, 40 times, or editing one person. Two accounts in one browser, and Back after signing out.
- **Neighbors:** a buyer's live connection carried nothing when the house next door ordered.
- **Running it:** plain HTTP under a host name, with a real relay, from invitation to order. Each data file cut short, damaged or missing, and two servers on one folder. A journal that's cut short starts without its last orders, and the log says so. A damaged or missing one doesn't start.
- **Size:** nine tabs in one browser, and 27 live screens on a site of 3,000 orders, where a tick showed in under a second.
- **Not tried:** backups. `stet release` passed, but this machine lacks the tools for its `--verify` and for `stet deploy docker`, which writes out/backup.
