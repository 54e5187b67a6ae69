# Reviews

## 2027-01-09, at 2635f88
One small bug, in how a price is shown. I found no wrong charge, lost order or leak between houses.

### Bug: a room's screen cuts off today's price
- **Input:** the contractor lists an extra at $1,299.99 for open walls, and another at $12,499.99. A buyer opens a room that has open walls, in Chromium, in a window 800, 1280 or 1920 pixels wide.
- **Right answer:** "Today" reads $1,299.99 and $12,499.99. SPEC.md says that buyers "see today's price beside the price if they wait", and NOTES.md allows any price up to $1,000,000.
- **What it did:** "Today" reads "$1,299.…" and "$12,49…", beside prices for waiting that are whole. A wider window doesn't help.
- **Also seen:** with just the common extras, a browser set to British or Canadian English cuts off the 240-volt outlet's $1,050 in a painted room, as "US$1,0…". On the statement, 10 at $12,499.99 reads "10 × $12,49…".
- The order dialog and a phone's layout show the whole price, and the right amount is charged.

### For the owner to decide
I saw each of these. README.md or NOTES.md allows it, but it could hurt someone.
1. **An old tick can land on a new place.** Eli ticks "2 × Outlet, By the sink" in the Kitchen while he's offline. Al changes the order to the Office and back, and types "On the island". When Eli is online again, his tick goes through with no warning. The order reads "On the island, Wired", the buyers can't remove it, and Fay can close the walls. Going there and back is the only way to correct a place and keep the price, so buyers have a reason to do it. Should a tick be refused once the place has changed?
2. **A removed contractor can come back through a second account.** Mal invites another address of his as a contractor, and accepts. The owner disables Mal. The second account then enables Mal and disables the owner. README.md says to look through People for such accounts, but People doesn't say who invited anyone.
3. **Leaving a room that's past its deadline can't be undone, and nothing says so.** The Den is past its deadline. Ann changes an order from there to the Office, with no warning in the dialog, and her change back is refused. So the Den's list isn't final either. This goes with the open question in NOTES.md.
4. **Taking back a mistaken move doesn't undo all of it.** Fay closes the Den's walls by mistake, Ann orders 2 outlets at $165, and Eli ticks them. Fay moves the room back, where an outlet is $85. Ann still owes $330, and can't remove the order while it's ticked. A move and a move back also clear a deadline that had passed, so that room takes orders again.
5. **A full history shuts the house for good, even to its next buyer.** A script, signed in as Ann, changed one order's room until the history had 10,000 entries, which took under a minute. The house went to Cy, whose first order was refused with "Please ask your contractor". The contractor has no way to lift that.
6. **The next buyer reads whatever the last one typed as a place.** Cy was sent "Ann Smith's oxygen, 555-0100", though the history hides Ann's name from him.
7. **A request can lapse that the foreman wasn't told of.** Fay is told "1 waiting request will lapse". While she reads that, Ann withdraws hers and Al asks for 40 outlets. Fay confirms, isn't asked again, and Al's lapses. The count was right, but NOTES.md's "asked again if more have come" could be read as covering this.

### What I tried
All of it was on the built server, by its calls and in Chromium.
- **Changing room:** 150 races of two changes and a tick, a tick sent late from an offline screen, a change sent while offline, a chosen room that's deleted, and a house at each limit.
- **Strangers:** a neighbor and a visitor, with another house's ids, history cursor and addresses. A buyer who loses the house, or is disabled, with a screen open.
- **Dialogs that are overtaken:** a removal on a sorted statement, an acceptance, a move and a deadline.
- **Odd input:** half-typed dates, daylight saving's gap and overlap, the year 9999, prices in American and German forms, bad quantities, look-alike rooms, and formulas in the CSV.
- **Mail:** no settings and then a restart, one full mailbox among good ones, control characters in a reason, and 500 of the largest requests lapsing at once.
- **Restarts:** after a kill, with the first contractor demoted or disabled, and on data from the first release.
- **Size:** 128 extras, a statement of 500 orders, and 400 houses with 12,000 unwired orders. The slowest screen was the site's wiring list, at about 3 seconds for 100 such houses and 11 for 400.
