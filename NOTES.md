# Notes

## Open questions
None.

## Rules that must always hold
Who may do what:
- A buyer sees only their own house, and the price list. They add and remove extras there, change an order's room, and make and withdraw requests. No screen or mail tells a buyer about a house that isn't theirs.
- An electrician sees every house, and ticks off the extras that are wired.
- The foreman does what an electrician does. Only the foreman moves a room to another stage, says when it's due to move, sets, changes or lifts its deadline, accepts or declines a request, or hands a house over.
- The contractor does what an electrician does. Only the contractor changes the price list, sets up houses and rooms, invites people, gives out roles, or says who is buying a house.
- Every order for a house was placed or asked for by one of its buyers. Nobody can remove an order but those buyers and the contractor, and only those buyers can change its room.

Invitations:
- Once a contractor is removed, nobody gets in by an invitation of theirs unless another contractor sends it again.
- An invitation belongs to the last contractor who sent it, sent it again, or changed its role or house.
- When a contractor is disabled or given another role, each of their unaccepted invitations stops at once. Its link is refused as an expired one is, and asking for a forgotten password brings no link that works.
- Only "Invite again" makes a stopped invitation work, by a new link. Restoring the contractor doesn't, and nor does changing its role or house.
- Other contractors' invitations, and accounts already accepted, are untouched.
- An invitation that was saved before senders were stops when any contractor is disabled or given another role.

Orders and rooms:
- An order is accepted at the listed price for the stage that its room is at.
- An order keeps that price, whatever happens to the room or the price list afterward.
- An order from a screen that shows another stage or another price is refused, so nobody pays a price that they weren't shown.
- A room can't advance while an accepted extra in it is unwired.
- An extra that's wired can't be removed. Once its room has moved on, it can't be marked as unwired either, unless the foreman takes that move back.
- A room starts with open walls, and moves one stage at a time.
- A house is handed over only when every room is painted and every extra is wired. After that its rooms and orders don't change, unless the foreman reopens it.
- A room's list, and the site's, has every extra that holds the room up. Once it's all ticked, the foreman can move the room on.
- No order or request takes a house past its limits. They don't stop a removal, a tick, a move, a handover, a deadline, a withdrawal or a decline.
- A house owes each of its orders once, at the accepted price times the quantity.
- A search of Orders for a house's name never lists, totals or downloads another house's order.
- Every order, removal, change of room, tick, move, handover, reopening, request, withdrawal, acceptance and decline, and every press that changes deadlines, is written once in the house's history, with who did it, when, and to what. Nothing else is written there, not even a lapse, and nobody can edit it.

Changing an order's room:
- It never changes what the house owes.
- An order is in exactly one room, and is never lost or doubled on the way.
- Only an unwired order changes room. It goes to another room of its house that's at the same stage as its present room, and isn't past its deadline. It can leave a room that is.
- The whole order goes over, and only its place may be retyped. It keeps its extra, name, quantity and price, and the stage and time of its acceptance, whatever the price list says now.
- A tick, an untick, a removal, a cancellation or a change of room is refused if its screen shows the order in a room where it no longer is, or at a place that it no longer has. So nothing is ticked as wired at a place that the screen didn't show.
- It works in a house that has 500 orders, and is refused once the history has 10,000 entries.
- A refused change says why, and leaves the order as it was.

Deadlines and late requests:
- Past its deadline, by the server's clock, a room gains no order unless the foreman accepts a buyer's request. A refused order never turns into a request.
- A deadline is in the future when it's set. Moving its room either way, or handing its house over, clears it.
- A buyer can ask only while the room is past its deadline. A request from an out-of-date screen is refused as an order is.
- A request becomes one order at most, at the stage and price that its buyer saw. Until then it costs nothing and holds nothing up.
- Of an acceptance, a decline and a withdrawal, whichever comes first stands. Any of the house's buyers may withdraw a request.
- An acceptance is refused, and the request keeps waiting, if the extra is no longer offered, or its name, description or price at that stage isn't what the buyer saw.
- A request lapses for good when its room moves either way, its house is handed over, or whoever asked stops buying that house. Changing or lifting a deadline leaves it waiting.
- Mail about a house goes only to accepted, enabled accounts that have had the house from the press until the mail is sent. If it can't be sent, the change still stands.

A house that changes hands:
- A buyer who has a house is disabled only once the contractor has said whether they're still buying it. If they aren't, they're disabled and lose the house together, or else nothing changes. That's refused if their role or house isn't what the contractor's screen showed.
- A buyer's history never gives a past buyer's name as its author. An order, a removal, a change of room, a request or a withdrawal by someone who isn't now buying that house reads "A previous buyer".
- A buyer is shown the reason for a cancellation or a decline only if they've had the house, without a break, since before it was given.
- What's hidden from a buyer never reaches their browser. The crew and the contractor see every name and reason.
- Hiding those changes no order, price, total or saved entry, and drops no entry.

## Other rules
- An order is accepted the moment that it's placed, and only a late request is approved by hand. If an extra can't be done, the contractor cancels it and says why.
- The foreman may move a room back, one stage at a time. Orders that were accepted meanwhile keep their price.
- A painted room takes orders, at the painted price, until its deadline or the handover.
- Money is in US dollars, with no tax added. The app says what a house owes, and takes no payments.
- A house can have 500 orders and waiting requests at a time. Once its history has 10,000 entries, ordering, asking and accepting are refused.
- Orders and history belong to the house. Its next buyer takes the orders over at their accepted prices, each with the place that was typed for it.
- A buyer has a house from when the contractor gives it to them, even if they haven't accepted their invitation or are disabled. Another house, no house or another role is a break, and saving the same role and house again isn't. Whoever had a house before this was recorded counts as having had it from the start.
- A name is hidden by what was done, and not by its author's role today. So if a past buyer joins the crew, their orders read "A previous buyer" and their ticks have their name.
- A room's due date is only a warning to its buyers, and never changes a price. Moving the room clears it. A date is refused once it's over in every time zone.
- A house may have several buyers, who share its orders. An account has one house at most.
- An address is invited once. "Invite again" sends a new link, and changes no name, role or house. To correct an invited person's name, withdraw the invitation and make another.
- A stopped invitation keeps its name, role and house, and can be withdrawn.
- Saving an invitation's role and house unchanged doesn't make it yours. Someone who has only been invited as a contractor isn't one yet, so changing their role stops no invitation.
- One order is for 1 to 99 of an extra. Counts such as "3 to wire" count each outlet or light.
- Two extras can't share a name, and nor can two houses, or two rooms in one house. A difference in case, in the kind or number of spaces, or in invisible characters doesn't make a name a new one.
- An extra that's no longer offered can't be ordered, but its accepted orders stand.
- A room can be deleted only if it has no orders or waiting requests, and isn't the house's last. A house can be deleted only if it has no buyers and no history.
- A price is from $0 to $1,000,000, and needn't rise from one stage to the next.
- Everyone who works on the site can read each house's statement and history.
- A deadline shows on the house's drawing, in its room and on wiring lists, in each reader's time zone. One press can set or lift it for all of a house's rooms at that stage. Its entry and its mail name just the rooms whose deadline changed, and a press that changes none writes and mails nothing.
- Waiting requests show in their room, apart from its orders, and in the crew's list, oldest first. The foreman's count is of requests, so one for three lights counts once.
- Before a move or a handover, the foreman is told how many requests will lapse, and is asked again if more have come meanwhile. The server never refuses either because of a request.
- A buyer who is disabled while still buying keeps the house, so their requests keep waiting. That answer goes through even if their role or house has changed meanwhile. Enabling someone gives them no house.
- "Disable" from a screen that doesn't yet show a buyer's house is refused, so that the contractor is asked about it.
- An accepted request is an order from the time of its acceptance.
- A house's buyers each get one mail when the foreman changes deadlines, accepts or declines a request, or lapses some by a move or a handover, and when the contractor cancels an order. It has the rooms or extras, any quantity, price, amount or reason, and a link. A buyer's own removal, and a press that's refused, mail nobody. Someone who is disabled or only invited at the press gets none.
- A mail gives a deadline in the time zone of the foreman's device, and names the zone. If the server doesn't know that zone, it uses UTC.
- A mail that can't be sent is tried again for three days. Mails that were held up may arrive in any order, so each is dated at its press.
- An order that has changed room is listed among its new room's orders by when it was accepted. Its entry has both rooms, and nobody is mailed.
- "Change room" lists the other rooms at that stage, and marks those that are past their deadline, which can't be picked.
- A press from a screen that has an order's old room or place is told its present one, or that it has no place. If the order is back in the same room with the same place, letter for letter, the press goes through. A dialog goes by what was shown when it opened.
- On the foreman's card for a room, "Due date" and "Order deadline" are buttons side by side. A painted room has just the second.
- Every price and amount under $100,000,000 is shown whole and clear of its neighbors, from 320 pixels wide, also as "US$". On a phone's statement, a room's subtotal is on the line that has its name.
- A house's drawing has its rooms equally wide. A statement has them in the house's order, and counts each one's extras.
