# Notes

## Open questions
None.

## Rules that must always hold
Who may do what:
- A buyer sees only their own house, and the price list. No screen or mail tells a buyer about a house that isn't theirs.
- Every order for a house was placed or asked for by one of its buyers. Nobody can remove an order but those buyers and the contractor. Only those buyers can change its room, or make or withdraw a request, and any of them can.
- An electrician sees every house, and ticks off the extras that are wired. So do the foreman and the contractor.
- Only the foreman moves a room to another stage, says when it's due to move, sets, changes or lifts its deadline, accepts or declines a request, or hands a house over.
- Only the contractor changes the price list, sets up houses and rooms, invites people, gives out roles, or says who is buying a house.

Invitations:
- An invitation belongs to the last contractor who sent it, sent it again, or changed its role or house.
- When a contractor is disabled or given another role, each of their unaccepted invitations stops at once, and so does any that was saved before senders were. No other invitation stops, and no accepted account does.
- Nobody gets in by a stopped invitation. Its link is refused as an expired one is, and asking for a forgotten password brings no link that works.
- Only "Invite again" makes a stopped invitation work, by a new link. Restoring the contractor doesn't, and nor does changing its role or house.

Orders and rooms:
- An order is accepted at the listed price for the stage that its room is at. It keeps that price, whatever happens to the room or the price list afterward.
- A house owes each of its orders once, at the accepted price times the quantity.
- A search of Orders for a house's name never lists, totals or downloads another house's order.
- A room starts with open walls, and moves one stage at a time. It can't advance while an accepted extra in it is unwired.
- A room's list, and the site's, has every extra that holds the room up. Once it's all ticked, the foreman can move the room on.
- An extra that's wired can't be removed. Once its room has moved on, it can't be marked as unwired either, unless the foreman takes that move back.
- A house is handed over only when every room is painted and every extra is wired. After that its rooms and orders don't change, unless the foreman reopens it.
- Every order, removal, cancellation, change of room, tick, move, handover, reopening, request, withdrawal, acceptance and decline, and every press that changes deadlines, is written once in the house's history, with who did it, when, and to what. Nothing else is written there, not even a lapse, and nobody can edit it.

Changing an order's room:
- Only an unwired order changes room. It goes to another room of its house that's at the same stage as its present room, and isn't past its deadline. It can leave a room that is.
- The whole order goes over, and only its place may be retyped. It keeps its extra, name, quantity and price, and the stage and time of its acceptance, whatever the price list says now. So the house owes what it did.
- An order is in exactly one room, and is never lost or doubled on the way. A refused change says why, and leaves the order as it was.

Deadlines and late requests:
- Past its deadline, by the server's clock, a room gains no order unless the foreman accepts a buyer's request. A buyer can ask only then, and a refused order never turns into a request.
- A deadline is in the future when it's set. Moving its room either way, or handing its house over, clears it.
- A request becomes one order at most, at the stage and price that its buyer saw. Until then it costs nothing and holds nothing up.
- Of an acceptance, a decline and a withdrawal, whichever comes first stands.
- An acceptance is refused, and the request keeps waiting, if the extra is no longer offered, or its name, description or price at that stage isn't what the buyer saw.
- A request lapses for good when its room moves either way, its house is handed over, or whoever asked loses that house. Changing or lifting a deadline leaves it waiting.

Limits:
- A house can have 500 orders and waiting requests at a time, and no order or request takes it past that. Once its history has 10,000 entries, ordering, asking, accepting and changing room are refused. Neither limit stops anything else.

Old screens:
- An order or a request from a screen that shows another stage or another price is refused, so nobody pays a price that they weren't shown.
- A tick, an untick, a removal, a cancellation or a change of room goes by the room and the place that its screen showed, or that its dialog opened with. If the order isn't there now, letter for letter, the press is refused, and is told the present room or place, or that there's no place. So nothing is ticked as wired at a place that the screen didn't show.
- "Disable" is refused from a screen that doesn't yet show a buyer's house. "No longer buying" is refused if their role or house isn't what the screen showed, but "Still buying" isn't.

Mail about a house:
- A house's buyers each get one mail when the foreman changes deadlines, accepts or declines a request, or lapses some by a move or a handover, and when the contractor cancels an order. No other press mails them about it, and nor does one that's refused.
- It goes only to accepted, enabled accounts that have had the house from the press until the mail is sent.
- If it can't be sent, the change still stands, and the mail is tried again for three days.

Having and losing a house:
- A buyer has a house from when the contractor gives it to them, even if they haven't accepted their invitation or are disabled. They lose it by being given another house, no house or another role, and not by a save that changes nothing. Whoever had a house before this was recorded counts as having had it from the start.
- A buyer who has a house is disabled only once the contractor has said whether they're still buying it. If they are, they keep it, and their requests keep waiting. If they aren't, they're disabled and lose it together, or else nothing changes. Enabling someone gives them no house.
- Orders and history belong to the house. Its next buyer takes the orders over at their accepted prices.
- A buyer's history never gives a past buyer's name as its author. An order, a removal, a change of room, a request or a withdrawal by someone who isn't now buying that house reads "A previous buyer". That goes by what was done, so if a past buyer joins the crew, their ticks have their name.
- A buyer is shown the reason for a cancellation or a decline only if they've had the house, without a break, since before it was given.
- What's hidden from a buyer never reaches their browser. Hiding it changes no order, price, total or saved entry, and drops no entry. Everyone who works on the site can read each house's statement and history, with every name and reason.

## Other rules
Prices and orders:
- Money is in US dollars, with no tax added. A price is from $0 to $1,000,000, and needn't rise from one stage to the next.
- One order is for 1 to 99 of an extra. Counts such as "3 to wire" count each outlet or light, but a count of requests counts each request once.
- An order is accepted the moment that it's placed, and a late request is an order from the time of its acceptance.
- A painted room takes orders, at the painted price, until its deadline or the handover.
- An extra that's no longer offered can't be ordered, but its accepted orders stand.
- An order that has changed room is listed among its new room's orders by when it was accepted. Its entry has both rooms.

Houses and rooms:
- A house may have several buyers, who share its orders. An account has one house at most.
- Two extras can't share a name, and nor can two houses, or two rooms in one house. A difference in case, in the kind or number of spaces, or in invisible characters doesn't make a name a new one.
- A room can be deleted only if it has no orders or waiting requests, and isn't the house's last. A house can be deleted only if it has no buyers and no history.
- A room's due date is only a warning to its buyers, and never changes a price. Moving the room clears it. A date is refused once it's over in every time zone.
- One press can set or lift a deadline for all of a house's rooms at that stage. Its entry and its mail name just the rooms whose deadline changed, and a press that changes none writes and mails nothing.
- Before a move or a handover, the foreman is told how many requests will lapse, and is asked again only if that count has risen meanwhile.

People and mail:
- An address is invited once. "Invite again" sends a new link, and changes no name, role or house. To correct an invited person's name, withdraw the invitation and make another.
- A stopped invitation keeps its name, role and house, and can be withdrawn.
- Saving an invitation's role and house unchanged doesn't make it yours. Someone who has only been invited as a contractor isn't one yet, so changing their role stops no invitation.
- A mail about a house has the rooms or extras, any quantity, price, amount or reason, and a link. It gives a deadline in the time zone of the foreman's device, which it names, or in UTC if the server doesn't know that zone. Mails that were held up may arrive in any order, so each is dated at its press.

What's shown:
- A deadline shows on the house's drawing, in its room and on wiring lists, in each reader's time zone.
- Waiting requests show in their room, apart from its orders, and in the crew's list, oldest first.
- "Change room" lists the other rooms at that stage, and marks those that are past their deadline, which can't be picked.
- On the foreman's card for a room, "Due date" and "Order deadline" are buttons side by side. A painted room has just the second.
- Every price and amount under $100,000,000 is shown whole and clear of its neighbors, from 320 pixels wide, also as "US$". On a phone's statement, a room's subtotal is on the line that has its name.
- A house's drawing has its rooms equally wide. A statement has them in the house's order, and counts each one's extras.
