# Notes

## Open questions
None.

## Rules that must always hold
Who may do what:
- A buyer sees only their own house, and the price list. They add and remove extras there.
- An electrician sees every house, and ticks off the extras that are wired.
- The foreman does what an electrician does. Only the foreman moves a room to another stage, says when it's due to move, or hands a house over.
- The contractor does what an electrician does. Only the contractor changes the price list, sets up houses and rooms, invites people, gives out roles, or says who is buying a house.
- Nobody can order for a house but its buyers. Nobody can remove an order but those buyers and the contractor.

Invitations:
- Once a contractor is removed, nobody gets in by an invitation of theirs unless another contractor sends it again.
- An invitation belongs to the last contractor who sent it, sent it again, or changed its role or house.
- When a contractor is disabled or given another role, each of their unaccepted invitations stops at once. Its link is refused as an expired one is, and asking for a forgotten password brings no link that works.
- Only "Invite again" makes a stopped invitation work, by a new link. Restoring the contractor doesn't, and nor does changing its role or house.
- Other contractors' invitations, and accounts already accepted, are untouched.
- An invitation that was saved before senders were stops when any contractor is disabled or given another role.

Orders and rooms:
- An order is accepted at the listed price for the stage that its room is at.
- An order keeps that price, whatever happens to the room or the price list afterward.
- An order from a screen that shows another stage or another price is refused, so nobody pays a price that they weren't shown.
- A room can't advance while an accepted extra in it is unwired.
- An extra that's wired can't be removed. Once its room has moved on, it can't be marked as unwired either, unless the foreman takes that move back.
- A room starts with open walls, and moves one stage at a time.
- A house is handed over only when every room is painted and every extra is wired. After that its rooms and orders don't change, unless the foreman reopens it.
- A room's list, and the site's, has every extra that holds the room up. Once it's all ticked, the foreman can move the room on.
- An order never takes a house past its limits. They don't stop a removal, a tick, a move or a handover.
- A house owes each of its orders once, at the accepted price times the quantity.
- Every order, removal, tick, move, handover and reopening is written once in the house's history, with who did it, when, and to what. Nothing else is written there, and nobody can edit it.

A house that changes hands:
- A buyer's history never gives a past buyer's name as its author. An order or a removal by someone who isn't now buying that house reads "A previous buyer".
- A buyer is shown a cancellation's reason only if they've had the house, without a break, since before it was canceled.
- What's hidden from a buyer never reaches their browser. The crew and the contractor see every name and reason.
- Hiding those changes no order, price, total or saved entry, and drops no entry.

## Other rules
- An order is accepted the moment that it's placed, and nobody approves it by hand. If an extra can't be done, the contractor cancels it and says why.
- The foreman may move a room back, one stage at a time. Orders that were accepted meanwhile keep their price.
- A painted room takes orders, at the painted price, until the house is handed over.
- Money is in US dollars, with no tax added. The app says what a house owes, and takes no payments.
- A house can have 500 orders at a time, and takes no more once its history has 10,000 entries.
- Orders and history belong to the house. Its next buyer takes the orders over at their accepted prices, each with the place that was typed for it.
- A buyer has a house from when the contractor gives it to them, even if they haven't accepted their invitation or are disabled. Another house, no house or another role is a break, and saving the same role and house again isn't. Whoever had a house before this was recorded counts as having had it from the start.
- A name is hidden by what was done, and not by its author's role today. So if a past buyer joins the crew, their orders read "A previous buyer" and their ticks have their name.
- A room's due date is only a warning to its buyers, and never changes a price. Moving the room clears it. A date is refused once it's over in every time zone.
- A house may have several buyers, who share its orders. An account has one house at most.
- An address is invited once. "Invite again" sends a new link, and changes no name, role or house. To correct an invited person's name, withdraw the invitation and make another.
- A stopped invitation keeps its name, role and house, and can be withdrawn.
- Saving an invitation's role and house unchanged doesn't make it yours. Someone who has only been invited as a contractor isn't one yet, so changing their role stops no invitation.
- One order is for 1 to 99 of an extra. Counts such as "3 to wire" count each outlet or light.
- Two extras can't share a name, and nor can two houses, or two rooms in one house. A difference in case, in the kind or number of spaces, or in invisible characters doesn't make a name a new one.
- An extra that's no longer offered can't be ordered, but its accepted orders stand.
- A room can be deleted only if it has no orders and isn't the house's last. A house can be deleted only if it has no buyers and no history.
- A price is from $0 to $1,000,000, and needn't rise from one stage to the next.
- Everyone who works on the site can read each house's statement and history.
