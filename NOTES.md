# Notes

## Open questions
- **Who accepts an order?** The brief sets "accepted" against "refused", so the server accepts an order the moment that it's placed. Nobody approves it by hand. If an extra can't be done, the contractor cancels it and says why.
- **Who says that an extra is wired?** The brief doesn't say. Anyone who works on the site may: an electrician, the foreman or the contractor.
- **Can a room go back a stage?** The foreman can move it back one stage at a time, since a slip of the thumb would otherwise raise a buyer's prices for good. Orders that were accepted meanwhile keep their price.
- **What comes after painted?** A painted room takes orders, at the painted price, until the foreman hands the house over.
- **Should a house's new buyer see the last one's name?** Today they do. Orders and history belong to the house, so the new buyer reads who ordered what and any reason for a cancellation, and takes over the orders. The last buyer loses their statement. The alternative is to start a new buyer's history on the day that they got the house.
- **Should disabling a contractor end the invitations that they sent?** Today it doesn't. One who has invited a second address of their own as a contractor can still accept that, and then disable everyone else. So when a contractor leaves, check People for invitations and accounts that you don't know.
- **Are a house's limits high enough?** The brief sets none, but without them one buyer could stop the crew's screens from loading. A house can have 500 orders at a time, each for up to 99. It takes no more once its history has 10,000 entries, and nobody can lift that from the page.
- **Money** is in US dollars, with no tax added. The app says what a house owes, and takes no payments.

## Rules that must always hold
Who may do what:
- A buyer sees only their own house, and the price list. They add and remove extras there.
- An electrician sees every house, and ticks off the extras that are wired.
- The foreman does what an electrician does. Only the foreman moves a room to another stage, says when it's due to move, or hands a house over.
- The contractor does what an electrician does. Only the contractor changes the price list, sets up houses and rooms, invites people, gives out roles, or says who is buying a house.
- Nobody can order for a house but its buyers. Nobody can remove an order but those buyers and the contractor.

Orders and rooms:
- An order is accepted at the listed price for the stage that its room is at.
- An order keeps that price, whatever happens to the room or the price list afterward.
- An order from a screen that shows another stage or another price is refused, so nobody pays a price that they weren't shown.
- A room can't advance while an accepted extra in it is unwired.
- An extra that's wired can't be removed. Once its room has moved on, it can't be marked as unwired either, unless the foreman takes that move back.
- A room starts with open walls, and moves one stage at a time.
- A house is handed over only when every room is painted and every extra is wired. After that its rooms and orders don't change, unless the foreman reopens it.
- A room's list, and the site's, has every extra that holds the room up. Once it's all ticked, the foreman can move the room on.
- An order never takes a house past its limits. They don't stop a removal, a tick, a move or a handover.
- A house owes each of its orders once, at the accepted price times the quantity.
- Every order, removal, tick, move, handover and reopening is written once in the house's history, with who did it, when, and to what. Nothing else is written there, and nobody can edit it.

## Other rules
- A room's due date is only a warning to its buyers, and never changes a price. Moving the room clears it. A date is refused once it's over in every time zone.
- A house may have several buyers, who share its orders. An account has one house at most.
- An address is invited once. "Invite again" sends a new link, and changes nothing else. To correct an invited person's name, withdraw the invitation and make another.
- One order is for 1 to 99 of an extra. Counts such as "3 to wire" count each outlet or light.
- Two extras can't share a name, and nor can two houses, or two rooms in one house. A difference in case, in the kind or number of spaces, or in invisible characters doesn't make a name a new one.
- An extra that's no longer offered can't be ordered, but its accepted orders stand.
- A room can be deleted only if it has no orders and isn't the house's last. A house can be deleted only if it has no buyers and no history.
- A price is from $0 to $1,000,000, and needn't rise from one stage to the next.
- Everyone who works on the site can read each house's statement and history.
