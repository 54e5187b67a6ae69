import calls
import time
import server/scenarios { Checkpoint, checkpoint, kill, mail_relay_address, set_peer, start, wait }
import ./handover
import ./helpers {
  after_mail, buying, id_of, invited, mail_to, position, reassign, server_time, setting,
}
import ./main { play }
import ./people
import ./requests
import ./site { Site, shown_in }
import ./stages
import ./orders
import ./wiring

with scenarios

// What each of Ann's mails says, between the house's name and the link.
fn news(site: Site, since: Checkpoint) -> List<Text> {
  wait(30s)
  ending: Text = "\n\nSee how your house stands now:\nhttps://app.example/houses/{site.house.id}"
  mail_to("ann", since).map(text => {
    Text(text.trim().strip_prefix("About Lot 1:\n\n")?.strip_suffix(ending) else panic("{text}"))
  })
}

// Those of Ann's mails.
fn subjects(since: Checkpoint) -> List<Text> {
  wait(30s)
  since.outgoing_calls("MAIL ann@example.com").map(sent => sent.header("subject"))
}

test "each kind of news has its own subject" {
  play(() => {
    (site, _) = Site.with_outlets()
    since = after_mail()
    site.close_orders(site.den)
    asked = List.filled_by(4, _ => site.ask(site.den, 1))

    // The waits keep the mails in order.
    wait(5s)
    order_id = site.foreman.send(Server.requests.accept(asked[0]))
    wait(5s)
    site.foreman.send(Server.requests.decline(asked[1], "The board is up"))
    wait(5s)
    _ = site.foreman.send(setting(site.room("Den"), none))
    wait(5s)
    site.wire(shown_in(site.den, order_id))
    site.advance(site.den, to: :closed_walls)
    expect subjects(since) == [
      "A new deadline for ordering extras",
      "A late request has been accepted",
      "A late request has been declined",
      "An ordering deadline has been lifted",
      "Late requests have lapsed",
    ]

    expect site.owes() == 255
  })
}

test "a deadline is mailed in the foreman's zone, or else in UTC, and so is lifting it" {
  play(() => {
    (site, since) = (Site.open(), after_mail())
    (zone_name, shown) = each(
      ("America/Chicago", "Friday, March 19, 2027 at 5:00 PM CDT (America/Chicago)"),
      ("Asia/Calcutta", "Saturday, March 20, 2027 at 3:30 AM IST (Asia/Calcutta)"),
      ("UTC", "Friday, March 19, 2027 at 10:00 PM UTC"),
      ("Nowhere\nat all", "Friday, March 19, 2027 at 10:00 PM UTC"),
    )

    at = time.parse("2027-03-19T22:00:00Z")
    for to in [at, at, none] {
      _ = site.foreman.send(
        setting(site.room("Kitchen"), to, is_for_all: true, zone_name: zone_name)
      )
      wait(5s)
    }

    expect news(site, since) == [
      "Orders close on {shown} for:\n- Kitchen\n- Office\n- Den\n\nAfter that you can only make a request, which the foreman may decline.",
      "The foreman has lifted the deadline for ordering extras in:\n- Kitchen\n- Office\n- Den",
    ]
  })
}

test "an answer is mailed with its price and reason, and what a buyer does isn't mailed" {
  play(() => {
    (site, since) = (Site.past_deadlines(), after_mail())
    site.ann.send(Server.requests.withdraw(site.ask(site.kitchen, 1)))
    _ = site.foreman.send(Server.requests.accept(site.ask(site.kitchen, 2)))
    wait(5s)
    site.foreman.send(Server.requests.decline(site.ask(site.den, 3), "The board is up"))
    expect news(site, since) == [
      "The foreman has accepted this request, so it's now an order:\n- 2 × Outlet in Kitchen, at $85.00 each: $170.00",
      "The foreman has declined this request:\n- 3 × Outlet in Den, at $85.00 each: $255.00\n\nThe reason: The board is up\n\n{no_charge}",
    ]
  })
}

test "whatever characters a reason has, its mail arrives" {
  play(() => {
    (site, since) = (Site.past_deadlines(), after_mail())
    reason = each("a\rb", "a\r\n.\r\nb", "a\u{0}b", "😀".repeat(300))
    site.foreman.send(Server.requests.decline(site.ask(site.kitchen, 1), reason))
    expect news(site, since).size == 1
  })
}

test "a move or a handover sends one mail with all that lapsed, and none if nothing did" {
  play(() => {
    site = Site.past_deadlines()
    _ = (site.ask(site.kitchen, 1), site.ask(site.kitchen, 2))
    since = after_mail()
    for room in site.house.rooms { site.advance(room, to: :painted) }
    expect news(site, since) == [
      "The foreman has moved Kitchen to closed walls, so these requests have lapsed:\n- 1 × Outlet in Kitchen, at $85.00 each: $85.00\n- 2 × Outlet in Kitchen, at $85.00 each: $170.00\n\n{no_charge}",
    ]

    site.close_orders(site.den)
    _ = site.ask(site.den, 1)
    (press, cause) = each(
      (Server.handover.hand_over(site.house.id), "handed the house over"),
      (Server.stages.move_back(position(site.den, :painted)), "moved Den to closed walls"),
    )

    later = after_mail()
    site.foreman.send(press)
    expect news(site, later) == [
      "The foreman has {cause}, so this request has lapsed:\n- 1 × Outlet in Den, at $240.00 each: $240.00\n\n{no_charge}",
    ]
  })
}

test "mail that's held up goes only to those who have had the house all along, and can sign in" {
  play(() => {
    site = Site.open()
    (office, here, nowhere) = (site.contractor, buying(site.house.id), buying(none))
    for name in ["left", "back", "disabled"] { _ = invited(name, :buyer, site.house.id) }
    _ = invited("new")
    office.send(Server.people.invite("invited", "invited@example.com", here))

    wait(30s)
    set_peer("smtp", each(:down, :stall))
    _ = site.foreman.send(setting(site.kitchen, server_time() + 100h))
    wait(5s)
    for (name, from, to) in [
      ("left", here, nowhere),
      ("back", here, nowhere),
      ("back", nowhere, here),
      ("new", nowhere, here),
      ("ann", here, here),
    ] {
      reassign(office, name, from, to)
    }

    office.send(Server.people.disable_buyer(id_of(office, "disabled"), site.house.id, true))
    kill()
    start([])
    expect site.room("Kitchen").deadline is not none
    back = checkpoint()
    set_peer("smtp", :ok)
    wait(15m)
    expect mail_to("ann", back).size == 1 and back.outgoing_calls("MAIL").size == 1
  })
}

// ## Cancellations

test "a cancellation is mailed once to each of the house's buyers, and to nobody else" {
  play(() => {
    (site, outlets) = Site.with_outlets()
    _ = (site.add_partner(), site.add_neighbor())
    since = after_mail()
    site.contractor.send(Server.orders.cancel(outlets, "The panel is full"))
    wait(30s)
    for name in ["ann", "al"] {
      expect mail_to(name, since).map(text => Text(text.trim())) == [
        "About Lot 1:\n\nThe contractor has canceled this order:\n- 2 × Outlet in Kitchen, at $85.00 each: $170.00\n\nThe reason: The panel is full\n\nIt won't be wired, and there's nothing to pay for it.\n\nSee how your house stands now:\nhttps://app.example/houses/{site.house.id}",
      ]
    }

    expect since.outgoing_calls("MAIL").size == 2
  })
}

test "a buyer's own removal, and a cancellation that's refused, mail nobody" {
  play(() => {
    (site, outlets) = Site.with_outlets()
    (al, since) = (site.add_partner(), after_mail())
    if each(true, false) {
      al.send(Server.orders.remove(outlets))
    } else {
      site.electrician.send(Server.wiring.set_wired(outlets, true))
    }

    expect site.contractor.send(Server.orders.cancel(outlets, "The panel is full")) fails _
    wait(30s)
    expect since.outgoing_calls("MAIL").is_empty()
  })
}

test "a cancellation stands while mail is down, and reaches only a buyer who has stayed" {
  play(() => {
    (site, outlets) = Site.with_outlets()
    _ = (site.add_partner(), invited("cy"))
    (office, since) = (site.contractor, after_mail())
    set_peer("smtp", :down)
    office.send(Server.orders.cancel(outlets, "The panel is full"))
    expect site.owes() == 0

    reassign(office, "ann", from: buying(site.house.id), to: buying(none))
    reassign(office, "cy", from: buying(none), to: buying(site.house.id))
    kill()
    start([])
    set_peer("smtp", :ok)
    wait(15m)
    expect ["ann", "al", "cy"].map(name => mail_to(name, since).size) == [0, 1, 0]
  })
}

test "with no mail settings nobody is invited, and a cancellation's mail waits until they're back" {
  play(() => {
    (site, outlets) = Site.with_outlets()
    (office, since) = (site.contractor, after_mail())

    // One setting has to stay. With none at all, a test's build prints its mail, as `stet run`
    // does.
    start(["SMTP=", "SITE_URL="])
    expect office.send(Server.people.invite("cy", "cy@example.com", buying(none))) fails e
      and e.message == "This site can't send email yet."
    expect office.send(Server.people.list()).all(it => it.name != "cy")

    office.send(Server.orders.cancel(outlets, "The panel is full"))
    wait(15m)
    expect site.owes() == 0 and since.outgoing_calls("MAIL").is_empty()

    start(["SMTP={mail_relay_address("smtp")}", "SITE_URL=https://app.example"])
    expect subjects(since) == ["An order has been canceled"]
    expect since.outgoing_calls("MAIL").size == 1
  })
}
