// Disabling a buyer who has a house.
import calls
import tasks
import test_tabs { BrowserTab, css }
import server/scenarios { wait }
import ./helpers { buying, invited, reassign, reassigning, signed_in }
import ./houses
import ./main { play }
import ./people { Assignment, Person }
import ./requests
import ./site { Site }

with scenarios

// Ann buys Lot 1 with Al. The den is past its deadline, and she has asked for $4,800 of outlets
// there.
fn site_with_request() -> Site {
  (site, _) = Site.with_outlets()
  _ = site.add_partner()
  site.close_orders(site.den)
  _ = site.ask(site.den, 10, extra: "240-volt outlet")
  site
}

fn press_disable(site: Site, name: Str) -> BrowserTab {
  office = site.contractor.open_tab("/people")
  office.click("Change {name}")
  office.click("Disable")
  office
}

fn person(site: Site, name: Str) -> Person {
  copy site.contractor.send(Server.people.list()).filter(it => it.name == name)[0]
}

// Whether they're disabled, which house they have, and how many requests are waiting on the site.
fn standing(site: Site, name: Str) -> (Bool, Text?, Int) {
  Person { is_disabled, assignment, .. } = person(site, name)
  (is_disabled, assignment.house_id, site.foreman.send(Server.requests.count()))
}

test "a buyer whose sale fell through is disabled and loses the house together" with test_tabs {
  play(() => {
    site = site_with_request()
    request = copy site.waiting()[0]
    office = press_disable(site, "ann")
    expect standing(site, "ann") == (false, some(site.house.id), 1)
    expect office.texts(css("dialog h2")) == ["Is ann still buying Lot 1?"]
    office.click("No longer buying")
    expect standing(site, "ann") == (true, none, 0) and office.count(css("dialog[open]")) == 0
    expect site.ann.send(Server.houses.list()) fails e and e.kind is :signed_out
    expect site.foreman.send(Server.requests.accept(request.id)) fails e and e.kind is :not_found

    tab = invited("cy", :buyer, site.house.id).0.open_tab("/")
    expect tab.is_visible("Alder Lane · al and cy") and tab.texts(css(".amount")) == ["$170"]
    tab.click("History")
    expect tab.texts(css(".event strong")) == ["A previous buyer", "fay", "A previous buyer"]

    office.click("Change ann")
    office.click("Enable")
    expect signed_in("ann").send(Server.houses.list()).is_empty()
  })
}

test "backing out changes nothing, and a buyer who is still buying is only disabled"
    with test_tabs {
  play(() => {
    site = site_with_request()
    office = press_disable(site, "ann")
    if each(true, false) { office.click("Cancel") } else { office.press("escape") }
    expect standing(site, "ann") == (false, some(site.house.id), 1)

    office.click("Change ann")
    office.click("Disable")
    office.click("Still buying")
    expect standing(site, "ann") == (true, some(site.house.id), 1)
    expect site.ann.send(Server.houses.list()) fails e and e.kind is :signed_out
  })
}

test "disabling the crew, or a buyer who has no house, asks nothing" with test_tabs {
  play(() => {
    site = Site.open()
    _ = invited("cy")
    for name in ["eli", "cy"] {
      expect press_disable(site, name).count(css("dialog[open]")) == 0
      expect person(site, name).is_disabled
    }
  })
}

// ## Two contractors at once

test "“No longer buying” is refused if their role or house changed during the question"
    with test_tabs {
  set_time_limit(2m)
  play(() => {
    site = site_with_request()
    (_, next_door) = site.add_neighbor()
    office = press_disable(site, "ann")
    moved = each(
      Assignment { role: :buyer, house_id: next_door.id },
      Assignment { role: :buyer },
      Assignment { role: :electrician },
    )

    reassign(invited("pat", :contractor).0, "ann", from: buying(site.house.id), to: moved)
    wait(15s)
    before = person(site, "ann")
    expect office.texts(css("dialog h2")) == ["Is ann still buying Lot 1?"]
    office.click("No longer buying")
    expect office.has_text(css("dialog"), "Their role or house has changed")
    expect person(site, "ann") == before and before.assignment == moved and not before.is_disabled

    office.click("Still buying")
    expect person(site, "ann") == Person { ..before, is_disabled: true }
  })
}

test "a screen that's too old to show a buyer's house can't disable them unasked" with test_tabs {
  play(() => {
    site = Site.open()
    ((_, next_door), _) = (site.add_neighbor(), invited("cy"))
    office = site.contractor.open_tab("/people")
    office.click("Change cy")
    office.set_network(:late_request(3s))
    office.click("Disable")
    reassign(site.contractor, "cy", from: buying(none), to: buying(next_door.id))
    wait(5s)
    expect office.screen().contains("That buyer now has a house")
      and not person(site, "cy").is_disabled
  })
}

test "of ending a sale and giving its buyer another house at once, exactly one goes through" {
  set_time_limit(2m)
  play(() => {
    site = site_with_request()
    ((pat, _), (_, next_door)) = (invited("pat", :contractor), site.add_neighbor())
    ending = Server.people.disable_buyer(person(site, "ann").id, site.house.id, false)
    moving = reassigning(pat, "ann", from: buying(site.house.id), to: buying(next_door.id))
    endings_turn = each(0, 1)
    simulate(only: [], () => {
      replies = tasks.map_index(2, turn => {
        if turn == endings_turn { site.contractor.post_call(ending) } else { pat.post_call(moving) }
      })

      expect replies.count(reply => reply.status() == 200) == 1
      has_ended = replies[endings_turn].status() == 200
      expect standing(site, "ann")
        == (has_ended, if has_ended { none } else { some(next_door.id) }, 0)
    })
  })
}

test "a crash can't disable a buyer without taking the house, or take it without disabling them" {
  set_time_limit(2m)
  play(() => {
    site = site_with_request()
    ending = Server.people.disable_buyer(person(site, "ann").id, site.house.id, false)
    _ = simulate(() => site.contractor.post_call(ending))
    after = standing(site, "ann")
    expect after == (true, none, 0) or after == (false, some(site.house.id), 1)
  })
}
