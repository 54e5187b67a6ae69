import calls { Seen }
import server/access_test { Customer }
import server/scenarios { anonymous }
import server/two_worlds
import ./account { joined, signed_in }
import ./extras { add_extra, outlet }
import ./main { play }
import ./people
import ./people { invited }
import ./setup { new_house }
import ./ordering

// This fails if a user can see or change what's another's, or use what's only for staff. It finds
// each export by itself, so keep it when you replace the example. If the app is meant to share
// something, list that here.
test "each route keeps users apart" with scenarios {
  set_time_limit(5m)
  access_test.run(play_with_price_list, set_up_users, [
    :shared("/_calls/account/join"),
    :shared("/_calls/reset/*"),
    :shared("/_calls/extras/list"),
  ])
}

// The test above lets a `:shared` route send anything. This one plays a scene twice, changing only
// a secret, and fails if any route then sends an outsider something different. Copy it for each
// thing that your app hides, such as a private title or a bid.
test "only the contractor can tell what someone's email address is" with scenarios {
  set_time_limit(5m)
  two_worlds.run(play, worlds => {
    (admin, (bo, _)) = (signed_in("admin"), invited("bo"))
    _ = worlds.secretly_either(
      owner: admin,
      outsiders: [bo, anonymous()],
      () => admin.post_call(Server.people.invite("Ann", "ann@example.com", people.Assignment {
        role: :buyer,
      })),
      () => admin.post_call(Server.people.invite("Ann", "amy@example.com", people.Assignment {
        role: :buyer,
      })),
    )
  })
}

// These list what a role may use after `except`, so that a route that's added later is refused too.
const not_for_crew = """
  /_calls/* except /_calls/account/* /_calls/reset/* /_calls/session /_calls/sign_out
  /_calls/extras/list /_calls/houses/* /_calls/stages/* /_calls/handover/*
  /_calls/ordering/offers /_calls/orders/in_house /_calls/wiring/* /_calls/history/page
  """

// The price list belongs to neither buyer, so it's there before they come.
fn play_with_price_list(scene: fn()) {
  play(() => {
    _ = add_extra(signed_in("admin"), outlet())
    scene()
  })
}

// This is called for each of two buyers, on one server.
fn set_up_users(name: Str) -> Customer {
  (signed_out, contractor) = (joined("old-{name}"), signed_in("admin"))
  house = new_house(contractor, "Lot of {name}")
  (buyer, _) = invited(name, :buyer, house.id)
  quote = copy buyer.send(Server.ordering.offers(house.id, house.rooms[0].id))[0].quote
  _ = buyer.send(Server.ordering.place(Seen.of(quote), 1, "By the desk of {name}"))
  expect signed_out.post("/_calls/sign_out", "").status() == 204
  (foreman, _) = invited("foreman-{name}", :foreman)
  (leaver, leaver_id) = invited("left-{name}", :contractor)
  Customer {
    people: [buyer],
    staff: [copy contractor, copy foreman],  // They may see every house.
    staff_only: [
      "/_calls/people/*",
      "/_calls/setup/*",
      "/_calls/stages/*",
      "/_calls/handover/*",
      "/_calls/wiring/*",
      "/_calls/orders/cancel",
      "/_calls/orders/on_site",
      "/_calls/extras/* except /_calls/extras/list",
    ],
    refused: [(signed_out, "/_calls/account/profile"), (foreman, not_for_crew)],
    leavers: [(leaver, contractor.new_call(Server.people.set_disabled(leaver_id, true)))],
  }
}
