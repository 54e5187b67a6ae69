import test_tabs { css, open_tab }
import server/scenarios { anonymous, becomes_true, checkpoint, wait }
import ./helpers { invited, sign_in_by_form, signed_in }
import ./main { play }
import ./site { Site }

test "signing in takes the right password, which its owner can change" with scenarios, test_tabs {
  play(() => {
    (_, tab) = (invited("ann"), open_tab("/"))
    sign_in_by_form(tab, "ann", "a-wrong-one")
    expect tab.is_visible("Those details don't match an account.")
    sign_in_by_form(tab, "ann", "a-password")
    tab.visit("/account")
    tab.type("Current password", "a-password")
    tab.type("New password", "another-password")
    tab.click("Change password")
    expect tab.is_visible("Your password has been changed.")
  })
}

test "nobody joins without an invitation, with or without a code" with scenarios {
  play(() => {
    (code, since) = (each<Text?>(none, "123456"), checkpoint())
    expect anonymous().send(Server.account.join("bo", "bo@example.com", "a-password", code)) fails e
      and e.kind is :forbidden
      and e.message == "You need an invitation to join."
    expect anonymous().send(Server.account.sign_in("bo@example.com", "a-password")) fails _
    wait(30s)
    expect since.outgoing_calls("MAIL").is_empty()
  })
}

test "each role gets its own links, and a sign-out clears every tab" with scenarios, test_tabs {
  play(() => {
    links = css("nav[aria-label=Main] a")
    expect signed_in("admin").open_tab("/").texts(links)
      == ["Site", "Wiring list", "Requests", "Orders", "Price list", "People"]

    (_, tab) = (invited("ann"), open_tab("/"))
    sign_in_by_form(tab, "ann", "a-password")
    expect tab.texts(links) == ["My house", "Price list"]
    other_tab = open_tab("/")
    other_tab.click("Account")
    other_tab.click("Sign out")
    expect tab.is_visible("Sign in") and tab.count(links) == 0
  })
}

test "a session that ends hides the house, and an order's dialog is still there after signing in"
    with scenarios, test_tabs {
  play(() => {
    (site, _) = Site.with_outlets()
    tab = site.ann.open_tab("/houses/{site.house.id}/rooms/{site.office.id}")
    tab.click("Add Outlet")
    tab.type("Where in the room", "By the desk")

    phone = signed_in("ann").open_tab("/account", browser: "phone")
    phone.type("Current password", "a-password")
    phone.type("New password", "another-password")
    phone.click("Change password")
    expect becomes_true(15s, () => tab.is_visible("Your session has ended."))
    expect not tab.screen().contains("Lot 1")

    sign_in_by_form(tab, "ann", "another-password")
    expect tab.value("Where in the room") == "By the desk"
    tab.click("Place order")
    expect tab.texts(css("aside small"))[0] == "By the desk"
    tab.click("Statement")
    expect tab.texts(css(".stats dd"))[0] == "$255"
  })
}

test "a visitor at a statement's address sees only the sign-in, which leads to that statement"
    with scenarios, test_tabs {
  play(() => {
    (site, _) = Site.with_outlets()
    tab = open_tab("/houses/{site.house.id}/statement")
    expect not tab.screen().contains("Lot 1")
    expect tab.texts(css("button, a")) == ["Sign in", "Forgot your password?"]
    expect tab.is_visible("New here? Your electrical contractor will email you an invitation.")

    sign_in_by_form(tab, "ann", "a-password")
    expect tab.texts(css("h1")) == ["Lot 1"]
    expect tab.texts(css(".stats dt, .stats dd"))
      == ["Total", "$170", "Wired", "$0", "To be wired", "$170"]
  })
}
