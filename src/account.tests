import test_tabs { css, open_tab }
import server/scenarios { anonymous, checkpoint, wait }
import ./helpers { invited, sign_in_by_form, signed_in }
import ./main { play }

test "signing in takes the right password, which its owner can change" with scenarios, test_tabs {
  play(() => {
    (_, tab) = (invited("ann"), open_tab("/"))
    sign_in_by_form(tab, "ann", "a-wrong-one")
    expect tab.is_visible("Those details don't match an account.")
    sign_in_by_form(tab, "ann", "a-password")
    tab.visit("/account")
    tab.type("Current password", "a-password")
    tab.type("New password", "another-password")
    tab.click("Change password")
    expect tab.is_visible("Your password has been changed.")
  })
}

test "nobody joins without an invitation, with or without a code" with scenarios {
  play(() => {
    (code, since) = (each<Text?>(none, "123456"), checkpoint())
    expect anonymous().send(Server.account.join("bo", "bo@example.com", "a-password", code)) fails e
      and e.kind is :forbidden
      and e.message == "You need an invitation to join."
    expect anonymous().send(Server.account.sign_in("bo@example.com", "a-password")) fails _
    wait(30s)
    expect since.outgoing_calls("MAIL").is_empty()
  })
}

test "each role gets its own links, and a sign-out clears every tab" with scenarios, test_tabs {
  play(() => {
    links = css("nav[aria-label=Main] a")
    expect signed_in("admin").open_tab("/").texts(links)
      == ["Site", "Wiring list", "Requests", "Orders", "Price list", "People"]

    (_, tab) = (invited("ann"), open_tab("/"))
    sign_in_by_form(tab, "ann", "a-password")
    expect tab.texts(links) == ["My house", "Price list"]
    other_tab = open_tab("/")
    other_tab.click("Account")
    other_tab.click("Sign out")
    expect tab.is_visible("Sign in") and tab.count(links) == 0
  })
}
