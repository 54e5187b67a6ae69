// The example in README.md, press for press. Change the two together.
import test_tabs { BrowserTab, css, open_tab }
import server/scenarios { checkpoint }
import ./helpers { mailed_code, sign_in_by_form }
import ./main { play }

// Returns the code in their link.
fn invite(tab: BrowserTab, name: Str, role: Str) -> Text {
  since = checkpoint()
  tab.click("Invite someone")
  tab.type("Their name", name)
  tab.type("Their email", "{name.lower_ascii()}@example.com")
  tab.type(css("dialog select.role"), role)
  if role == "Buyer" { tab.type(css("dialog select.house"), "Lot 1") }
  tab.click("Send invitation")
  mailed_code(name, since)
}

fn accept(tab: BrowserTab, name: Str, code: Str) {
  tab.visit("/reset#{code}")
  tab.type("Password", "a-password")
  tab.click("Set password")
  tab.click("Sign in with it")
  sign_in_by_form(tab, name, "a-password")
}

test "an outlet that's ordered and wired keeps its price when the walls close"
    with scenarios, test_tabs {
  set_time_limit(2m)
  play(() => {
    tab = open_tab("/")
    sign_in_by_form(tab, "admin", "a-password")
    tab.click("Price list")
    tab.click("Start with common extras")
    tab.click("Site")
    tab.click("New house")
    tab.type("Name", "Lot 1")
    tab.click("Add house")
    tab.click("People")
    (for_ann, for_fay) = (invite(tab, "Ann", "Buyer"), invite(tab, "Fay", "Foreman"))

    outlet_prices = css("tr:has([aria-label='Add Outlet']) :is(.today, .later > span)")
    accept(tab, "ann", for_ann)
    tab.click("Kitchen")
    expect tab.texts(outlet_prices) == ["$85", "$165", "$240"]
    tab.click("Add Outlet")
    tab.click("Place order")

    accept(tab, "fay", for_fay)
    tab.click("Lot 1")
    expect tab.is_disabled("Close the walls in Kitchen")
    tab.click("1 × Outlet")
    tab.click("Close the walls in Kitchen")
    tab.click(css("dialog button", text: "Close the walls"))

    tab.click("Account")
    tab.click("Sign out")
    sign_in_by_form(tab, "ann", "a-password")
    tab.click("Kitchen")
    expect tab.texts(outlet_prices) == ["$165", "$240"]
    tab.click("Statement")
    expect tab.texts(css(".stats dd")) == ["$85", "$85", "$0"]
  })
}
