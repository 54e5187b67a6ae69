import test_tabs { BrowserTab, css, role }
import server/scenarios { becomes_true }
import ./helpers { add_extra, invited, outlet, signed_in }
import ./main { play }

with scenarios

fn price_cells(tab: BrowserTab) -> List<Text> { tab.texts(css("tbody td.numeric")) }

test "the contractor adds an extra, mends a mistake, and then changes a price" with test_tabs {
  play(() => {
    tab = signed_in("admin").open_tab("/prices")
    tab.click("New extra")
    tab.type("Name", "Porch light")
    tab.type("Category", "lighting")
    tab.type("Open walls", "-5")
    tab.type("Closed walls", "210.5")
    tab.type("Painted", "1300")
    tab.click("Add extra")
    expect tab.is_visible("Enter a price from $0 to $1,000,000.")
    tab.type("Open walls", "120")
    tab.click("Add extra")
    expect price_cells(tab) == ["$120", "$210.50", "$1,300"]

    tab.click("Change Porch light")
    tab.click("Edit")
    tab.type(role(:field, "Closed walls"), "225")
    tab.click("Save")
    expect price_cells(tab) == ["$120", "$225", "$1,300"]
  })
}

test "a buyer sees only the extras that are offered, and can't change them" with test_tabs {
  play(() => {
    (contractor, ann) = (signed_in("admin"), invited("ann").0)
    id = add_extra(contractor, outlet())
    (office, tab) = (contractor.open_tab("/prices"), ann.open_tab("/prices"))
    expect price_cells(tab) == ["$85", "$165", "$240"]
    expect not tab.is_visible("New extra") and not tab.is_visible("Change Outlet")
    expect ann.send(Server.extras.set_offered(id, false)) fails e
      and e.message == "Only the contractor can change the price list."

    office.click("Change Outlet")
    office.click("Stop offering")
    expect office.is_visible("Not offered")
    expect becomes_true(15s, () => tab.is_visible("There are no extras yet"))
  })
}

test "two extras can't share a name, however it's spelled" {
  play(() => {
    contractor = signed_in("admin")
    _ = add_extra(contractor, outlet())
    twin = Details { ..outlet(), name: " OUTLET" }
    expect contractor.send(Server.extras.add(twin)) fails e and e.message.contains("already")

    lamp = Details { ..outlet(), name: "Lamp" }
    renaming = Server.extras.update(add_extra(contractor, lamp), Edit.of(lamp, twin))
    expect contractor.send(renaming) fails e and e.message.contains("already")
  })
}

test "an edit from an old form doesn't undo someone else's" {
  play(() => {
    contractor = signed_in("admin")
    id = add_extra(contractor, outlet())
    _ = contractor.send(Server.extras.update(id, Edit.of(outlet(), Details {
      ..outlet(),
      name: "Socket",
    })))

    late = Server.extras.update(id, Edit.of(outlet(), Details { ..outlet(), description: "" }))
    expect contractor.send(late) fails e and e.code == "changed_elsewhere"
  })
}

test "the common extras can start an empty price list, but only once" with test_tabs {
  play(() => {
    contractor = signed_in("admin")
    tab = contractor.open_tab("/prices")
    tab.click("Start with common extras")
    expect tab.count(css("tbody .extra")) == 8
    expect contractor.send(Server.extras.add_common()) fails e and e.message.contains("already")
  })
}
