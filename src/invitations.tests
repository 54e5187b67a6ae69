import calls { Edit }
import test_tabs { BrowserTab, css }
import server/scenarios { TestClient, anonymous, checkpoint, kill, start, wait }
import ./account { mailed_code, signed_in }
import ./main { play }
import ./people { Assignment, id_of, invited }
import ./reset
import ./roles { Role }
import ./setup { new_house }
import ./houses

with scenarios

// Returns the code in their link.
fn invite(sender: TestClient, name: Str, role: Role, house_id: Text? = none) -> Text {
  since = checkpoint()
  sender.send(Server.people.invite(name, "{name}@example.com", Assignment { role, house_id }))
  mailed_code(name, since)
}

fn accept(code: Str) {
  anonymous().send(Server.reset.set_password(code, "a-password"))
}

fn check_shut_out(name: Str, code: Str) {
  expect accept(code) fails e and e.message == "This link has been used or has expired."

  wait(11m)  // No link is mailed within ten minutes of the last.
  since = checkpoint()
  anonymous().send(Server.reset.send_link("{name}@example.com"))
  wait(20s)
  expect since.outgoing_calls("MAIL").is_empty()
}

fn change_role(contractor: TestClient, name: Str, from: Role, to: Role) {
  change = Edit.of(Assignment { role: from }, Assignment { role: to })
  _ = contractor.send(Server.people.assign(id_of(contractor, name), change))
}

// Their role, their house and their status.
fn row_of(office: BrowserTab, name: Str) -> List<Text> {
  at = office.texts(css(".person small")).find("{name}@example.com") else return []
  office.texts(css("tbody tr:nth-child({at + 1}) td"))[1..4].map(it => copy it)
}

test "a disabled contractor's invitations stop, until another sends one again" with test_tabs {
  play(() => {
    (owner, (mal, mal_id)) = (signed_in("admin"), invited("mal", :contractor))
    house = new_house(owner, "Lot 1")
    (spare, bea) = (invite(mal, "spare", :contractor), invite(mal, "bea", :buyer, house.id))
    fay = invite(owner, "fay", :foreman)
    office = owner.open_tab("/people")
    office.click("Change mal")
    office.click("Disable")
    expect row_of(office, "spare") == ["Contractor", "", "Stopped"]
    expect row_of(office, "bea") == ["Buyer", "Lot 1", "Stopped"]
    expect row_of(office, "fay") == ["Foreman", "", "Invited"]
    expect row_of(office, "mal") == ["Contractor", "", "Disabled"]
    office.close()
    check_shut_out("spare", spare)
    check_shut_out("bea", bea)
    accept(fay)

    owner.send(Server.people.set_disabled(mal_id, false))
    kill()
    start([])
    check_shut_out("spare", spare)
    check_shut_out("bea", bea)

    (later, since) = (owner.open_tab("/people"), checkpoint())
    later.click("Change bea")
    later.click("Invite again")
    new_link = mailed_code("bea", since)
    later.click("Change mal")
    later.click("Disable")
    expect row_of(later, "bea") == ["Buyer", "Lot 1", "Invited"]
    expect accept(bea) fails _
    accept(new_link)
    expect signed_in("bea").send(Server.houses.list()).map(it => it.name) == ["Lot 1"]

    later.click("Change spare")
    later.click("Withdraw invitation")
    expect row_of(later, "spare").is_empty()
  })
}

test "a demoted contractor's invitations include one that they changed, but none that's accepted" {
  play(() => {
    (owner, (max, _)) = (signed_in("admin"), invited("max", :contractor))
    accept(invite(max, "eli", :electrician))
    gus = invite(owner, "gus", :electrician)
    change_role(max, "gus", from: :electrician, to: :contractor)
    change_role(owner, "max", from: :contractor, to: :electrician)
    check_shut_out("gus", gus)
    expect signed_in("eli").send(Server.account.profile()).role is :electrician
  })
}

test "a stopped invitation isn't revived by a new role, by enabling it, or by the invitation form" {
  play(() => {
    (owner, (mal, mal_id)) = (signed_in("admin"), invited("mal", :contractor))
    spare = invite(mal, "spare", :contractor)
    owner.send(Server.people.set_disabled(mal_id, true))

    change_role(owner, "spare", from: :contractor, to: :foreman)
    expect owner.send(Server.people.set_disabled(id_of(owner, "spare"), false)) fails e
      and e.message.starts_with("That invitation has stopped.")
    anew = Server.people.invite("spare", "SPARE@example.com", Assignment { role: :buyer })
    expect owner.send(anew) fails e and e.message.contains("already been invited")
    check_shut_out("spare", spare)
  })
}

test "a save that changes nothing leaves an invitation with its sender" {
  play(() => {
    (owner, (mal, mal_id)) = (signed_in("admin"), invited("mal", :contractor))
    spare = invite(mal, "spare", :contractor)

    // The dialog still holds a house that was chosen before the role was put back.
    was = Assignment { role: :contractor }
    change = Edit.of(was, Assignment { ..was, house_id: new_house(owner, "Lot 1").id })
    _ = owner.send(Server.people.assign(id_of(owner, "spare"), change))
    owner.send(Server.people.set_disabled(mal_id, true))
    check_shut_out("spare", spare)
  })
}

test "an invitation can be accepted in a browser where someone else is signed in" {
  play(() => {
    (ann, _) = invited("ann")
    ann.send(Server.reset.set_password(invite(signed_in("admin"), "bo", :buyer), "a-password"))
    expect signed_in("bo").send(Server.account.profile()).name == "bo"
  })
}
