import calls { Edit }
import test_tabs { BrowserTab, css }
import server/scenarios { anonymous, checkpoint, wait }
import ./account
import ./helpers { buying, id_of, invited, mailed_code, new_house, reassign, signed_in }
import ./main { play }
import ./people
import ./reset
import ./houses

test "the contractor invites a partner, demotes them, and disables them" with scenarios, test_tabs {
  play(() => {
    (office, since) = (signed_in("admin").open_tab("/people"), checkpoint())
    office.click("Invite someone")
    office.type("Their name", "ann")
    office.type("Their email", "ann@example.com")
    office.type(css("dialog select.role"), "contractor")
    office.click("Send invitation")
    anonymous().send(Server.reset.set_password(mailed_code("ann", since), "a-password"))

    ann = signed_in("ann")
    expect ann.send(Server.people.list()).size == 2
    office.click("Change ann")
    office.click("Change role or house")
    office.type(css("dialog select.role"), "foreman")
    office.click("Save")
    expect ann.send(Server.people.list()) fails e and e.kind is :forbidden
    office.click("Change ann")
    office.click("Disable")
    expect ann.send(Server.people.list()) fails e and e.kind is :signed_out
  })
}

test "nobody but the contractor can invite someone, give a role or disable an account"
    with scenarios {
  play(() => {
    ((ann, ann_id), (_, bo_id)) =
      (invited("ann", each(:buyer, :electrician, :foreman)), invited("bo"))
    inviting = Server.people.invite("cy", "cy@example.com", Assignment { role: :buyer })
    expect ann.send(inviting) fails e and e.kind is :forbidden
    expect ann.send(Server.people.invite_again(bo_id)) fails e and e.kind is :forbidden
    promotion = Edit.of(Assignment { role: :buyer }, Assignment { role: :contractor })
    expect ann.send(Server.people.assign(ann_id, promotion)) fails e and e.kind is :forbidden
    expect ann.send(Server.people.set_disabled(bo_id, true)) fails e and e.kind is :forbidden
    expect ann.send(Server.people.disable_buyer(bo_id, "", true)) fails e and e.kind is :forbidden
  })
}

test "a contractor can disable another, even the first, but not themselves" with scenarios {
  play(() => {
    ((ann, ann_id), first) = (invited("ann", :contractor), signed_in("admin"))
    ann.send(Server.people.set_disabled(id_of(ann, "admin"), true))
    expect first.send(Server.people.list()) fails e and e.kind is :signed_out
    expect ann.send(Server.people.set_disabled(ann_id, true)) fails e and e.kind is :forbidden
  })
}

test "a buyer sees the house that the contractor has given them, and loses it if they're moved"
    with scenarios, test_tabs {
  play(() => {
    contractor = signed_in("admin")
    (first, second) = (new_house(contractor, "Lot 4"), new_house(contractor, "Lot 5"))
    (ann, _) = invited("ann", :buyer, first.id)
    expect ann.send(Server.houses.list()).map(it => it.name) == ["Lot 4"]
    expect ann.send(Server.houses.one(second.id)) fails e and e.kind is :not_found

    office = contractor.open_tab("/people")
    office.click("Change ann")
    office.click("Change role or house")
    office.type(css("dialog select.house"), second.id)
    office.click("Save")
    expect office.has_text(css("tr", showing: "ann@example.com"), "Lot 5")
    expect ann.send(Server.houses.one(second.id)).buyers == ["ann"]
    expect ann.send(Server.houses.one(first.id)) fails e and e.kind is :not_found
  })
}

test "a withdrawn invitation leaves its house without that buyer" with scenarios {
  play(() => {
    contractor = signed_in("admin")
    house = new_house(contractor, "Lot 4")
    buying = Assignment { role: :buyer, house_id: house.id }
    contractor.send(Server.people.invite("ann", "ann@example.com", buying))
    expect contractor.send(Server.houses.one(house.id)).buyers == ["ann"]
    contractor.send(Server.people.withdraw(id_of(contractor, "ann")))
    expect contractor.send(Server.houses.one(house.id)).buyers.is_empty()
  })
}

test "an address that has been invited can't be invited as someone else, and keeps its link"
    with scenarios {
  play(() => {
    (contractor, since) = (signed_in("admin"), checkpoint())
    contractor.send(Server.people.invite("ann", "ann@example.com", Assignment { role: :buyer }))
    code = mailed_code("ann", since)
    as_foreman = Server.people.invite("amy", "ann@example.com", Assignment { role: :foreman })
    expect contractor.send(as_foreman) fails e and e.message.contains("already been invited")

    anonymous().send(Server.reset.set_password(code, "a-password"))
    profile = signed_in("ann").send(Server.account.profile())
    expect profile.name == "ann" and profile.role is :buyer
    expect contractor.send(Server.people.invite_again(id_of(contractor, "ann"))) fails e
      and e.code == "taken"
  })
}

// ## Two contractors at once

test "inviting a buyer again from an old screen doesn't put them back in their old house"
    with scenarios, test_tabs {
  play(() => {
    contractor = signed_in("admin")
    (wrong, right) = (new_house(contractor, "Lot 4"), new_house(contractor, "Lot 5"))
    mistake = Assignment { role: :buyer, house_id: wrong.id }
    since_first = checkpoint()
    contractor.send(Server.people.invite("ann", "ann@example.com", mistake))
    first_code = mailed_code("ann", since_first)

    (office, since) = (contractor.open_tab("/people"), checkpoint())
    office.click("Change ann")
    office.set_network(:late_request(3s))
    office.click("Invite again")
    reassign(contractor, "ann", from: mistake, to: buying(right.id))
    wait(20s)

    expect anonymous().send(Server.reset.set_password(first_code, "a-password")) fails _
    anonymous().send(Server.reset.set_password(mailed_code("ann", since), "a-password"))
    expect signed_in("ann").send(Server.houses.list()).map(it => it.name) == ["Lot 5"]
  })
}

type Press = invite_again | invite_anew | assign
type Correction = move_house | change_role | withdraw

test "whatever is pressed on an old People screen, another contractor's correction stands"
    with scenarios, test_tabs {
  set_time_limit(2m)
  play(() => {
    contractor = signed_in("admin")
    (first, second) = (new_house(contractor, "Lot 4"), new_house(contractor, "Lot 5"))
    was = each(Assignment { role: :buyer, house_id: first.id }, Assignment { role: :contractor })
    contractor.send(Server.people.invite("ann", "ann@example.com", was))
    (id, press, correction) = (id_of(contractor, "ann"), each(Press.all), each(Correction.all))

    // A withdrawal frees the address, so it's right that a new invitation then goes through.
    if press is :invite_anew and correction is :withdraw { return }

    office = contractor.open_tab("/people")
    last_button = start_press(office, press)
    office.set_network(:late_request(3s))
    office.click(last_button)
    match correction {
      :move_house => reassign(contractor, "ann", from: was, to: buying(second.id))
      :change_role => reassign(contractor, "ann", from: was, to: Assignment { role: :electrician })
      :withdraw => contractor.send(Server.people.withdraw(id))
    }

    corrected = contractor.send(Server.people.list())
    wait(20s)
    expect contractor.send(Server.people.list()) == corrected
  })
}

// Does all but the last click, and returns that button.
fn start_press(office: BrowserTab, press: Press) -> Text {
  match press {
    :invite_again => {
      office.click("Change ann")
      "Invite again"
    }
    :invite_anew => {
      office.click("Invite someone")
      office.type("Their name", "Ann Lee")
      office.type("Their email", "ANN@example.com")
      "Send invitation"
    }
    :assign => {
      office.click("Change ann")
      office.click("Change role or house")
      office.type(css("dialog select.role"), "foreman")
      "Save"
    }
  }
}

// ## A contractor who leaves

test "a contractor who has been removed can't come back by an invitation to themselves"
    with scenarios {
  play(() => {
    (owner, (mal, mal_id), since) = (signed_in("admin"), invited("mal", :contractor), checkpoint())
    as_contractor = Assignment { role: :contractor }
    mal.send(Server.people.invite("spare", "spare@example.com", as_contractor))
    code = mailed_code("spare", since)

    if each(true, false) {
      owner.send(Server.people.set_disabled(mal_id, true))
    } else {
      reassign(owner, "mal", from: as_contractor, to: Assignment { role: :electrician })
    }

    expect anonymous().send(Server.reset.set_password(code, "a-password")) fails e
      and e.message == "This link has been used or has expired."
  })
}
