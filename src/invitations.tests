import calls
import tasks
import test_tabs { BrowserTab, css }
import server/rules
import server/saved_state
import server/scenarios {
  TestClient, anonymous, checkpoint, kill, main_host, set_peer, start, wait,
}
import ./account
import ./helpers {
  buying, id_of, invited, mailed_code, new_house, reassign, reassigning, signed_in,
}
import ./main { play }
import ./people { Assignment }
import ./reset
import ./roles { Role }
import ./houses

with scenarios

// Returns the code in their link.
fn invite(sender: TestClient, name: Str, role: Role, house_id: Text? = none) -> Text {
  since = checkpoint()
  sender.send(Server.people.invite(name, "{name}@example.com", Assignment { role, house_id }))
  mailed_code(name, since)
}

fn accept(code: Str) {
  anonymous().send(Server.reset.set_password(code, "a-password"))
}

fn check_shut_out(name: Str, code: Str) {
  expect accept(code) fails e and e.message == "This link has been used or has expired."

  wait(11m)  // No link is mailed within ten minutes of the last.
  since = checkpoint()
  anonymous().send(Server.reset.send_link("{name}@example.com"))
  wait(20s)
  expect since.outgoing_calls("MAIL").is_empty()
}

fn as_role(role: Role) -> Assignment { Assignment { role } }

// Their role, their house and their status.
fn row_of(office: BrowserTab, name: Str) -> List<Text> {
  at = office.texts(css(".person small")).find("{name}@example.com") else return []
  office.texts(css("tbody tr:nth-child({at + 1}) td"))[1..4].map(it => copy it)
}

test "a disabled contractor's invitations stop, until another sends one again" with test_tabs {
  play(() => {
    (owner, (mal, mal_id)) = (signed_in("admin"), invited("mal", :contractor))
    house = new_house(owner, "Lot 1")
    (spare, bea) = (invite(mal, "spare", :contractor), invite(mal, "bea", :buyer, house.id))
    fay = invite(owner, "fay", :foreman)
    office = owner.open_tab("/people")
    office.click("Change mal")
    office.click("Disable")
    expect row_of(office, "spare") == ["Contractor", "", "Stopped"]
    expect row_of(office, "bea") == ["Buyer", "Lot 1", "Stopped"]
    expect row_of(office, "fay") == ["Foreman", "", "Invited"]
    expect row_of(office, "mal") == ["Contractor", "", "Disabled"]
    office.close()
    check_shut_out("spare", spare)
    check_shut_out("bea", bea)
    accept(fay)

    owner.send(Server.people.set_disabled(mal_id, false))
    kill()
    start([])
    check_shut_out("spare", spare)
    check_shut_out("bea", bea)

    (later, since) = (owner.open_tab("/people"), checkpoint())
    later.click("Change bea")
    later.click("Invite again")
    new_link = mailed_code("bea", since)
    later.click("Change mal")
    later.click("Disable")
    expect row_of(later, "bea") == ["Buyer", "Lot 1", "Invited"]
    expect accept(bea) fails _
    accept(new_link)
    expect signed_in("bea").send(Server.houses.list()).map(it => it.name) == ["Lot 1"]

    later.click("Change spare")
    later.click("Withdraw invitation")
    expect row_of(later, "spare").is_empty()
  })
}

test "a demoted contractor's invitations include one that they changed, but none that's accepted" {
  play(() => {
    (owner, (max, _)) = (signed_in("admin"), invited("max", :contractor))
    accept(invite(max, "eli", :electrician))
    gus = invite(owner, "gus", :electrician)
    reassign(max, "gus", from: as_role(:electrician), to: as_role(:contractor))
    reassign(owner, "max", from: as_role(:contractor), to: as_role(:electrician))
    check_shut_out("gus", gus)
    expect signed_in("eli").send(Server.account.profile()).role is :electrician
  })
}

test "a stopped invitation isn't revived by a new role, by enabling it, or by the invitation form" {
  play(() => {
    (owner, (mal, mal_id)) = (signed_in("admin"), invited("mal", :contractor))
    spare = invite(mal, "spare", :contractor)
    owner.send(Server.people.set_disabled(mal_id, true))

    reassign(owner, "spare", from: as_role(:contractor), to: as_role(:foreman))
    owner.send(Server.people.set_disabled(id_of(owner, "spare"), false))
    anew = Server.people.invite("spare", "SPARE@example.com", Assignment { role: :buyer })
    expect owner.send(anew) fails e and e.message.contains("already been invited")
    check_shut_out("spare", spare)
    expect stopped_names(owner) == ["spare"]
  })
}

test "someone who has accepted can still reset their password once their sender is removed" {
  play(() => {
    (owner, (mal, mal_id)) = (signed_in("admin"), invited("mal", :contractor))
    accept(invite(mal, "eli", :electrician))
    wait(11m)
    (name, since) = (each("eli", "admin"), checkpoint())
    anonymous().send(Server.reset.send_link("{name}@example.com"))
    code = mailed_code(name, since)
    owner.send(Server.people.set_disabled(mal_id, true))
    accept(code)
  })
}

test "a save that changes nothing leaves an invitation with its sender" {
  play(() => {
    (owner, (mal, mal_id)) = (signed_in("admin"), invited("mal", :contractor))
    spare = invite(mal, "spare", :contractor)

    // The dialog still holds a house that was chosen before the role was put back.
    was = Assignment { role: :contractor }
    with_house = Assignment { ..was, house_id: new_house(owner, "Lot 1").id }
    reassign(owner, "spare", from: was, to: with_house)
    owner.send(Server.people.set_disabled(mal_id, true))
    check_shut_out("spare", spare)
  })
}

test "an invitation can be accepted in a browser where someone else is signed in" {
  play(() => {
    (ann, _) = invited("ann")
    ann.send(Server.reset.set_password(invite(signed_in("admin"), "bo", :buyer), "a-password"))
    expect signed_in("bo").send(Server.account.profile()).name == "bo"
  })
}

// ## Mishaps

test "an invitation that's still waiting to be mailed stops too" {
  play(() => {
    (owner, (mal, mal_id)) = (signed_in("admin"), invited("mal", :contractor))
    set_peer("smtp", :down)
    mal.send(Server.people.invite("spare", "spare@example.com", Assignment { role: :contractor }))
    wait(5s)
    for is_disabled in [true, false] { owner.send(Server.people.set_disabled(mal_id, is_disabled)) }

    since = checkpoint()
    set_peer("smtp", :ok)
    code = mailed_code("spare", since)
    for_expired = anonymous().post_call(Server.reset.set_password("expired", "a-password"))
    reply = anonymous().post_call(Server.reset.set_password(code, "a-password"))
    expect (reply.status(), reply.body) == (for_expired.status(), for_expired.body)
    expect anonymous().send(Server.account.sign_in("spare@example.com", "a-password")) fails _

    // Sending it again doesn't bring the first link back.
    since_again = checkpoint()
    owner.send(Server.people.invite_again(id_of(owner, "spare")))
    expect accept(code) fails e and e.code == "bad-link"
    accept(mailed_code("spare", since_again))
  })
}

type LastAct = invite | invite_again | assign | accept

test "whatever a contractor does at the moment of being removed, no open invitation is theirs" {
  set_time_limit(2m)
  play(() => {
    (owner, (mal, mal_id)) = (signed_in("admin"), invited("mal", :contractor))
    (spare, _) = (invite(mal, "spare", :contractor), invite(owner, "gus", :buyer))
    (gus_id, as_contractor) = (id_of(owner, "gus"), Assignment { role: :contractor })
    removal = if each(true, false) {
      owner.new_call(Server.people.set_disabled(mal_id, true))
    } else {
      owner.new_call(reassigning(owner, "mal", from: as_contractor, to: as_role(:foreman)))
    }

    act = each(LastAct.all)
    last_call = match act {
      :invite => mal.new_call(Server.people.invite("third", "third@example.com", as_contractor))
      :invite_again => mal.new_call(Server.people.invite_again(gus_id))
      :assign => mal.new_call(reassigning(mal, "gus", from: buying(none), to: as_contractor))
      :accept => anonymous().new_call(Server.reset.set_password(spare, "a-password"))
    }

    removal_turn = each(0, 1)
    simulate(only: [], () => {
      statuses = tasks.map_index(2, turn => {
        if turn == removal_turn { removal.send().status() } else { last_call.send().status() }
      })

      expect statuses[removal_turn] == 200 and statuses[1 - removal_turn] < 500
      stopped: List<Text> = match (act, statuses[1 - removal_turn] == 200) {
        (_, false) => ["spare"]
        (:invite, true) => ["spare", "third"]
        (:invite_again | :assign, true) => ["spare", "gus"]
        (:accept, true) => []
      }

      expect stopped_names(owner) == stopped
    })
  })
}

fn stopped_names(contractor: TestClient) -> List<Text> {
  contractor.send(Server.people.list()).filter(it => it.is_stopped).map(it => copy it.name)
}

// ## Invitations that were saved before senders were

// Saves an invitation with no sender, as an earlier release did. Returns the code in its link.
fn invite_long_ago(name: Str) -> Text {
  since = checkpoint()
  kill()
  main_host().run_function(() => {
    with saved_state.Store = database.open(state.store_options) {
      database.change(rules.no_caller(), (_, tx) => {
        _ = password_reset.invite(edit tx, "{name}@example.com", members.allowed_by_app(), database)
      })
    }
  })

  start([])
  mailed_code(name, since)
}

test "an invitation with no known sender stops when any contractor is removed, and not before" {
  play(() => {
    owner = signed_in("admin")
    ((_, mal_id), (_, fay_id)) = (invited("mal", :contractor), invited("fay", :foreman))
    [early, changed, late] = ["early", "changed", "late"].map(invite_long_ago) else never

    // None of these removes a contractor.
    owner.send(Server.people.set_disabled(fay_id, true))
    reassign(owner, "fay", from: as_role(:foreman), to: as_role(:electrician))
    reassign(owner, "mal", from: as_role(:contractor), to: as_role(:contractor))
    reassign(owner, "changed", from: as_role(:buyer), to: as_role(:contractor))
    reassign(owner, "changed", from: as_role(:contractor), to: as_role(:foreman))
    accept(early)

    if each(true, false) {
      owner.send(Server.people.set_disabled(mal_id, true))
    } else {
      reassign(owner, "mal", from: as_role(:contractor), to: as_role(:buyer))
    }

    check_shut_out("late", late)
    accept(changed)
    expect signed_in("early").send(Server.account.profile()).role is :buyer

    since = checkpoint()
    owner.send(Server.people.invite_again(id_of(owner, "late")))
    accept(mailed_code("late", since))
  })
}
