// What the tests of several features share. site.tests has the site that most scenes start from.
//
// `Server.FILE.NAME(…)` makes the call that the page would. A client's `send` sends it and returns
// the result, or fails as it would on the page. `post_call` returns the whole reply.
import calls { Edit, ExportCall, Seen }
import random
import test_tabs { BrowserTab, open_blank_tab }
import server/scenarios {
  Checkpoint, TestClient, anonymous, as_user, becomes_true, checkpoint, last_as_reply, wait,
}
import ../share/pricing { Prices, Stage }
import ./account
import ./deadlines
import ./extras { Details }
import ./houses { House, Room }
import ./people { Assignment }
import ./reset
import ./roles { Role }
import ./setup
import ./stages { Position }
import ./state { Name }

// ## People

// The settings in `play` add an admin, who is `signed_in("admin")`.
pub fn signed_in(name: Str) -> TestClient {
  signing_in = Server.account.sign_in("{name}@example.com", "a-password")
  as_user(name).with_login(anonymous().post_call(signing_in))
}

// Returns someone whom the contractor has invited, and their account's id.
pub fn invited(name: Str, role: Role = :buyer, house_id: Text? = none) -> (TestClient, Text) {
  (admin, since) = (signed_in("admin"), checkpoint())
  admin.send(Server.people.invite(name, "{name}@example.com", Assignment { role, house_id }))
  anonymous().send(Server.reset.set_password(mailed_code(name, since), "a-password"))
  (signed_in(name), id_of(admin, name))
}

pub fn id_of(staff: TestClient, name: Str) -> Text {
  everyone = staff.send(Server.people.list())
  copy (everyone.first_where(it => it.email == "{name}@example.com") else panic("not listed")).id
}

pub fn buying(house_id: Text?) -> Assignment { Assignment { role: :buyer, house_id } }

// The call that a People screen which shows them as `from` would make.
pub fn reassigning(
  contractor: TestClient,
  name: Str,
  from: Assignment,
  to: Assignment,
) -> ExportCall<Assignment> {
  Server.people.assign(id_of(contractor, name), Edit.of(from, to))
}

pub fn reassign(contractor: TestClient, name: Str, from: Assignment, to: Assignment) {
  _ = contractor.send(reassigning(contractor, name, from, to))
}

// ## Extras, houses and rooms

// The first of the common extras.
pub fn outlet() -> Details {
  Details {
    name: "Outlet",
    description: "A standard duplex outlet, wherever you need one.",
    category: :power,
    prices: Prices { open_walls: 85, closed_walls: 165, painted: 240 },
  }
}

// Puts an extra on the price list, and returns its id.
pub fn add_extra(contractor: TestClient, details: Details) -> Text {
  contractor.send(Server.extras.add(details))
  copy (contractor.send(Server.extras.list()).last() else panic("it was just added")).id
}

pub fn new_house(
  contractor: TestClient,
  name: Str,
  rooms: [Name] = ["Kitchen", "Bedroom"],
) -> House {
  details = setup.Details { name, address: "Alder Lane" }
  id = contractor.send(Server.setup.add_house(details, rooms))
  contractor.send(Server.houses.one(id))
}

pub fn position(room: Room, stage: Stage) -> Seen<Position> {
  Seen.of(Position { house_id: room.house_id, room_id: room.id, stage })
}

// The call that a screen which shows `room` would make.
pub fn setting(
  room: Room,
  to: Moment?,
  is_for_all: Bool = false,
  zone_name: Str = "UTC",
) -> ExportCall<Moment?> {
  Server.deadlines.set(
    position(room, room.stage),
    zone_name,
    Edit.of(room.deadline, to),
    is_for_all,
  )
}

// ## Mail

// The text of each mail that they've been sent.
pub fn mail_to(name: Str, since: Checkpoint) -> List<Text> {
  since.outgoing_calls("MAIL {name}@example.com").map(sent => sent.body.replace("\r\n", "\n"))
}

// Lets the mail that's on its way arrive, so that what comes next can be counted.
pub fn after_mail() -> Checkpoint {
  wait(30s)
  checkpoint()
}

// Returns the code that ends the link in the newest mail to them.
pub fn mailed_code(name: Str, since: Checkpoint) -> Text {
  to_them: Text = "MAIL {name.lower_ascii()}@example.com"
  expect becomes_true(20s, () => not since.outgoing_calls(to_them).is_empty())
  line = copy last_as_reply(since.outgoing_calls(to_them)).body.lines()[0]
  Text(line.cut('#').1 else panic("no link in {line}"))
}

// ## Tabs

pub fn sign_in_by_form(tab: BrowserTab, name: Str, password: Str) {
  tab.type("Email", "{name}@example.com")
  tab.type("Password", password)
  tab.click("Sign in")
}

pub fn tab_in(zone: Str, person: TestClient, address: Str) -> BrowserTab {
  blank = open_blank_tab(browser: zone)
  blank.set_time_zone(zone)
  person.open_tab(address, browser: zone)
}

// ## Time and chance

pub fn server_time() -> Moment {
  Moment.checked_from_ms(checkpoint().at) else panic("too late")
}

pub fn pick<T: Copy>(edit rng: random.Rng, choices: [T]) -> T {
  copy choices[rng.below(choices.size)]
}
