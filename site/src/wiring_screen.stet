// Every room on the site that has extras to wire before it moves on.
import icons { Icon }
import ../../src/account
import ../../src/wiring
import ./layout { Shell }
import ./parts { Empty }
import ./room_card { RoomCard }

// Finished rooms stay unless they're hidden, so that the list doesn't jump under someone's finger.
view WiringScreen(edit hide_ready: Bool = false) at "/wiring" in Shell {
  live me = await Server.account.profile()
  live checklists = await Server.wiring.on_site()
  live held_up = @checklists.filter(it => it.room.unwired > 0)
  live shown = if @hide_ready { @held_up } else { @checklists }

  <title>"Wiring list"</title>
  <header>
    <hgroup>
      <h1>"Wiring list"</h1>
      extras = @held_up.sum(it => it.room.unwired).with_noun("extra", "extras")
      <p>"{extras} to wire in {@held_up.size.with_noun("room", "rooms")}."</p>
    </hgroup>
    <div class="row screen-only">
      <label>
        <input type="checkbox" role="switch" checked={edit @hide_ready}/>
        "Hide rooms that are all wired"
      </label>
      <button class="wide-only" on.click={Window.print()}>
        <Icon name={icons.printer}/>"Print"
      </button>
    </div>
  </header>
  if @shown.is_empty() {
    <Empty icon={icons.list_checks} title="There's nothing to wire">
      <p>"Extras appear here as soon as a buyer's order is accepted."</p>
    </Empty>
  }
  <div class="card-grid">
    for checklist in @shown key checklist.room.id {
      <RoomCard checklist={checklist} may={@me.may} names_house={true}/>
    }
  </div>
}
