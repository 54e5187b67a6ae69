// One room as the crew sees it, with the foreman's buttons.
import calls
import icons { Icon }
import widgets/dialog
import widgets/menus
import ../../share/pricing { Stage }
import ../../src/access { Action }
import ../../src/houses { Room }
import ../../src/stages { Position }
import ./stage_track { StageTrack }

pub view RoomCard(room: Room, may: List<Action>) {
  <article class="card">
    <header>
      <h2>{room.name}</h2>
    </header>
    <StageTrack stage={room.stage}/>
    if may.has(:move_rooms) { <ForemanButtons room={room}/> }
  </article>
}

// The words on the button that moves a room to this stage.
table move_label(to: Stage) -> Str {
  :open_walls   => "Open the walls"
  :closed_walls => "Close the walls"
  :painted      => "Mark as painted"
}

view ForemanButtons(room: Room) {
  live decision =
    calls.deciding_on(Position { house_id: room.house_id, room_id: room.id, stage: room.stage })

  action advance(to: Stage) {
    skip if running

    question = "Move {room.name} to {to.label.lower_ascii()}?"
    detail = "From now on, new extras in this room are charged at that stage's prices."
    if await dialog.confirm(question, detail, accept: move_label(to)) {
      await Server.stages.advance(@decision.seen)
    }
  }

  action move_back(to: Stage) {
    skip if running

    question = "Move {room.name} back to {to.label.lower_ascii()}?"
    detail = "This is for putting a mistake right. Orders that have been accepted keep their price."
    if await dialog.confirm(question, detail, accept: "Move back") {
      await Server.stages.move_back(@decision.seen)
    }
  }

  <footer class="row">
    if room.stage.next() is some(next) {
      <button aria-label="{move_label(next)} in {room.name}" on.click={advance(next)}>
        {move_label(next)}
        <Icon name={icons.arrow_right}/>
      </button>
    }
    if room.stage.previous() is some(previous) {
      <menus.Menu class="ghost icon end" aria-label="More for {room.name}">
        view label() { <Icon name={icons.ellipsis}/> }
        <menus.MenuItem on.click={move_back(previous)}>
          "Move back to {previous.label.lower_ascii()}"
        </menus.MenuItem>
      </menus.Menu>
    }
  </footer>
}
