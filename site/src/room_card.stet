// One room as the crew sees it, with what must be wired there and the foreman's buttons.
import calls
import icons { Icon }
import widgets/menus
import ../../share/pricing { Stage }
import ../../src/access { Action }
import ../../src/houses { Room }
import ../../src/orders { Order }
import ../../src/stages { Position }
import ../../src/wiring { Checklist }
import ./deadline { Deadline }
import ./deadline_dialog { DeadlineDialog }
import ./due_date { DueDate }
import ./due_date_dialog { DueDateDialog }
import ./order_parts { as_shown, order_title }
import ./request_parts { confirm_lapsing }
import ./stage_track { StageTrack }

pub view RoomCard(checklist: Checklist, may: List<Action>, names_house: Bool = false) {
  live room = checklist.room
  live settled = @room.ordered - checklist.items.sum(order => order.quantity)

  <article class="card">
    <header>
      <h2>
        if names_house {
          <a href="/houses/{@room.house_id}/work">{checklist.house_name}</a> " · "
        }
        {@room.name}
      </h2>
      if @room.unwired > 0 {
        <span class="badge warning">"{@room.unwired} to wire"</span>
      } else if not checklist.items.is_empty() {
        <span class="badge success">"All wired"</span>
      }
    </header>
    <StageTrack stage={@room.stage}/>
    <DueDate room={@room}/>
    <Deadline room={@room}/>
    if checklist.items.is_empty() {
      <p class="muted">"Nothing to wire at this stage."</p>
    } else {
      <ul>
        for order in checklist.items key order.id.order_id {
          <ChecklistItem order={order} may_tick={may.has(:tick_off)}/>
        }
      </ul>
    }
    if @settled > 0 {
      <small class="muted">"{@settled.with_noun("extra was", "extras were")} wired earlier."</small>
    }
    if @room.requests > 0 {
      <a class="asked" href="/houses/{@room.house_id}/rooms/{@room.id}">
        {@room.requests.with_noun("waiting request", "waiting requests")}
      </a>
    }
    if may.has(:move_rooms) { <ForemanButtons room={@room}/> }
  </article>
}

view ChecklistItem(order: Order, may_tick: Bool) {
  // The box shows the tick that's being saved. If the server refuses it, the box goes back.
  live is_wired = Server.wiring.set_wired.pending_for(as_shown(order))?.is_wired else order.is_wired

  <li>
    <label class.done={@is_wired}>
      <input
        type="checkbox"
        checked={@is_wired}
        disabled={not may_tick}
        on.change={Server.wiring.set_wired(as_shown(order), checked)}
      />
      <span>
        <strong>{order_title(order)}</strong>
        if not order.placement.is_blank() { <small>{order.placement}</small> }
      </span>
    </label>
  </li>
}

// The words on the button that moves a room to this stage.
table move_label(to: Stage) -> Str {
  :open_walls   => "Open the walls"
  :closed_walls => "Close the walls"
  :painted      => "Mark as painted"
}

view ForemanButtons(room: Room) {
  live decision =
    calls.deciding_on(Position { house_id: room.house_id, room_id: room.id, stage: room.stage })
  var is_setting_due_date = false
  var is_setting_deadline = false

  action advance(to: Stage) {
    skip if running

    question = "Move {room.name} to {to.label.lower_ascii()}?"
    detail = "From now on, new extras in this room are charged at that stage's prices."
    if await confirm_lapsing(:in_room(room), question, detail, move_label(to)) {
      await Server.stages.advance(@decision.seen)
    }
  }

  action move_back(to: Stage) {
    skip if running

    question = "Move {room.name} back to {to.label.lower_ascii()}?"
    detail = "This is for putting a mistake right. Orders that have been accepted keep their price."
    if await confirm_lapsing(:in_room(room), question, detail, "Move back") {
      await Server.stages.move_back(@decision.seen)
    }
  }

  <footer class="row">
    if room.stage.next() is some(next) {
      <button
        aria-label="{move_label(next)} in {room.name}"
        disabled={room.unwired > 0}
        on.click={advance(next)}
      >
        <Icon name={if room.unwired > 0 { icons.lock } else { icons.arrow_right }}/>
        {move_label(next)}
      </button>
    }
    <div class="dates">
      if room.stage.next() is not none {
        <button aria-label="Due date for {room.name}" on.click={@is_setting_due_date = true}>
          "Due date"
        </button>
      }
      <button aria-label="Order deadline for {room.name}" on.click={@is_setting_deadline = true}>
        "Order deadline"
      </button>
    </div>
    if room.stage.previous() is some(previous) {
      <menus.Menu class="ghost icon end" aria-label="More for {room.name}">
        view label() { <Icon name={icons.ellipsis}/> }
        <menus.MenuItem on.click={move_back(previous)}>
          "Move back to {previous.label.lower_ascii()}"
        </menus.MenuItem>
      </menus.Menu>
    }
  </footer>
  if @is_setting_due_date {
    <DueDateDialog
      room={room}
      key={room.id}
      seen={@decision.seen}
      on.close={@is_setting_due_date = false}
    />
  }
  if @is_setting_deadline {
    <DeadlineDialog
      room={room}
      key={room.id}
      seen={@decision.seen}
      on.close={@is_setting_deadline = false}
    />
  }
}
