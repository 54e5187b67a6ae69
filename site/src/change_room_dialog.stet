// The dialog in which a buyer picks another room for an order.
import widgets/dialog
import widgets/toasts
import ../../share/pricing { Stage }
import ../../src/houses { Room }
import ../../src/orders { Order }
import ../../src/room_changes
import ./deadline
import ./order_parts { as_shown, order_title }
import ./parts { dollars, Field }

// `order` is as it was when the dialog opened, so the change is refused if it has left that room,
// or that place.
pub view ChangeRoomDialog(order: Order, rooms: List<Room>, on.close) {
  var chosen_id = ""
  live stage = rooms.first_where(it => it.id == order.id.room_id)?.stage
  live chosen = rooms.first_where(it => it.id == @chosen_id)

  // A room that's been picked stays picked, whatever happens to it, and the server says why not.
  live choices = rooms.filter(it => {
    it.id == @chosen_id or (it.stage == @stage and it.id != order.id.room_id)
  })

  <dialog.Dialog aria-label="Change an order's room" on.close={on.close()}>
    <form
      key={order.id.order_id}
      on.submit={
        Room { id, name, .. } = copy @chosen else return
        // allow(unchecked-edit): The place is for the new room, and the old one only suggests it.
        await Server.room_changes.change(as_shown(order), id, form)
        toasts.show("Your order is now in {name}.", kind: :success)
        await on.close()
      }
    >
      <h2>"Change the room for {order_title(order)}"</h2>
      <p class="muted">
        "It can go from {order.room_name} to another room at the same stage, and stays at {dollars(order.unit_price)} each."
      </p>
      if @choices.is_empty() {
        <p class="alert warning">"No other room is at the same stage as {order.room_name}."</p>
      } else {
        <label>
          "New room"
          <select value={edit @chosen_id} autofocus>
            <option value="">"Choose a room"</option>
            for room in @choices { <RoomOption room={room} stage={@stage}/> }
          </select>
        </label>
      }
      <Field
        label="Where in the room"
        name="placement"
        value={order.placement}
        disabled={@choices.is_empty()}
        autocomplete="off"
      />
      <footer>
        <button type="button" on.click={on.close()}>"Cancel"</button>
        <button class="primary" disabled={@chosen is none}>"Change room"</button>
      </footer>
    </form>
  </dialog.Dialog>
}

view RoomOption(room: Room, stage: Stage?) {
  live timer = deadline.countdown(room.deadline)

  <option value={room.id} disabled={@timer.has_passed}>
    {room.name}
    if room.stage != stage { " ({room.stage.label.lower_ascii()})" }
    if @timer.has_passed { " (past its deadline)" }
  </option>
}
