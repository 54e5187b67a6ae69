// The dialog in which the foreman says when a room is due to move on.
import calls { Seen }
import editing { Draft }
import widgets/dialog
import ../../src/houses { Room }
import ../../src/stages { Position }
import ./parts { DialogButtons, Field }

pub view DueDateDialog(room: Room, seen: Seen<Position>, on.close) {
  var draft = Draft.of(room.due)

  <dialog.Dialog aria-label="Due date" on.close={on.close()}>
    <form
      edits={edit @draft}
      key={room.id}
      on.submit={
        await Server.stages.plan(seen, form)
        await on.close()
      }
    >
      <h2>"When will {room.name} move on?"</h2>
      <p class="muted">
        "The buyers see this date. Prices only change when you move the room. Leave it blank if you don't know."
      </p>
      <Field label="Date" type="date" value={edit @draft} autofocus/>
      <label>
        <input type="checkbox" name="is_for_all"/>
        "Use it for every room in this house that's at “{room.stage.label}”"
      </label>
      <DialogButtons submit="Save" on.cancel={on.close()}/>
    </form>
  </dialog.Dialog>
}
