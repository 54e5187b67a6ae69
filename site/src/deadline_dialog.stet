// The dialog in which the foreman sets, changes or lifts a room's deadline.
import calls { Seen }
import editing { Draft }
import locale
import widgets/dialog
import ../../src/deadlines
import ../../src/houses { Room }
import ../../src/stages { Position }
import ./parts { Field }

pub view DeadlineDialog(room: Room, seen: Seen<Position>, on.close) {
  var draft = Draft.of(room.deadline)

  <dialog.Dialog aria-label="Order deadline" on.close={on.close()}>
    <form
      edits={edit @draft}
      key={room.id}
      on.submit={
        await Server.deadlines.set(seen, locale.zone_name() else "UTC", form)
        await on.close()
      }
    >
      <h2>"When do orders close for {room.name}?"</h2>
      <p class="muted">
        "From then on, its buyers can only make requests. They're told by mail. Give the time as it is where you are."
      </p>
      <Field label="Deadline" type="datetime-local" value={edit @draft} autofocus/>
      <label>
        <input type="checkbox" name="is_for_all"/>
        "Do this for every room in this house that's at “{room.stage.label}”"
      </label>
      <footer>
        <button type="button" on.click={on.close()}>"Cancel"</button>
        if room.deadline is not none {
          <button
            type="button"
            on.click={
              @draft.set(none)
              form.submit()
            }
          >
            "Lift the deadline"
          </button>
        }
        <button class="primary">"Save"</button>
      </footer>
    </form>
  </dialog.Dialog>
}
