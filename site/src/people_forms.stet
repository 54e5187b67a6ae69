// The dialogs in which the contractor invites someone, changes their role or their house, or
// disables a buyer.
import editing { Draft }
import widgets/dialog
import widgets/toasts
import ../../src/houses { House }
import ../../src/people { Assignment, Person }
import ../../src/roles { Role }
import ./parts { DialogButtons, Field }

pub view InviteDialog(all_houses: List<House>, on.close) {
  var draft = Draft.of(Assignment { role: :buyer })

  <dialog.Dialog aria-label="Invite someone" on.close={on.close()}>
    <form
      edits={edit @draft}
      key={1}
      on.submit={
        await Server.people.invite(form)
        toasts.show("The invitation is on its way.", kind: :success)
        await on.close()
      }
    >
      <h2>"Invite someone"</h2>
      <Field label="Their name" name="name" required autocomplete="off" autofocus/>
      <Field label="Their email" name="email" type="email" required autocomplete="off"/>
      <AssignmentFields assignment={edit @draft} all_houses={all_houses}/>
      <DialogButtons submit="Send invitation" on.cancel={on.close()}/>
    </form>
  </dialog.Dialog>
}

pub view AssignDialog(person: Person, all_houses: List<House>, on.close) {
  var draft = Draft.of(person.assignment)

  <dialog.Dialog aria-label="Change role or house" on.close={on.close()}>
    <form
      edits={edit @draft}
      key={person.id}
      on.submit={
        await Server.people.assign(person.id, form)
        await on.close()
      }
    >
      <h2>{person.name}</h2>
      <AssignmentFields assignment={edit @draft} all_houses={all_houses}/>
      <DialogButtons submit="Save" on.cancel={on.close()}/>
    </form>
  </dialog.Dialog>
}

// `house` is the one that they had when the dialog opened, and no other can be taken from them.
pub view DisableBuyerDialog(person: Person, house: House, on.close) {
  fn disable(is_still_buying: Bool) {
    await Server.people.disable_buyer(person.id, house.id, is_still_buying)
    await on.close()
  }

  <dialog.Dialog aria-label="Disable a buyer" on.close={on.close()}>
    <h2>"Is {person.name} still buying {house.name}?"</h2>
    <p class="muted">
      "They're disabled either way. If they're still buying, they keep the house, and their requests keep waiting. If not, they lose it, and their requests lapse. Its orders stay."
    </p>
    <footer>
      <button type="button" on.click={on.close()}>"Cancel"</button>
      <button on.click={await disable(true)}>"Still buying"</button>
      <button class="danger" on.click={await disable(false)}>"No longer buying"</button>
    </footer>
  </dialog.Dialog>
}

view AssignmentFields(edit assignment: Draft<Assignment>, all_houses: List<House>) {
  live chosen = @assignment.role.value() else :buyer

  <label>
    "Role"
    <select class="role" value={edit @assignment.role}>
      for role in Role.all { <option value={role.name}>{role.label}</option> }
    </select>
    <small>{duties(@chosen)}</small>
  </label>
  if @chosen is :buyer {
    <label>
      "House"
      <select class="house" value={edit @assignment.house_id}>
        <option value="">"None yet"</option>
        for house in all_houses { <option value={house.id}>{house.name}</option> }
      </select>
    </label>
  }
}

table duties(role: Role) -> Str {
  :buyer       => "Adds and removes extras in one house, and sees no other."
  :electrician => "Sees every house, and ticks off the extras that are wired."
  :foreman     => "Moves rooms from stage to stage, and ticks off extras."
  :contractor  => "Sets prices and manages houses and people. They could disable you too."
}
