// The dialog in which the contractor adds a house.
import text_search
import widgets/combobox { MultiSelect, Option }
import widgets/dialog
import ../../src/setup
import ./parts { DialogButtons, Field }

const usual_rooms: List<Text> = [
  "Kitchen", "Living room", "Main bedroom", "Bedroom 2", "Bathroom", "Garage",
]

const other_rooms: List<Text> = [
  "Dining room", "Bedroom 3", "Office", "Hall", "Laundry", "Basement", "Porch",
]

fn as_options(names: [Text]) -> List<Option> {
  names.map(name => Option { value: name, label: name })
}

pub view NewHouseDialog(on.close) {
  var rooms = as_options(usual_rooms)
  var typed = ""
  live suggestions = (usual_rooms + other_rooms).filter(name => text_search.contains(name, @typed))

  <dialog.Dialog aria-label="New house" on.close={on.close()}>
    // allow(unchecked-edit): The rooms start as suggestions, and the form only adds.
    <form
      on.submit={
        _ = await Server.setup.add_house(form)
        await on.close()
      }
    >
      <h2>"New house"</h2>
      <Field label="Name" name="name" placeholder="Lot 4" required autofocus/>
      <Field label="Address" name="address" autocomplete="off"/>
      <div class="labeled">
        <label for="rooms">"Rooms"</label>
        <MultiSelect
          id="rooms"
          name="rooms"
          allows_custom={true}
          chosen={@rooms}
          options={as_options(@suggestions)}
          on.search={@typed = value}
          on.change={@rooms = value}
        />
        <small class="muted">
          "Type a name and press Enter. Each room starts with open walls."
        </small>
      </div>
      <DialogButtons submit="Add house" on.cancel={on.close()}/>
    </form>
  </dialog.Dialog>
}
