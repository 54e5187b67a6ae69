// Where the contractor corrects a house's name, its address and its rooms.
import editing { Draft }
import icons { Icon }
import router
import widgets/dialog
import widgets/toasts
import ../../src/houses { House, Room }
import ../../src/setup { Details }
import ./house_layout { HouseLayout }
import ./parts { Empty, Field }

view SetupScreen(house_id: Text) at "/houses/{house_id}/setup" in HouseLayout {
  live details = await Server.setup.details(house_id)
  live house = await Server.houses.one(house_id)

  if @house.is_handed_over {
    <Empty icon={icons.key_round} title="This house has been handed over">
      <p>"The foreman has to reopen it before it can be changed."</p>
    </Empty>
    return
  }
  <div class="setup">
    <section class="card stack">
      <h2>"Rooms"</h2>
      <ul class="list">
        for room in @house.rooms { <RoomRow room={room}/> }
      </ul>
      <NewRoomForm house_id={house_id}/>
    </section>
    <div class="stack">
      <DetailsForm house_id={house_id} details={@details}/>
      if @house.buyers.is_empty() { <RemoveHouse house={@house}/> }
    </div>
  </div>
}

view DetailsForm(house_id: Text, details: Details) {
  var draft = Draft.of(details)

  <form
    class="card"
    edits={edit @draft}
    key={house_id}
    on.submit={
      await Server.setup.update_house(house_id, form)
      toasts.show("Saved.", kind: :success)
    }
  >
    <h2>"House"</h2>
    <Field label="Name" value={edit @draft.name} required/>
    <Field label="Address" value={edit @draft.address}/>
    <p class="muted">"Its buyers are chosen under " <a href="/people">"People"</a> "."</p>
    <button class="primary">"Save"</button>
  </form>
}

view RemoveHouse(house: House) {
  action remove() {
    skip if running

    detail = "This only works if nothing has happened in it yet."
    if await dialog.confirm(
      "Delete {house.name}?",
      detail,
      accept: "Delete",
      is_destructive: true,
    ) {
      await Server.setup.remove_house(house.id)
      router.replace("/")
    }
  }

  <p>
    <button class="ghost" on.click={remove()}>
      <Icon name={icons.trash_2}/>"Delete this house"
    </button>
  </p>
}

view RoomRow(room: Room) {
  var is_renaming = false

  action remove() {
    skip if running

    if await dialog.confirm("Delete {room.name}?", accept: "Delete", is_destructive: true) {
      await Server.setup.remove_room(room.house_id, room.id)
    }
  }

  <li tabindex="-1">
    if @is_renaming {
      <RenameForm room={room} key={room.id} on.close={@is_renaming = false}/>
    } else {
      <div><span class="room-name">{room.name}</span><small>{room.stage.label}</small></div>
      if room.ordered == 0 and room.requests == 0 {
        <button class="ghost small" aria-label="Delete {room.name}" on.click={remove()}>
          "Delete"
        </button>
      }
      <button class="ghost small" aria-label="Rename {room.name}" on.click={@is_renaming = true}>
        "Rename"
      </button>
    }
  </li>
}

view RenameForm(room: Room, on.close) {
  var draft = Draft.of(room.name)

  <form
    class="row"
    edits={edit @draft}
    key={room.id}
    on.submit={
      await Server.setup.rename_room(room.house_id, room.id, form)
      await on.close()
    }
  >
    <div><input aria-label="Room's name" value={edit @draft} required autofocus/></div>
    <button>"Rename"</button>
    <button type="button" class="ghost" on.click={on.close()}>"Cancel"</button>
  </form>
}

view NewRoomForm(house_id: Text) {
  <form
    class="row"
    on.submit={
      await Server.setup.add_room(house_id, form)
      form.reset()
    }
  >
    <div><input name="name" aria-label="Another room" placeholder="Another room" required/></div>
    <button>"Add room"</button>
  </form>
}
