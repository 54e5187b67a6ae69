// The crew's view of one house, with a card for each room.
import ../../src/account
import ../../src/wiring
import ./house_layout { HouseLayout }
import ./room_card { RoomCard }

view WorkScreen(house_id: Text) at "/houses/{house_id}/work" in HouseLayout {
  live me = await Server.account.profile()
  live checklists = await Server.wiring.in_house(house_id)

  <div class="card-grid">
    for checklist in @checklists key checklist.room.id {
      <RoomCard checklist={checklist} may={@me.may}/>
    }
  </div>
}
