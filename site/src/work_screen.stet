// The crew's view of one house, with a card for each room.
import ../../src/account
import ../../src/houses
import ../../src/wiring
import ./house_layout { HouseLayout }
import ./room_card { RoomCard }

view WorkScreen(house_id: Text) at "/houses/{house_id}/work" in HouseLayout {
  live me = await Server.account.profile()
  live house = await Server.houses.one(house_id)
  live checklists = await Server.wiring.in_house(house_id)

  <div class="card-grid">
    for checklist in @checklists key checklist.room.id {
      <RoomCard checklist={checklist} may={if @house.is_handed_over { [] } else { @me.may }}/>
    }
  </div>
}
