// The crew's view of one house, with a card for each room.
import ../../src/account
import ../../src/houses
import ./house_layout { HouseLayout }
import ./room_card { RoomCard }

view WorkScreen(house_id: Text) at "/houses/{house_id}/work" in HouseLayout {
  live me = await Server.account.profile()
  live house = await Server.houses.one(house_id)

  <div class="card-grid">
    for room in @house.rooms { <RoomCard room={room} may={@me.may}/> }
  </div>
}
