// A house drawn as a cutaway, in which each room's wall shows how far it has got.
import ../../share/pricing { Stage }
import ../../src/houses { House, Room }
import ./deadline { Deadline }
import ./due_date { DueDate }
import ./house_layout { HouseLayout }
import ./parts { dollars }
import ./wall { Wall }

view HouseScreen(house_id: Text) at "/houses/{house_id}" in HouseLayout {
  live house = await Server.houses.one(house_id)

  <div class="overview">
    <Cutaway rooms={@house.rooms}/>
    <aside class="stack">
      <Totals rooms={@house.rooms}/>
      <Progress house={@house}/>
    </aside>
  </div>
}

view Cutaway(rooms: List<Room>) {
  <div class="cutaway">
    <svg class="roof" viewBox="0 0 600 70" preserveAspectRatio="none" aria-hidden="true">
      <rect x="430" width="26" height="50"/>
      <path d="M0 70 L300 2 L600 70 Z"/>
    </svg>
    <ul>
      for room in rooms { <RoomTile room={room}/> }
    </ul>
  </div>
}

view RoomTile(room: Room) {
  <li>
    <Wall stage={room.stage}/>
    <div class="plate">
      <div class="title">
        <a href="/houses/{room.house_id}/rooms/{room.id}"><strong>{room.name}</strong></a>
        <small class="stage muted">{room.stage.label}</small>
      </div>
      <DueDate room={room}/>
      <Deadline room={room}/>
      if room.ordered > 0 {
        <small class="ordered">
          "{room.ordered.with_noun("extra", "extras")} · {dollars(room.total)}"
        </small>
      } else {
        <small class="muted">"No extras yet"</small>
      }
    </div>
  </li>
}

view Totals(rooms: List<Room>) {
  live ordered = rooms.sum(room => room.ordered)
  live wired = @ordered - rooms.sum(room => room.unwired)

  <section class="card totals">
    <h2>"Extras so far"</h2>
    <p class="amount">{dollars(rooms.sum(room => room.total))}</p>
    <p class="muted">
      if @ordered == 0 {
        "Nothing has been ordered yet."
      } else {
        "{@ordered} ordered, {@wired} wired"
      }
    </p>
  </section>
}

view Progress(house: House) {
  <section class="card stack">
    <h2>"Progress"</h2>
    <ul class="progress">
      for stage in Stage.all {
        <li>
          <Wall stage={stage}/>
          <span>{stage.label}</span>
          <span class="muted">
            {house.rooms.count(room => room.stage == stage).with_noun("room", "rooms")}
          </span>
        </li>
      }
    </ul>
    <p class="muted">
      "Each room has its own prices, which follow its stage. Open a room to see them."
    </p>
  </section>
}
