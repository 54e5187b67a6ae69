// The foreman's button to hand a house over, or to reopen it.
import icons { Icon }
import ../../src/handover
import ../../src/houses { House }
import ./request_parts { confirm_lapsing }

pub view HandoverButton(house: House) {
  live is_wired = house.rooms.all(room => room.unwired == 0)

  action hand_over() {
    skip if running

    detail = "Its buyers won't be able to order any more extras."
    if await confirm_lapsing(:in_house(house), "Hand {house.name} over?", detail, "Hand it over") {
      await Server.handover.hand_over(house.id)
    }
  }

  if house.is_handed_over {
    <button on.click={await Server.handover.reopen(house.id)}>"Reopen"</button>
  } else if house.rooms.all(room => room.stage is :painted) {
    <div class="row">
      if not @is_wired {
        <small class="muted">"Some extras are still to be wired."</small>
      }
      <button class="primary" disabled={not @is_wired} on.click={hand_over()}>
        <Icon name={icons.key_round}/>
        "Hand over"
      </button>
    </div>
  }
}
