// The first screen, which shows the crew every house on the site, and sends a buyer on to theirs.
import icons { Icon }
import router
import ../../src/account
import ../../src/houses { House }
import ./due_date { DueDate }
import ./house_forms { NewHouseDialog }
import ./layout { Shell }
import ./parts { byline, Empty }
import ./wall { Wall }

view HomeScreen() at "/" in Shell {
  live me = await Server.account.profile()
  live all = await Server.houses.list()

  task go_home {
    restart on @me

    if @me.house_id is some(id) { router.replace("/houses/{id}") }
  }

  if @me.may.has(:see_site) {
    <SiteBoard all={@all} may_set_up={@me.may.has(:set_up_houses)}/>
  } else if @me.house_id is none {
    <Empty icon={icons.house} title="Your house isn't here yet">
      <p>"It will appear as soon as your electrical contractor links it to your account."</p>
    </Empty>
  }
}

view SiteBoard(all: List<House>, may_set_up: Bool) {
  live finished = all.filter(house => house.is_handed_over)
  var is_adding = false

  <title>"Site"</title>
  <header>
    <hgroup>
      <h1>"Site"</h1>
      <p>"How far each room has got, and what it's waiting for."</p>
    </hgroup>
    if may_set_up {
      <button class="primary" on.click={@is_adding = true}>
        <Icon name={icons.plus}/>
        "New house"
      </button>
    }
  </header>
  if all.is_empty() {
    <Empty icon={icons.house} title="There are no houses yet">
      <p>"The contractor adds each house with its rooms, and then invites its buyers."</p>
    </Empty>
  }
  <div class="houses">
    for house in all if not house.is_handed_over { <HouseCard house={house}/> }
  </div>
  if not @finished.is_empty() {
    <details>
      <summary>"{@finished.size.with_noun("house", "houses")} handed over"</summary>
      <div class="houses">
        for house in @finished { <HouseCard house={house}/> }
      </div>
    </details>
  }
  if @is_adding { <NewHouseDialog on.close={@is_adding = false}/> }
}

view HouseCard(house: House) {
  <article class="card">
    <header>
      <h2><a href="/houses/{house.id}/work">{house.name}</a></h2>
      <p class="muted">{byline(house)}</p>
    </header>
    <ul class="rooms">
      for room in house.rooms {
        <li data-stage={room.stage.name}>
          <Wall stage={room.stage}/>
          <span class="room-name">{room.name}</span>
          <small class="muted">{room.stage.label}</small>
          if room.unwired > 0 { <span class="badge">"{room.unwired} to wire"</span> }
        </li>
      }
    </ul>
    planned = house.rooms.filter(room => room.due is not none)
    if planned.min_by(room => room.due?.day_number() else 0) is some(next) {
      <p class="row next"><small class="muted">"Next: {next.name}"</small><DueDate room={next}/></p>
    }
  </article>
}
