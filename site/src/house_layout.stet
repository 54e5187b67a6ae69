// The heading and the tabs that go around each screen of one house.
import router
import widgets/tabs
import ../../src/access { Action }
import ../../src/account
import ../../src/houses
import ./handover_button { HandoverButton }
import ./layout { Shell }
import ./parts { byline }

// A tab is only shown to those who may do what it `needs`.
table HouseTab | label: Str  | needs: Action? {
  rooms        | "Rooms"     | none
  work         | "Site work" | :see_site
  statement    | "Statement" | none
  history      | "History"   | none
  setup        | "Setup"     | :set_up_houses
}

fn open_tab(house_id: Str, tab: HouseTab) {
  router.push(if tab is :rooms { "/houses/{house_id}" } else { "/houses/{house_id}/{tab.name}" })
}

pub view HouseLayout(house_id: Text, children: view()) at "/houses/{house_id}" in Shell {
  live me = await Server.account.profile()
  live house = await Server.houses.one(house_id)
  live offered = HouseTab.all.filter(tab => tab.needs is not some(action) or @me.may.has(action))
  live selected = HouseTab.from_name(router.segments().get(2) else "") else :rooms

  <title>{@house.name}</title>
  <header>
    <hgroup>
      <div class="row">
        <h1>{@house.name}</h1>
        if @house.is_handed_over { <span class="badge success">"Handed over"</span> }
      </div>
      <p>{byline(@house)}</p>
    </hgroup>
    if @me.may.has(:hand_over) { <HandoverButton house={@house}/> }
  </header>
  <tabs.Tabs
    id="house"
    aria-label="This house"
    items={@offered}
    selected={@selected}
    on.select={open_tab(house_id, value)}
  >
    view label(tab) { {tab.label} }
  </tabs.Tabs>
  <tabs.Panel id="house" class="house-panel">children()</tabs.Panel>
}
