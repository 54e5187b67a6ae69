// One room of a house: what each extra costs there today and later, and what has been ordered
// or asked for.
import icons { Icon }
import ../../share/pricing { Stage, Usd }
import ../../src/access { Action }
import ../../src/account
import ../../src/houses { Room }
import ../../src/ordering
import ../../src/orders { Order }
import ../../src/requests { Request }
import ./change_room_dialog { ChangeRoomDialog }
import ./deadline { Deadline }
import ./due_date { DueDate }
import ./house_layout { HouseLayout }
import ./offer_table { OfferTable }
import ./order_parts { BuyerButtons, order_title, OrderStatus }
import ./parts { dollars, Empty }
import ./request_parts { AnswerButtons, DeclineDialog, request_title, WithdrawButton }
import ./stage_track { StageTrack }

view RoomScreen(
  house_id: Text,
  room_id: Text,
) at "/houses/{house_id}/rooms/{room_id}" in HouseLayout {
  live me = await Server.account.profile()
  live house = await Server.houses.one(house_id)
  live offers = await Server.ordering.offers(house_id, room_id)
  live all_orders = await Server.orders.in_house(house_id)
  live all_requests = await Server.requests.in_house(house_id)
  live waiting = @all_requests.filter(it => it.id.room_id == room_id)
  live may_order = @me.may.has(:order_extras)
  var changing: Order? = none
  var declining: Request? = none

  room = @house.rooms.first_where(it => it.id == room_id) else return

  <title>"{room.name} · {@house.name}"</title>
  <header>
    <div>
      <a class="back" href="/houses/{house_id}"><Icon name={icons.arrow_left}/>"All rooms"</a>
      <h2>{room.name}</h2>
      <DueDate room={room}/>
      <Deadline room={room}/>
    </div>
    <StageTrack stage={room.stage}/>
  </header>
  <div class="room">
    if @house.is_handed_over {
      <Empty icon={icons.key_round} title="This house is finished">
        <p>"Orders closed when it was handed over."</p>
      </Empty>
    } else {
      <div class="stack"><OfferTable room={room} offers={@offers} may_order={@may_order}/></div>
    }
    <div class="stack side-cards">
      if not @waiting.is_empty() {
        <RoomRequests waiting={@waiting} may={@me.may} on.decline={@declining = value}/>
      }
      <RoomOrders
        room={room}
        accepted={@all_orders.filter(it => it.id.room_id == room_id)}
        may={@me.may}
        on.change_room={@changing = value}
      />
    </div>
  </div>
  if @changing is some(order) {
    <ChangeRoomDialog order={order} rooms={@house.rooms} on.close={@changing = none}/>
  }
  if @declining is some(request) {
    <DeclineDialog request={request} on.close={@declining = none}/>
  }
}

view RoomOrders(room: Room, accepted: List<Order>, may: List<Action>, on.change_room: Order) {
  <aside class="card stack" aria-label="Ordered for this room">
    <h3>"Ordered for this room"</h3>
    if accepted.is_empty() {
      <p class="muted">"Nothing yet. An order keeps the price that it's accepted at."</p>
    } else {
      <ul>
        for order in accepted key order.id.order_id {
          <li>
            <Terms
              title={order_title(order)}
              placement={order.placement}
              unit_price={order.unit_price}
              stage={order.stage}
            >
              <strong class="number">{dollars(order.total)}</strong>
            </Terms>
            <div class="line status-line">
              <OrderStatus order={order}/>
              if not order.is_wired {
                <BuyerButtons order={order} may={may} on.change_room={on.change_room(order)}/>
              }
            </div>
          </li>
        }
      </ul>
      <p class="line total">
        <span>"Room total"</span><strong class="number">{dollars(room.total)}</strong>
      </p>
    }
  </aside>
}

view RoomRequests(waiting: List<Request>, may: List<Action>, on.decline: Request) {
  <section class="card stack requests" aria-label="Waiting requests">
    <h3>"Waiting requests"</h3>
    <p class="muted">"These aren't orders, and cost nothing, unless the foreman accepts them."</p>
    <ul>
      for request in waiting key request.id.request_id {
        <li>
          <Terms
            title={request_title(request)}
            placement={request.placement}
            unit_price={request.unit_price}
            stage={request.stage}
          >
            <span class="number">{dollars(request.total)}</span>
          </Terms>
          <div class="line status-line">
            <span class="status">"Waiting"</span>
            if may.has(:ask_late) { <WithdrawButton request={request}/> }
            if may.has(:answer_late) {
              <AnswerButtons request={request} on.decline={on.decline(request)}/>
            }
          </div>
        </li>
      }
    </ul>
  </section>
}

// What's been ordered or asked for. The children are its amount, which is bold only if it's owed.
view Terms(title: Str, placement: Str, unit_price: Usd, stage: Stage, children: view()) {
  <div class="line"><strong>{title}</strong>children()</div>
  if not placement.is_blank() { <small>{placement}</small> }
  <small class="muted">"{dollars(unit_price)} each · {stage.label}"</small>
}
