// What a house owes for its extras, room by room.
import icons { Icon }
import locale
import extra/data_table
import extra/data_table/showing
import ../../src/access { Action }
import ../../src/account
import ../../src/houses
import ../../src/orders { Order }
import ./change_room_dialog { ChangeRoomDialog }
import ./house_layout { HouseLayout }
import ./order_parts { BuyerButtons, CancelDialog, order_title, OrderStatus, OrderTotals }
import ./parts { dollars, Empty, ExtraTitle }

view StatementScreen(house_id: Text) at "/houses/{house_id}/statement" in HouseLayout {
  live me = await Server.account.profile()
  live accepted = await Server.orders.in_house(house_id)
  live house = await Server.houses.one(house_id)
  var changing: Order? = none

  if @accepted.is_empty() {
    <Empty icon={icons.receipt_text} title="No extras have been ordered">
      <p>"Each order will be listed here, at the price that it was accepted at."</p>
    </Empty>
  } else {
    <div class="row summary">
      <OrderTotals accepted={@accepted}/>
      <button class="screen-only wide-only" on.click={Window.print()}>
        <Icon name={icons.printer}/>"Print"
      </button>
    </div>
    <Lines accepted={@accepted} may={@me.may} on.change_room={@changing = value}/>
  }
  if @changing is some(order) {
    <ChangeRoomDialog order={order} rooms={@house.rooms} on.close={@changing = none}/>
  }
}

view Lines(accepted: List<Order>, may: List<Action>, on.change_room: Order) {
  live columns = [
    data_table.column("name", "Extra", cell_class: "wrap"),
    data_table.column("room_name", "Room", hidden: true),
    data_table.column("accepted_at", "Accepted"),
    data_table.column("is_wired", "Status"),
    data_table.column("unit_price", "Price"),
    data_table.column("total", "Amount"),
    data_table.actions_column("Actions", width: 120),
  ]
  live table = data_table.table(accepted, order => order.id.order_id, @columns, is_paged: false)
  live grouping = data_table.grouping(@table, "room_name")

  // A GroupedTable would have its rooms by alphabet. The orders come in the house's order.
  live groups = @grouping.groups.sorted_by(group => group.positions.min() else 0).map(group => {
    extras = @table.rows_at(group.positions).sum(order => order.quantity)
    data_table.Group { ..group, label: "{group.label} · {extras.with_noun("extra", "extras")}" }
  })

  live lines = showing.lines_of(@groups)
  var canceling: Order? = none

  <data_table.Table table={@table} label="Statement" class="lines">
    view body() {
      for index, line in @lines key line_key(@table.records, @groups, line) {
        match line {
          :heading(at) => <data_table.GroupRow
            table={@table}
            index={index}
            group={@groups[at]}
            on.fold={@grouping.set_folded(@groups[at], value)}
          >
            view subtotal(group, field) {
              if field == "total" {
                <strong class="subtotal">
                  {dollars(@table.rows_at(group.positions).sum(it => it.total))}
                </strong>
              }
            }
          </data_table.GroupRow>
          :row(position) => if @table.row_at(position) is some(row) {
            <data_table.TableRow table={@table} index={index} row={row}>
              view cell(order, field) {
                <Cell
                  order={order}
                  field={field}
                  may={may}
                  on.change_room={on.change_room(order)}
                  on.cancel={@canceling = order}
                />
              }
            </data_table.TableRow>
          }
        }
      }
    }
  </data_table.Table>
  if @canceling is some(order) {
    <CancelDialog order={order} on.close={@canceling = none}/>
  }
}

// An order that changes room gets a new row, or a removal that's being confirmed would follow it.
fn line_key(accepted: [Order], groups: [data_table.Group], line: data_table.Line) -> Text {
  match line {
    :heading(at) => "room {groups[at].name}"
    :row(position) => "order {accepted[position].id.order_id} in {accepted[position].id.room_id}"
  }
}

view Cell(order: Order, field: Str, may: List<Action>, on.change_room, on.cancel) {
  match field {
    "name" => <ExtraTitle category={order.category} name={order.name} note={order.placement}/>
    "accepted_at" => <span class="accepted">
      {locale.moment_date(order.accepted_at)}<small class="muted">{order.stage.label}</small>
    </span>
    "is_wired" => <OrderStatus order={order}/>
    "unit_price" => "{order.quantity} × {dollars(order.unit_price)}"
    "total" => "{dollars(order.total)}"
    else => if not order.is_wired {
      <BuyerButtons order={order} may={may} on.change_room={on.change_room()}/>
      if may.has(:manage_orders) {
        <button
          class="ghost small screen-only"
          aria-label="Cancel {order_title(order)}"
          on.click={on.cancel()}
        >
          "Cancel"
        </button>
      }
    }
  }
}
