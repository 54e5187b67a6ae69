// What a house owes for its extras, room by room.
import icons { Icon }
import locale
import extra/data_table
import ../../src/account
import ../../src/orders { Order }
import ./house_layout { HouseLayout }
import ./order_parts { CancelDialog, OrderStatus, OrderTotals, RemoveButton }
import ./parts { dollars, Empty, ExtraTitle }

view StatementScreen(house_id: Text) at "/houses/{house_id}/statement" in HouseLayout {
  live me = await Server.account.profile()
  live accepted = await Server.orders.in_house(house_id)

  if @accepted.is_empty() {
    <Empty icon={icons.receipt_text} title="No extras have been ordered">
      <p>"Each order will be listed here, at the price that it was accepted at."</p>
    </Empty>
  } else {
    <div class="row summary">
      <OrderTotals accepted={@accepted}/>
      <button class="screen-only wide-only" on.click={Window.print()}>
        <Icon name={icons.printer}/>"Print"
      </button>
    </div>
    <Lines
      accepted={@accepted}
      may_remove={@me.may.has(:order_extras)}
      may_cancel={@me.may.has(:manage_orders)}
    />
  }
}

view Lines(accepted: List<Order>, may_remove: Bool, may_cancel: Bool) {
  live columns = [
    data_table.column("name", "Extra", cell_class: "wrap"),
    data_table.column("room_name", "Room", hidden: true),
    data_table.column("accepted_at", "Accepted", width: 120),
    data_table.column("is_wired", "Status", width: 130),
    data_table.column("unit_price", "Price", width: 125),
    data_table.column("total", "Amount", width: 110),
    data_table.actions_column("Actions", width: 100),
  ]
  live table = data_table.table(accepted, order => order.id.order_id, @columns, is_paged: false)
  var canceling: Order? = none

  <data_table.GroupedTable table={@table} label="Statement" group_by="room_name" class="lines">
    view cell(order, field) {
      match field {
        "name" => <ExtraTitle category={order.category} name={order.name} note={order.placement}/>
        "accepted_at" => <span class="accepted">
          {locale.moment_date(order.accepted_at)}<small class="muted">{order.stage.label}</small>
        </span>
        "is_wired" => <OrderStatus order={order}/>
        "unit_price" => "{order.quantity} × {dollars(order.unit_price)}"
        "total" => "{dollars(order.total)}"
        else => if not order.is_wired {
          if may_remove { <RemoveButton order={order}/> }
          if may_cancel {
            <button
              class="ghost small screen-only"
              aria-label="Cancel {order.quantity} × {order.name}"
              on.click={@canceling = order}
            >
              "Cancel"
            </button>
          }
        }
      }
    }
    view subtotal(group, field) {
      if field == "total" {
        <strong class="subtotal">
          {dollars(@table.rows_at(group.positions).sum(it => it.total))}
        </strong>
      }
    }
  </data_table.GroupedTable>
  if @canceling is some(order) {
    <CancelDialog order={order} on.close={@canceling = none}/>
  }
}
