// Every order on the site, for the contractor's purchasing and billing.
import browser
import csv
import icons { Icon }
import locale
import time
import extra/data_table
import ../../src/houses
import ../../src/orders { Order }
import ./layout { Shell }
import ./order_parts { OrderStatus, OrderTotals }
import ./order_search
import ./parts { dollars }

view OrdersScreen() at "/orders" in Shell {
  live accepted = await Server.orders.on_site()
  live all_houses = await Server.houses.list()

  // The table's own search goes word by word, in every column. So ours is one of its filters.
  var query = data_table.Query {}
  live search = @query.filter_value("search")
  live found = order_search.find(@accepted, @all_houses, @search)
  live statuses = [
    data_table.FilterOption { value: "false", label: "To be wired" },
    data_table.FilterOption { value: "true", label: "Wired" },
  ]
  live columns = [
    data_table.column("name", "Extra", filter: true, cell_class: "wrap"),
    data_table.column("house_name", "House", filter: true, cell_class: "wrap"),
    data_table.column("room_name", "Room", cell_class: "wrap"),
    data_table.column("accepted_at", "Accepted"),
    data_table.column("is_wired", "Status", options: @statuses),
    data_table.column("quantity", "Quantity"),
    data_table.column("total", "Amount"),
  ]
  live table = data_table.table(
    @found,
    order => order.id.order_id,
    @columns,
    @query,
    default_sort: "-accepted_at",
    own_filters: ["search"],
    on.query: @query = value,
  )
  live matching = @table.matching_rows()

  <title>"Orders"</title>
  <header>
    <hgroup>
      <h1>"Orders"</h1>
      <p>"The totals and the download follow your search and filters."</p>
    </hgroup>
    <button
      disabled={@matching.is_empty()}
      on.click={Files.download(File([as_csv(@matching)], "orders.csv"))}
    >
      <Icon name={icons.download}/>
      "Download CSV"
    </button>
  </header>
  <div class="totals"><OrderTotals accepted={@matching}/></div>
  <div class="row toolbar">
    <input
      type="search"
      aria-label="Search"
      placeholder="House, room or extra"
      value={@search}
      on.input={@table.show(@query.with_filter_value("search", value))}
    />
    for column in @columns if column.filter key column.field {
      <data_table.Filter table={@table} field={column.field}/>
    }
    if @query.is_filtered() {
      <button class="ghost" on.click={@table.show(@query.unfiltered())}>"Reset"</button>
    }
    <div class="end wide-only"><data_table.ColumnChooser table={@table}/></div>
  </div>
  <data_table.Table table={@table} label="Orders" empty="No buyer has ordered anything yet.">
    view cell(order, field) {
      match field {
        "house_name" => <a href="/houses/{order.id.house_id}/statement">{order.house_name}</a>
        "accepted_at" => "{locale.moment_date(order.accepted_at)}"
        "is_wired" => <OrderStatus order={order}/>
        "total" => "{dollars(order.total)}"
        else => "{@table.cell_text(order, field)}"
      }
    }
  </data_table.Table>
  <data_table.Footer table={@table}/>
}

fn as_csv(accepted: [Order]) -> Text {
  var sheet = csv.Writer.for_people(',', [:words, :words, :words, :words])
  sheet.write_row([
    "House", "Room", "Extra", "Where", "Accepted", "Stage", "Quantity", "Each", "Amount", "Wired",
  ])
  for order in accepted {
    day = locale.local_date(order.accepted_at) else time.date(order.accepted_at)
    sheet.write_row([
      order.house_name,
      order.room_name,
      order.name,
      order.placement,
      "{day}",
      order.stage.label,
      "{order.quantity}",
      "{order.unit_price}",
      "{order.total}",
      if order.is_wired { "yes" } else { "no" },
    ])
  }

  "\u{feff}{sheet.take_text()}"  // Without that mark, Excel misreads letters that aren't ASCII.
}
