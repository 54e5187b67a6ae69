// Every late request on the site that's waiting for the foreman, oldest first.
import locale
import extra/data_table
import ../../src/account
import ../../src/requests { Request }
import ./layout { Shell }
import ./parts { dollars }
import ./request_parts { AnswerButtons, DeclineDialog, request_title }

fn columns(may_answer: Bool) -> List<data_table.Column> {
  var all: List<data_table.Column> = [
    data_table.column("name", "Extra", cell_class: "wrap"),
    data_table.column("house_name", "Room", cell_class: "wrap"),
    data_table.column("asked_at", "Asked", width: 185),
    data_table.column("total", "Amount"),
  ]

  if may_answer { all.push(data_table.actions_column("Answer", width: 170)) }
  all
}

view RequestsScreen() at "/requests" in Shell {
  live me = await Server.account.profile()
  live waiting = await Server.requests.on_site()
  live table =
    data_table.table(@waiting, it => it.id.request_id, columns(@me.may.has(:answer_late)))
  var declining: Request? = none

  <title>"Late requests"</title>
  <header>
    <hgroup>
      <h1>"Late requests"</h1>
      <p>
        "Buyers asked for these after a room's deadline. None is an order until the foreman accepts it."
      </p>
    </hgroup>
  </header>
  <data_table.Table table={@table} label="Late requests" empty="No request is waiting.">
    view cell(request, field) {
      match field {
        "name" => <span class="wish">
          <strong>{request_title(request)}</strong>
          if not request.placement.is_blank() { <small class="muted">{request.placement}</small> }
        </span>
        "house_name" => <a href="/houses/{request.id.house_id}/rooms/{request.id.room_id}">
          "{request.house_name} · {request.room_name}"
        </a>
        "asked_at" => "{locale.date_time(request.asked_at)}"
        "total" => "{dollars(request.total)}"
        else => <AnswerButtons request={request} on.decline={@declining = request}/>
      }
    }
  </data_table.Table>
  <data_table.Footer table={@table}/>
  if @declining is some(request) {
    <DeclineDialog request={request} on.close={@declining = none}/>
  }
}
