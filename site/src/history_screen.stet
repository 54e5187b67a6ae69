// Everything that has happened in a house, newest first.
import icons { Icon }
import locale
import ../../src/history { ShownEvent }
import ../../src/state { Item }
import ./house_layout { HouseLayout }
import ./parts { counted, dollars, Empty }

view HistoryScreen(
  house_id: Text,
  before: Text? = none,
) at "/houses/{house_id}/history" in HouseLayout {
  live page = await Server.history.page(house_id, before)

  if @page.lines.is_empty() {
    <Empty icon={icons.history} title="Nothing has happened yet">
      <p>"Each order, and each room's move to a new stage, will be recorded here."</p>
    </Empty>
  }
  <ol>
    for line in @page.lines {
      <li>
        <span class="mark"><Icon name={icon_of(line.event)}/></span>
        <div>
          <span class="event"><strong>{line.author}</strong>" {describe(line.event)}"</span>
          <small class="muted">{locale.date_time(line.at)}</small>
        </div>
      </li>
    }
  </ol>
  <nav class="row" aria-label="Pages">
    if before is not none { <a href="/houses/{house_id}/history">"Newest"</a> }
    if @page.next is some(next) {
      <a href="/houses/{house_id}/history?before={next}">"Older"</a>
    }
  </nav>
}

// This follows the name of whoever did it.
fn describe(event: ShownEvent) -> Text {
  match event {
    :ordered(item) => "ordered {placed(item)}, at {dollars(item.unit_price)} each."
    :removed(item) => "removed {placed(item)}."
    :changed_room(item, to) => "changed {counted(item.quantity, item.name)}, at {dollars(item.unit_price)} each, from {item.room_name} to {to}."
    :canceled(item, some(reason)) => "canceled {placed(item)}: “{reason}”"
    :canceled(item, none) => "canceled {placed(item)}."
    :wired(item) => "marked {placed(item)} as wired."
    :unticked(item) => "marked {placed(item)} as still to be wired."
    :advanced(room, stage) => "moved {room} to {stage.label.lower_ascii()}."
    :moved_back(room, stage) => "moved {room} back to {stage.label.lower_ascii()}."
    :handed_over => "handed the house over."
    :reopened => "reopened the house."
    :set_deadline(rooms, some(at)) =>
      "set the ordering deadline for {locale.list(rooms)} to {locale.date_time(at)}."
    :set_deadline(rooms, none) => "lifted the ordering deadline for {locale.list(rooms)}."
    :requested(item) => "asked for {placed(item)}, at {dollars(item.unit_price)} each."
    :withdrew(item) => "withdrew the request for {placed(item)}."
    :accepted(item) =>
      "accepted the request for {placed(item)}, at {dollars(item.unit_price)} each."
    :declined(item, some(reason)) => "declined the request for {placed(item)}: “{reason}”"
    :declined(item, none) => "declined the request for {placed(item)}."
  }
}

fn placed(item: Item) -> Text { "{counted(item.quantity, item.name)} in {item.room_name}" }

fn icon_of(event: ShownEvent) -> icons.Drawing {
  match event {
    :ordered(_) | :accepted(_) => icons.plus
    :removed(_) | :canceled(_, _) | :withdrew(_) => icons.minus
    :changed_room(_, _) => icons.arrow_right_left
    :wired(_) => icons.zap
    :unticked(_) | :moved_back(_, _) | :reopened => icons.undo_2
    :handed_over => icons.key_round
    :set_deadline(_, _) => icons.alarm_clock
    :requested(_) => icons.hand
    :declined(_, _) => icons.x
    :advanced(_, :painted) => icons.paint_roller
    :advanced(_, _) => icons.hammer
  }
}
