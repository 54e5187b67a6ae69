// The day on which the foreman expects a room to move on. It's a warning, and never sets a price.
import icons { Icon }
import locale
import time
import ../../share/pricing { Stage }
import ../../src/houses { Room }

pub var today = read_today()

// A tablet on site may stay open overnight.
task follow_the_date {
  loop {
    await sleep(1m)
    @today = read_today()
  }
}

fn read_today() -> time.Date { locale.local_date(Clock.now()) else time.date(Clock.now()) }

pub fn due_text(stage: Stage, due: time.Date, on_day: time.Date) -> Text {
  event = if stage is :open_walls { "Walls close" } else { "Paint goes on" }
  match time.days_between(on_day, due) {
    0 => "{event} today"
    1 => "{event} tomorrow"
    days if days < 0 => "{event} any day now"
    days if days <= 14 => "{event} in {days} days"
    else =>
      "{event} {locale.date(due, if due.year == on_day.year { :month_and_day } else { :medium })}"
  }
}

// Draws nothing if the room has no date.
pub view DueDate(room: Room) {
  if room.due is some(due) {
    <span class="due" class.soon={time.days_between(@today, due) <= 3}>
      <Icon name={icons.calendar_clock}/>
      {due_text(room.stage, due, @today)}
    </span>
  }
}
