// The instant from which a room takes no orders.
import icons { Icon }
import locale
import ../../src/deadlines
import ../../src/houses { Room }

// How far the server's clock, which decides, is ahead of this device's.
var server_lead = 0s

pub fn read_server_clock() {
  server_now = await Server.deadlines.clock() catch _ { return }  // The last reading still serves.
  @server_lead = server_now - Clock.now()
}

// Nothing is saved as a deadline passes, so no refresh would tell the page.
pub helper countdown(deadline: Moment?) {
  var device_now = Clock.now()
  pub live has_passed = deadline is some(at) and at <= @device_now + @server_lead

  task count_down {
    restart on deadline, @server_lead

    at = deadline else return
    loop {
      @device_now = Clock.now()
      if @has_passed { return }

      // A timer stands still while a phone sleeps.
      await sleep(min(at - (@device_now + @server_lead), 10s))
    }
  }
}

// Draws nothing if the room has no deadline.
pub view Deadline(room: Room) {
  live timer = countdown(room.deadline)

  if room.deadline is some(at) {
    <span class="deadline" class.passed={@timer.has_passed}>
      <Icon name={if @timer.has_passed { icons.lock } else { icons.alarm_clock }}/>
      verb = if @timer.has_passed { "closed" } else { "close" }
      "Orders {verb} {locale.moment_date(at, :short_weekday)}, {locale.date_time(at)}"
    </span>
  }
}
