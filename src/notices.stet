// The mail that tells a house's buyers what the foreman or the contractor has done.
import error
import json { Json }
import smtp
import tzdata
import zone
import server/backend { Tx }
import server/jobs
import server/mail
import ../share/pricing { Usd }
import ./access
import ./access { Visit }
import ./mail_settings
import ./mail_settings { Mailer }
import ./state { database, Item, State }

// ## What's said

pub data News { subject: Text, text: Text }

// `zone_name` is the foreman's. A deadline of none has been lifted.
pub fn of_deadline(room_names: [Text], deadline: Moment?, zone_name: Str) -> News {
  rooms = bullets(room_names)
  at = deadline else return News {
    subject: "An ordering deadline has been lifted",
    text: "The foreman has lifted the deadline for ordering extras in:\n{rooms}",
  }

  News {
    subject: "A new deadline for ordering extras",
    text: "Orders close on {local_time(at, zone_name)} for:\n{rooms}\n\nAfter that you can only make a request, which the foreman may decline.",
  }
}

pub fn of_acceptance(item: Item) -> News {
  News {
    subject: "A late request has been accepted",
    text: "The foreman has accepted this request, so it's now an order:\n{priced([item])}",
  }
}

pub fn of_decline(item: Item, reason: Str) -> News {
  News {
    subject: "A late request has been declined",
    text: "The foreman has declined this request:\n{priced([item])}\n\nThe reason: {reason}\n\n{no_charge}",
  }
}

pub fn of_cancellation(item: Item, reason: Str) -> News {
  News {
    subject: "An order has been canceled",
    text: "The contractor has canceled this order:\n{priced([item])}\n\nThe reason: {reason}\n\nIt won't be wired, and there's nothing to pay for it.",
  }
}

// `cause` finishes the sentence "The foreman has".
pub fn of_lapses(lapsed: [Item], cause: Str) -> News {
  which = if lapsed.size == 1 { "this request has" } else { "these requests have" }
  News {
    subject: if lapsed.size == 1 {
      "A late request has lapsed"
    } else {
      "Late requests have lapsed"
    },
    text: "The foreman has {cause}, so {which} lapsed:\n{priced(lapsed)}\n\n{no_charge}",
  }
}

const no_charge = "Nothing was ordered, and there's nothing to pay."

fn local_time(at: Moment, zone_name: Str) -> Text {
  pattern = "%A, %B %-d, %Y at %-I:%M %p"
  place = tzdata.load(zone_name) else return "{zone.format(pattern, at)} UTC"
  short_name = place.format("%Z", at)
  named: Text = if short_name == zone_name { short_name } else { "{short_name} ({zone_name})" }
  "{place.format(pattern, at)} {named}"
}

fn priced(items: [Item]) -> Text {
  bullets(items.map(it => {
    total = Usd(it.unit_price) * it.quantity
    "{it.quantity} × {it.name} in {it.room_name}, at ${it.unit_price} each: ${total}"
  }))
}

fn bullets(lines: [Text]) -> Text { lines.map(line => "- {line}").join("\n") }

// ## Who is told

// One buyer's mail. `entry_id` is the press's entry in the house's history.
data Notice { buyer_id: Text, house_id: Text, entry_id: Text, subject: Text, text: Text }

Notice is Json { is_saved = true }

data Notices {}

Notices is jobs.Queue {
  name = "notices"
  Value = Notice
}

// Call this once the press has written its entry.
pub fn tell_buyers(db: State, edit tx: Tx, visit: Visit, news: News) {
  entry_id = db.newest_entry_id(visit.house_id) else panic("the press has written an entry")
  text: Text = "About {visit.house.name}:\n\n{news.text}"
  for buyer_id in visit.buyer_ids(db) {
    if tx.members.get(buyer_id) is some(member)
        and access.may_be_mailed(db, member, visit.house_id, entry_id) {
      notice = Notice { buyer_id, house_id: visit.house_id, entry_id, subject: news.subject, text }
      Notices {}.add(edit tx, buyer_id, notice)
    }
  }
}

// Sends the mail until the server stops. `account_mail.send_links` logs what's wrong with the
// settings.
pub fn send_all() {
  mailer = mail_settings.mailer() catch _ { return }
  site_url = mail_settings.site_url() catch _ { return }
  Notices {}.run_calls(database, :one_peer, job => send(mailer, site_url, job))
}

// If this fails, it's called again later.
fn send(mailer: Mailer, site_url: Href, job: jobs.Job<Notice>) {
  notice = job.value
  email = address_for(notice) else return
  address = smtp.Address.parse_international(email)
    else fail jobs.give_up(error.other("a buyer's address can't be mailed"))
  link: Href = "{site_url}/houses/{notice.house_id}"
  message = smtp.Mail {
    sender: smtp.Mailbox { name: "Before the Walls Close", address: mailer.sender },
    to: [smtp.Mailbox { name: "", address }],
    subject: notice.subject,
    text: "{notice.text}\n\nSee how your house stands now:\n{link}\n",
  }

  // A slow relay leaves time for the house to change hands, so this asks again at the last moment.
  jobs.require_sent(
    mail.try_send_smtp_if(
      mailer.relay,
      job.idempotency_key,
      message,
      date: job.added_at,
      confirm: () => address_for(notice) == email,
    )
  )
}

// Returns none if they may no longer have it.
fn address_for(notice: Notice) -> Text? {
  member = try database.members().get(notice.buyer_id)
  if not access.may_be_mailed(database.state(), member, notice.house_id, notice.entry_id) {
    return none
  }

  copy member.name
}
