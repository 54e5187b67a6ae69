// Runs of mixed steps under People, by contractors who come and go. A link has to work exactly when
// a plain model says so. The model is written from NOTES.md, and uses none of the server's code.
import calls { Edit }
import random
import server/scenarios { anonymous, checkpoint, kill, start, wait }
import ./helpers { id_of, invited, mailed_code, new_house, pick, signed_in }
import ./main { play }
import ./people { Assignment }
import ./reset
import ./roles { Role }

with scenarios

data Account {
  id: Text,
  name: Text,
  assignment: Assignment,
  is_disabled: Bool = false,
  sender: Text? = none,  // This is none once they've accepted.
  is_stopped: Bool = false,
  link: Text? = none,  // the only one that works
}

data Office { accounts: List<Account>, dead_links: List<Text> = [], stops: Int = 0 }

type Step = invite_again | assign(Assignment) | disable | enable | withdraw | forget | accept

test "a link works exactly when the model says so, whoever has been removed since" (seed: u32) {
  set_time_limit(2m)
  play(() => { _ = run(seed, length: 60) })
}

// Drawn steps would prove little if they seldom removed a contractor who had invited someone.
test "a run stops many invitations, and lets many people in" {
  set_time_limit(2m)
  play(() => {
    office = run(1, length: 300)
    expect office.stops >= 10 and office.accounts.count(it => it.sender is none) >= 10
  })
}

fn run(seed: Int, length: Int) -> Office {
  owner = signed_in("admin")
  as_contractor = Assignment { role: :contractor }
  assignments = Role.all.map(role => Assignment { role })
    + ["Lot 1", "Lot 2"].map(it => Assignment { role: :buyer, house_id: new_house(owner, it).id })
  for name in ["mal", "max"] { _ = invited(name, :contractor) }
  founders = ["admin", "mal", "max"].map(name => {
    Account { id: id_of(owner, name), name, assignment: as_contractor }
  })

  var office = Office { accounts: founders }, rng = random.new(seed)
  for number in 1..=length {
    actor = pick(edit rng, office.accounts.filter(it => it.is_contractor() and not it.is_disabled))
    others = office.accounts.filter(it => it.id != actor.id)
    invitees = others.filter(it => it.sender is not none)
    assignment = pick(edit rng, [as_contractor, pick(edit rng, assignments)])
    if invitees.is_empty() or rng.below(5) == 0 {
      office.invite(actor, "guest{number}", assignment)
    } else if rng.below(2) == 0 {
      step = pick<Step>(edit rng, [:assign(assignment), :disable, :enable, :enable])
      office.press(actor, pick(edit rng, others.filter(it => it.sender is none)), step)
    } else {
      invitee = pick(edit rng, invitees)
      office.press(actor, invitee, draw_step(edit rng, invitee, assignment))
    }

    if rng.below(30) == 0 {
      kill()
      start([])
    }

    office.check(actor)
  }

  for invitee in office.accounts.filter(it => it.sender is not none) {
    office.press(invitee, invitee, :accept)
  }

  office
}

// The page doesn't offer to disable or enable an invitee, but a contractor can still send that.
fn draw_step(edit rng: random.Rng, invitee: Account, assignment: Assignment) -> Step {
  match rng.below(14) {
    0..=2 => :invite_again
    3..=4 => :assign(assignment)
    5 => :assign(invitee.assignment)
    6 => :disable
    7 => :enable
    8 => :withdraw
    9..=10 => :forget
    else => :accept
  }
}

fn Account.is_contractor(self) -> Bool { @sender is none and @assignment.role is :contractor }

// ## Steps

fn Office.invite(edit self, actor: Account, name: Text, assignment: Assignment) {
  (client, since) = (signed_in(actor.name), checkpoint())
  client.send(Server.people.invite(name, "{name}@example.com", assignment))
  link = mailed_code(name, since)
  @accounts.push(Account { id: id_of(client, name), name, assignment, sender: actor.id, link })
}

fn Office.press(edit self, actor: Account, target: Account, step: Step) {
  at = @accounts.find_where(it => it.id == target.id) else panic("not listed")
  since = checkpoint()
  is_done = {
    send(actor, target, step)
    true
  } catch _ {
    false
  }

  expect (target, step, is_done) == (target, step, is_allowed(target, step))
  if not is_done { return }

  match step {
    :invite_again => {
      @replace_link(at, mailed_code(target.name, since))
      @accounts[at] = Account {
        ..@accounts[at],
        sender: actor.id,
        is_stopped: false,
        is_disabled: false,
      }
    }
    :assign(assignment) => if assignment != target.assignment {
      @accounts[at].assignment = assignment
      if target.sender is not none { @accounts[at].sender = actor.id }
      if target.is_contractor() { @stop_all_from(target) }
    }
    :disable => {
      @accounts[at].is_disabled = true
      @replace_link(at, none)
      if target.is_contractor() { @stop_all_from(target) }
    }
    :enable => @accounts[at].is_disabled = false
    :withdraw => {
      @replace_link(at, none)
      _ = @accounts.remove(at)
    }
    :forget => if target.link is none {
      expect since.outgoing_calls("MAIL").is_empty()
    } else {
      @replace_link(at, mailed_code(target.name, since))
    }
    :accept => {
      @replace_link(at, none)
      @accounts[at].sender = none
    }
  }
}

fn is_allowed(target: Account, step: Step) -> Bool {
  match step {
    :invite_again => target.is_stopped or not target.is_disabled
    :accept => target.link is not none
    else => true
  }
}

fn Office.replace_link(edit self, at: Int, take link: Text?) {
  if replace(edit @accounts[at].link, link) is some(dead) { @dead_links.push(dead) }
}

fn Office.stop_all_from(edit self, contractor: Account) {
  for at in 0..@accounts.size {
    if @accounts[at].sender == contractor.id and not @accounts[at].is_stopped {
      @accounts[at].is_stopped = true
      @replace_link(at, none)
      @stops += 1
    }
  }
}

// ## Talking to the server

fn send(actor: Account, target: Account, step: Step) {
  match step {
    :invite_again => signed_in(actor.name).send(Server.people.invite_again(target.id))
    :assign(assignment) => {
      change = Edit.of(target.assignment, assignment)
      _ = signed_in(actor.name).send(Server.people.assign(target.id, change))
    }
    :disable => signed_in(actor.name).send(match target.assignment.house_id {
      some(house_id) => Server.people.disable_buyer(target.id, house_id, true)
      none => Server.people.set_disabled(target.id, true)
    })
    :enable => signed_in(actor.name).send(Server.people.set_disabled(target.id, false))
    :withdraw => signed_in(actor.name).send(Server.people.withdraw(target.id))
    :forget => {
      wait(11m)  // No link is mailed within ten minutes of the last.
      anonymous().send(Server.reset.send_link("{target.name}@example.com"))
      wait(20s)
    }
    :accept => anonymous().send(Server.reset.set_password(target.link else "", "a-password"))
  }
}

fn Office.check(self, contractor: Account) {
  for link in @dead_links {
    expect anonymous().send(Server.reset.set_password(link, "another-password")) fails e
      and e.message == "This link has been used or has expired."
  }

  listed = signed_in(contractor.name).send(Server.people.list())
  expect listed.map(it => (it.id, it.assignment, it.is_invited, it.is_stopped))
    == @accounts.map(it => (it.id, it.assignment, it.sender is not none, it.is_stopped))
  expect listed.map(it => it.is_disabled) == @accounts.map(it => it.is_disabled)
}
