// Random runs in which directors invite, disable, enable, promote and demote people, while mail is
// sometimes held up. A plain record of each account says who should be able to join.
import random
import test_tabs { wait }
import server/scenarios {
  Checkpoint, TestClient, anonymous, checkpoint, kill, last_as_reply, set_peer, start,
}
import ./account { signed_in }
import ./bus_routes
import ./main { play }
import ./people { join }
import ./reset

data Expected {
  is_director: Bool,
  is_disabled: Bool = false,
  sender: Text? = none,          // of their latest invitation, until they accept it
  has_fresh_link: Bool = false,  // if they haven't been disabled since it was mailed
}

type Event = joined | kept_out | disabled_with_sender

data Run {
  first: TestClient,  // the first director, who is never changed
  rng: random.Rng,
  since: Checkpoint,
  accounts: Map<Text, Expected>,  // by name, oldest first
  is_mail_down: Bool = false,
  invited: Int = 0,
  events: List<Event> = [],
}

fn Run.account(self, name: Str) -> Expected { @accounts.get(name) else panic("they have one") }

fn Run.is_active_director(self, name: Str) -> Bool {
  account = @account(name)
  account.is_director and not account.is_disabled and account.sender is none
}

// Mostly someone new, since they're the ones who have invitations in play.
fn Run.pick(edit self, names: [Text]) -> Text? {
  if names.is_empty() { return none }
  names[names.size - 1 - @rng.below(min(names.size, 3))]
}

fn Run.invitees(self) -> List<Text> {
  @accounts.keys().filter(name => @account(name).sender is not none)
}

fn Run.id_of(self, name: Str) -> Text {
  listed = @first.send(Server.people.list()).first_where(it => it.name == name)
  listed?.id else panic("they're listed")
}

// ## Steps

fn Run.invite(edit self, name: Str) {
  if @accounts.get(name)?.is_disabled == true { return }
  sender = @pick(@accounts.keys().filter(it => @is_active_director(it))) else panic("one is left")
  is_director = @rng.below(4) > 0
  client = if sender == "director" { @first } else { signed_in(sender) }
  client.send(
    Server.people.invite(name, "{name}@example.com", if is_director { :director } else { :planner })
  )
  @accounts[name] = Expected { is_director, sender, has_fresh_link: not @is_mail_down }
}

fn Run.change(edit self, name: Str, changed: Expected) {
  if name == "director" { return }
  id = @id_of(name)
  if changed.is_disabled != @account(name).is_disabled {
    @first.send(Server.people.set_disabled(id, changed.is_disabled))
  } else {
    @first.send(Server.people.set_role(id, if changed.is_director { :director } else { :planner }))
  }

  was = @account(name)
  is_ousted =
    was.is_director and (not changed.is_director or (changed.is_disabled and not was.is_disabled))
  @accounts[name] = changed
  if not is_ousted { return }
  for _, edit invitee in @accounts {
    if invitee.sender != name { continue }
    invitee = Expected { ..invitee, is_disabled: true, has_fresh_link: false }
    @events.push(:disabled_with_sender)
  }
}

fn Run.disable(edit self, name: Str) {
  if @account(name).is_disabled { return }
  @change(name, Expected { ..@account(name), is_disabled: true, has_fresh_link: false })
}

// Uses the newest link that they were mailed.
fn Run.try_to_join(edit self, name: Str) {
  mails = @since.outgoing_calls("MAIL {name}@example.com")
  if mails.is_empty() { return }
  account = @account(name)
  line = copy last_as_reply(mails).body.lines()[0]
  join(line.cut('#').1 else panic("it's a link")) catch e {
    expect not account.has_fresh_link and e.kind is :invalid | :forbidden
    @events.push(:kept_out)
    return
  }

  expect account.sender is some(sender) and @is_active_director(sender) and not account.is_disabled
  @accounts[name] = Expected { is_director: account.is_director }
  @events.push(:joined)
}

fn Run.step_for_invitee(edit self, name: Str) {
  match @rng.below(12) {
    0..=4 => @try_to_join(name)
    5..=6 => @change(name, Expected { ..@account(name), is_disabled: false })
    7 => @disable(name)
    8..=9 => @invite(name)
    10 => {
      wait(11m)  // since it's too soon to ask for ten minutes
      anonymous().send(Server.reset.send_link("{name}@example.com"))
      if @is_mail_down {
        @accounts[name] = Expected { ..@account(name), has_fresh_link: false }
      }
    }
    else => {
      @first.send(Server.people.withdraw(@id_of(name)))
      @accounts.retain((other, _) => other != name)
    }
  }
}

fn Run.step(edit self) {
  member = @pick(@accounts.keys().filter(it => @account(it).sender is none)) else panic("one is")
  match @rng.below(20) {
    0..=3 => {
      @invited += 1
      @invite("p{@invited}")
    }
    4..=13 => if @pick(@invitees()) is some(name) { @step_for_invitee(name) }
    14 => @disable(member)
    15 => @change(member, Expected { ..@account(member), is_disabled: false })
    16..=17 => @change(member, Expected { ..@account(member), is_director: @rng.below(3) == 0 })
    18 => {
      @is_mail_down = not @is_mail_down and @rng.below(2) == 0
      set_peer("smtp", if @is_mail_down { :down } else { :ok }, optional: true)
    }
    else => {
      kill()
      start([])
    }
  }

  wait(20s)  // for the mail
}

fn Run.check_people(self) {
  shown = @first.send(Server.people.list()).map(it => {
    (it.name.lower_ascii(), it.role is :director, it.is_disabled, it.is_invited)
  })

  expected = @accounts.map((name, it) => {
    (Text(name), it.is_director, it.is_disabled, it.sender is not none)
  })

  expect shown.sorted() == expected.sorted()
  expect @first.send(Server.bus_routes.planners()).map(it => it.name.lower_ascii()).sorted()
    == @accounts.keys().filter(name => not @account(name).is_disabled).sorted()
}

test "whatever directors do, people join only by an invitation from an active one"
    with scenarios, test_tabs {
  set_time_limit(5m)
  seed = each(1, 2, 3)
  play(() => {
    accounts = Map.of(["director"], name => (Text(name), Expected { is_director: true }))
    var run = Run {
      first: signed_in("director"),
      rng: random.new(seed),
      since: checkpoint(),
      accounts,
    }

    for _ in 0..400 {
      run.step()
      run.check_people()
    }

    for event in Event.all { expect run.events.count(it => it == event) >= 5 }
  })
}
