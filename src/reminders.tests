import test_tabs { css, wait }
import server/scenarios { checkpoint, last_as_reply }
import ./helpers { add_stop, mark_ready, move_stop, open, route_id }
import ./main { play }
import ./offices { open_office }
import ./people { id_of }

test "a reminder lists just the sheets that are waiting for its planner" with scenarios, test_tabs {
  play(() => {
    office = open_office()
    move_stop(office.ann, "Birch", from: "1", to: "2")
    add_stop(office.ann, "4", "Ivy")
    mark_ready(office.ann, "4")
    expect not open(office.bo, "/").is_visible("Remind Ann")

    (tab, since) = (open(office.director, "/"), checkpoint())
    tab.click("Remind Ann")
    wait(3m)
    expect since.outgoing_calls("MAIL").size == 1
    text = last_as_reply(since.outgoing_calls("MAIL ann@example.com")).body
    expect text.contains("https://app.example/routes/{route_id(office.ann, "1")}")
    expect not text.contains("Route 2")
      and not text.contains("Route 4")
      and not text.contains("Birch")
    expect tab.texts(css(".reminded")) == ["Reminded 3 minutes ago"]
  })
}

test "a planner is reminded at most once an hour, and only of something" with scenarios, test_tabs {
  play(() => {
    office = open_office()
    reminding = Server.reminders.remind(id_of(office.ann))
    expect office.director.send(reminding) fails e
      and e.message == "Nothing is waiting for Ann now."
    add_stop(office.ann, "1", "Ivy")
    expect office.bo.send(reminding) fails e and e.kind is :forbidden
    office.director.send(reminding)
    wait(59m)
    expect office.director.send(reminding) fails e
      and e.message == "Ann was reminded less than an hour ago."
    wait(1m)
    office.director.send(reminding)

    office.director.send(Server.people.set_disabled(id_of(office.ann), true))
    expect office.director.send(reminding) fails e and e.message.contains("no longer signs in")
  })
}

test "a reminder about earlier work isn't shown beside new work" with scenarios, test_tabs {
  play(() => {
    office = open_office()
    add_stop(office.ann, "1", "Ivy")
    office.director.send(Server.reminders.remind(id_of(office.ann)))
    mark_ready(office.ann, "1")
    wait(1m)
    add_stop(office.ann, "4", "Juniper")
    tab = open(office.director, "/")
    expect tab.is_visible("Remind Ann") and tab.count(css(".reminded")) == 0
  })
}
