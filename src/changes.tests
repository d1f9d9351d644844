import server/scenarios { TestClient, kill, start }
import ./helpers { line_of, move_stop, open_office, stop_at, summary }
import ./main { play }

const not_yours = "A change has to touch one of your own routes."

fn close(client: TestClient, number: Str, name: Str) {
  client.send(Server.changes.close_stop(Seen.of(line_of(client, number, name).version), ""))
}

test "a move shows on the sheets of both its routes" with scenarios {
  play(() => {
    office = open_office()
    move_stop(each(office.ann, office.bo), "Birch", from: "1", to: "2")
    expect summary(office.cy, "1") == "Alder, Birch to 2, Beech: 4 riders"
    expect summary(office.cy, "2") == "Cedar, Birch from 1, Dogwood: 22 riders"
  })
}

test "a planner adds, adjusts and closes stops, and withdraws a change" with scenarios {
  play(() => {
    ann = open_office().ann
    helpers.add_stop(ann, "1", "Aspen")
    close(ann, "1", "Beech")
    seen = Seen.of(line_of(ann, "1", "Alder").version)
    ann.send(Server.changes.alter_stop(seen, stop_at(ann, "1", "Alder", hour: 9), ""))
    expect summary(ann, "1") == "Birch, Beech closed, Aspen added, Alder adjusted: 9 riders"

    helpers.withdraw(ann, "1", "Beech")
    helpers.withdraw(ann, "1", "Aspen")
    expect summary(ann, "1") == "Birch, Beech, Alder adjusted: 8 riders"
  })
}

test "amending a change replaces it" with scenarios {
  play(() => {
    ann = open_office().ann
    move_stop(ann, "Birch", from: "1", to: "2")
    move_stop(ann, "Birch", from: "1", to: "3")
    expect summary(ann, "1") == "Alder, Birch to 3, Beech: 4 riders"
    expect summary(ann, "2") == "Cedar, Dogwood: 17 riders"
  })
}

test "nobody records a change between other people's routes" with scenarios {
  play(() => {
    office = open_office()
    outsider = each(office.cy, office.director)
    expect move_stop(outsider, "Birch", from: "1", to: "2") fails e and e.message == not_yours
    expect helpers.add_stop(outsider, "1", "Aspen") fails e and e.message == not_yours
    expect close(outsider, "1", "Birch") fails e and e.message == not_yours
  })
}

test "only a change's planners or a director can withdraw it or replace it" with scenarios {
  play(() => {
    office = open_office()
    move_stop(office.ann, "Birch", from: "1", to: "2")
    expect helpers.withdraw(office.cy, "1", "Birch") fails e and e.kind is :forbidden
    expect move_stop(office.cy, "Birch", from: "1", to: "3") fails e and e.kind is :forbidden
    helpers.withdraw(each(office.ann, office.bo, office.director), "1", "Birch")
    expect summary(office.cy, "1") == "Alder, Birch, Beech: 9 riders"
  })
}

test "a change that's empty, or that leads nowhere, is refused" with scenarios {
  play(() => {
    ann = open_office().ann
    expect move_stop(ann, "Birch", from: "1", to: "1") fails e
      and e.message == "That's how the stop already is."
    expect helpers.move_stop_to_id(ann, line_of(ann, "1", "Birch"), "nowhere") fails e
      and e.message == "Choose a route."
  })
}

test "a screen that's out of date can't undo someone else's change" with scenarios {
  play(() => {
    office = open_office()
    seen = Seen.of(line_of(office.ann, "1", "Birch").version)
    move_stop(office.bo, "Birch", from: "1", to: "2")
    expect office.ann.send(Server.changes.close_stop(seen, "")) fails e
      and e.message.contains("changed since you saw it")
  })
}

test "a stop is added once, even if it's sent again after the server is killed" with scenarios {
  play(() => {
    ann = open_office().ann
    adding = Server.changes.add_stop(stop_at(ann, "4", "Aspen"), "")
    ann.with_header("idempotency-key", "k1").send(adding)
    kill()
    start([])
    ann.with_header("idempotency-key", "k1").send(adding)
    expect summary(ann, "4") == "Gum, Aspen added: 8 riders"
  })
}
