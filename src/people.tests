import test_tabs { css }
import server/scenarios { TestClient, anonymous, checkpoint }
import ./account { mailed_code, signed_in }
import ./helpers { add_stop, open, open_office }
import ./main { play }
import ./reset
import ./bus_routes

// Returns someone whom the director has invited, and their account's id.
pub fn invited(name: Str, role: Role = :planner) -> (TestClient, Text) {
  since = checkpoint()
  signed_in("director").send(Server.people.invite(name, "{name.lower_ascii()}@example.com", role))
  anonymous().send(Server.reset.set_password(mailed_code(name, since), "a-password"))
  client = signed_in(name)
  (client, id_of(client))
}

pub fn id_of(client: TestClient) -> Text { client.send(Server.account.me()).id }

test "a director invites another, demotes them, and disables them" with scenarios, test_tabs {
  play(() => {
    (office, since) = (signed_in("director").open_tab("/account"), checkpoint())
    office.click("People")
    office.click("Invite someone")
    office.type("Their name", "ann")
    office.type("Their email", "ann@example.com")
    office.type("Their role", "director")
    office.click("Invite")
    anonymous().send(Server.reset.set_password(mailed_code("ann", since), "a-password"))

    ann = signed_in("ann")
    expect ann.send(Server.people.list()).size == 2
    office.click("Manage ann@example.com")
    office.click("Make a planner")
    expect ann.send(Server.people.list()) fails e and e.kind is :forbidden
    office.click("Manage ann@example.com")
    office.click("Disable")
    expect ann.send(Server.people.list()) fails e and e.kind is :signed_out
  })
}

test "a planner can't invite anyone, give a role or disable anyone" with scenarios {
  play(() => {
    ((ann, ann_id), (_, bo_id)) = (invited("ann"), invited("bo"))
    inviting = Server.people.invite("cy", "cy@example.com", :planner)
    expect ann.send(inviting) fails e and e.kind is :forbidden
    expect ann.send(Server.people.set_role(ann_id, :director)) fails e and e.kind is :forbidden
    expect ann.send(Server.people.set_disabled(bo_id, true)) fails e and e.kind is :forbidden
  })
}

test "a director can disable another, even the first, but not themselves" with scenarios {
  play(() => {
    ((ann, ann_id), first) = (invited("ann", :director), signed_in("director"))
    ann.send(Server.people.set_disabled(id_of(first), true))
    expect first.send(Server.people.list()) fails e and e.kind is :signed_out
    expect ann.send(Server.people.set_disabled(ann_id, true)) fails e and e.kind is :forbidden
  })
}

test "the board says when a group waits on someone who has left" with scenarios, test_tabs {
  play(() => {
    office = open_office()
    add_stop(office.cy, "3", "Ivy")
    tab = open(office.director, "/people")
    expect tab.texts(css("tbody strong")) == ["Ann", "Bo", "Cy", "Director"]
    expect tab.texts(css("tbody .route-number")) == ["1", "4", "2", "3", "5"]
    tab.click("Manage cy@example.com")
    tab.click("Disable")
    tab.click("Board")
    expect tab.texts(css(".holdups .badge")) == ["No longer signs in"]
  })
}

test "an invitation isn't withdrawn while its planner has routes" with scenarios {
  play(() => {
    office = open_office()
    for name in ["dee", "eve"] {
      office.director.send(Server.people.invite(name, "{name}@example.com", :planner))
    }

    invitees = office.director.send(Server.people.list()).filter(it => it.is_invited)
    office.add_route("6", invitees[0].id, "")
    expect office.director.send(Server.people.withdraw(invitees[0].id)) fails e
      and e.message == "Give their routes to another planner first."
    office.director.send(Server.people.withdraw(invitees[1].id))
    expect office.director.send(Server.bus_routes.planners()).size == 5
  })
}
