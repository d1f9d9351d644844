import test_tabs { css, wait }
import server/scenarios { TestClient, anonymous, checkpoint, set_peer }
import ./account { mailed_code, signed_in }
import ./helpers { add_stop, open }
import ./main { play }
import ./offices { open_office }
import ./reset
import ./bus_routes

// Returns someone whom the director has invited, and their account's id.
pub fn invited(name: Str, role: Role = :planner) -> (TestClient, Text) {
  since = checkpoint()
  signed_in("director").send(Server.people.invite(name, "{name.lower_ascii()}@example.com", role))
  anonymous().send(Server.reset.set_password(mailed_code(name, since), "a-password"))
  client = signed_in(name)
  (client, id_of(client))
}

pub fn id_of(client: TestClient) -> Text { client.send(Server.account.me()).id }

test "a director invites another, demotes them, and disables them" with scenarios, test_tabs {
  play(() => {
    (office, since) = (signed_in("director").open_tab("/account"), checkpoint())
    office.click("People")
    office.click("Invite someone")
    office.type("Their name", "ann")
    office.type("Their email", "ann@example.com")
    office.type("Their role", "director")
    office.click("Invite")
    anonymous().send(Server.reset.set_password(mailed_code("ann", since), "a-password"))

    ann = signed_in("ann")
    expect ann.send(Server.people.list()).size == 2
    office.click("Manage ann@example.com")
    office.click("Make a planner")
    expect ann.send(Server.people.list()) fails e and e.kind is :forbidden
    office.click("Manage ann@example.com")
    office.click("Disable")
    expect ann.send(Server.people.list()) fails e and e.kind is :signed_out
  })
}

test "a planner can't invite anyone, give a role or disable anyone" with scenarios {
  play(() => {
    ((ann, ann_id), (_, bo_id)) = (invited("ann"), invited("bo"))
    inviting = Server.people.invite("cy", "cy@example.com", :planner)
    expect ann.send(inviting) fails e and e.kind is :forbidden
    expect ann.send(Server.people.set_role(ann_id, :director)) fails e and e.kind is :forbidden
    expect ann.send(Server.people.set_disabled(bo_id, true)) fails e and e.kind is :forbidden
  })
}

test "a director can disable another, even the first, but not themselves" with scenarios {
  play(() => {
    ((ann, ann_id), first) = (invited("ann", :director), signed_in("director"))
    ann.send(Server.people.set_disabled(id_of(first), true))
    expect first.send(Server.people.list()) fails e and e.kind is :signed_out
    expect ann.send(Server.people.set_disabled(ann_id, true)) fails e and e.kind is :forbidden
  })
}

test "the board says when a group waits on someone who has left" with scenarios, test_tabs {
  play(() => {
    office = open_office()
    add_stop(office.cy, "3", "Ivy")
    tab = open(office.director, "/people")
    expect tab.texts(css("tbody strong")) == ["Ann", "Bo", "Cy", "Director"]
    expect tab.texts(css("tbody .route-number")) == ["1", "4", "2", "3", "5"]
    tab.click("Manage cy@example.com")
    tab.click("Disable")
    tab.click("Board")
    expect tab.texts(css(".holdups .badge")) == ["No longer signs in"]
  })
}

test "an invitation isn't withdrawn while its planner has routes" with scenarios {
  play(() => {
    office = open_office()
    for name in ["dee", "eve"] {
      office.director.send(Server.people.invite(name, "{name}@example.com", :planner))
    }

    invitees = office.director.send(Server.people.list()).filter(it => it.is_invited)
    office.add_route("6", invitees[0].id, "")
    expect office.director.send(Server.people.withdraw(invitees[0].id)) fails e
      and e.message == "Give their routes to another planner first."
    office.director.send(Server.people.withdraw(invitees[1].id))
    expect office.director.send(Server.bus_routes.planners()).size == 5
  })
}

// ## Invitations from someone who's no longer a director

// Returns the code in their link.
pub fn send_invitation(director: TestClient, name: Str, role: Role = :director) -> Text {
  since = checkpoint()
  director.send(Server.people.invite(name, "{name.lower_ascii()}@example.com", role))
  mailed_code(name, since)
}

pub fn join(code: Str) {
  anonymous().send(Server.reset.set_password(code, "a-password"))
}

// Returns the code in their link, if they're mailed one. It's too soon to ask for ten minutes.
pub fn ask_for_link(name: Str) -> Text? {
  wait(11m)
  since = checkpoint()
  anonymous().send(Server.reset.send_link("{name.lower_ascii()}@example.com"))
  wait(20s)
  if since.outgoing_calls("MAIL").is_empty() { none } else { mailed_code(name, since) }
}

fn account_of(director: TestClient, name: Str) -> Account {
  director.send(Server.people.list()).first_where(it => it.name == name)
    else panic("they're listed")
}

pub type Ousting = disable | demote

fn oust(director: TestClient, id: Str, how: Ousting) {
  match how {
    :disable => director.send(Server.people.set_disabled(id, true))
    :demote => director.send(Server.people.set_role(id, :planner))
  }
}

test "ousting a director disables those who have yet to accept from them"
    with scenarios, test_tabs {
  how = each(Ousting.disable, Ousting.demote)
  play(() => {
    (first, (di, di_id)) = (signed_in("director"), invited("Di", :director))
    eves_code = send_invitation(di, "Eve")
    join(send_invitation(di, "Fay"))
    _ = send_invitation(di, "Gus")
    guss_code = send_invitation(first, "Gus")
    oust(first, di_id, how)

    shown = open(first, "/people").texts(css("tbody .person:has(.badge.danger) strong"))
    expect shown.join(", ") == if how is :disable { "Di, Eve" } else { "Eve" }
    expect join(eves_code) fails _
    expect ask_for_link("Eve") is none
    expect signed_in("Fay").send(Server.account.me()).is_director
    join(guss_code)
    expect signed_in("Gus").send(Server.account.me()).name == "Gus"

    first.send(Server.people.set_disabled(account_of(first, "Eve").id, false))
    join(send_invitation(first, "Eve"))
    expect signed_in("Eve").send(Server.account.me()).name == "Eve"
  })
}

test "someone who is disabled with their invitation keeps their routes" with scenarios {
  play(() => {
    (office, (di, di_id)) = (open_office(), invited("Di", :director))
    _ = send_invitation(di, "Eve", role: :planner)
    office.add_route("6", account_of(di, "Eve").id, "")
    oust(office.director, di_id, :disable)
    expect account_of(office.director, "Eve").routes.map(it => it.number) == ["6"]
    expect not helpers.sheet_of(office.ann, "6").planner.is_active
  })
}

test "being enabled doesn't revive an invitation from an ousted director"
    with test_tabs, scenarios {
  how = each(Ousting.disable, Ousting.demote)
  play(() => {
    (first, (di, di_id)) = (signed_in("director"), invited("Di", :director))
    old_code = send_invitation(di, "Eve")
    eve_id = account_of(first, "Eve").id
    first.send(Server.people.set_disabled(eve_id, true))
    oust(first, di_id, how)
    first.send(Server.people.set_disabled(eve_id, false))
    expect join(old_code) fails _
    expect ask_for_link("Eve") is none
    expect account_of(first, "Eve").is_invited
  })
}

test "an invitation whose mail was held up doesn't outlast its director" with scenarios, test_tabs {
  how = each(Ousting.disable, Ousting.demote)
  play(() => {
    (first, (di, di_id)) = (signed_in("director"), invited("Di", :director))
    set_peer("smtp", :down)
    di.send(Server.people.invite("Eve", "eve@example.com", :director))
    wait(5m)
    oust(first, di_id, how)
    first.send(Server.people.set_disabled(account_of(first, "Eve").id, false))

    since = checkpoint()
    set_peer("smtp", :ok)
    wait(1h)
    expect join(mailed_code("Eve", since)) fails e
      and e.message == "Whoever invited you is no longer a director. Ask to be invited again."
    expect account_of(first, "Eve").is_invited
    join(send_invitation(first, "Eve"))
  })
}

test "disabling a planner who was once a director disables nobody else" with scenarios {
  play(() => {
    (first, (di, di_id)) = (signed_in("director"), invited("Di", :director))
    _ = send_invitation(di, "Eve")
    oust(first, di_id, :demote)
    first.send(Server.people.set_disabled(account_of(first, "Eve").id, false))
    oust(first, di_id, :disable)
    expect not account_of(first, "Eve").is_disabled
  })
}
