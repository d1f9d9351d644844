// The example in README.md, step by step, with all that it says is seen.
import test_tabs { BrowserTab, css, open_tab, wait }
import server/scenarios { checkpoint }
import ./account { mailed_code, sign_in_by_form }
import ./main { play }

fn add_route(tab: BrowserTab, number: Str, name: Str, planner: Str, stops: Str) {
  tab.click("Routes")
  tab.click("Add a route")
  tab.type("Number", number)
  tab.type("Name", name)
  tab.type(
    "Planner",
    tab.attribute(css("option", text: planner), "value") else panic("they're listed"),
  )
  tab.type(css("textarea"), stops)
  tab.click("Add route")
}

test "the example goes from the first start to a release" with scenarios, test_tabs {
  play(() => {
    (yours, since) = (open_tab("/"), checkpoint())
    sign_in_by_form(yours, "director", "a-password")
    expect yours.is_visible("Nothing is waiting to be released")

    yours.click("People")
    yours.click("Invite someone")
    yours.type("Their name", "Ann")
    yours.type("Their email", "ann@example.com")
    yours.click("Invite")
    anns = open_tab("/reset#{mailed_code("Ann", since)}", browser: "private")
    anns.type("Password", "yellow-bus-at-seven")
    anns.click("Set password")
    anns.click("Sign in with it")
    sign_in_by_form(anns, "ann", "yellow-bus-at-seven")

    add_route(yours, "1", "Hillside", "Ann", "7:00, Alder St, 3\n7:10, Birch Rd, 4")
    expect yours.is_visible("7 riders, 54 seats")
    add_route(yours, "2", "Lakeside", "Director", "7:05, Dogwood Ln, 8")
    expect yours.is_visible("8 riders, 54 seats")

    anns.click("Routes")
    anns.click(css("a", text: "1 Hillside"))
    anns.click("Change Birch Rd")
    anns.click("Move to another route…")
    anns.type(
      "To route",
      anns.attribute(css("option", text: "2 · Lakeside"), "value") else panic("it's listed"),
    )
    expect anns.is_visible("Routes 1 and 2 will have to be released together.")
    expect anns.is_visible("The bus will have 12 riders for 54 seats.")
    anns.click("Record change")
    expect anns.texts(css(".stops .badge")) == ["Moves to Route 2"]

    anns.click("Mark ready")
    yours.click("Board")
    expect yours.texts(css(".group h2")) == ["Routes 1 and 2"]
    expect yours.texts(css(".verdict")) == ["1 of 2 ready · waiting on you"]
    yours.click(css(".tile small", text: "Review your sheet"))
    expect yours.texts(css(".stops .badge")) == ["From Route 1"]
    yours.click("Mark ready")

    yours.click("Board")
    expect yours.texts(css(".verdict")) == ["Ready to release"]
    yours.click("Release Routes 1 and 2")
    yours.click("Release group")
    expect yours.is_visible("Routes 1 and 2 will change on Monday, March 8, 2027.")
    expect yours.texts(css(".upcoming strong")) == ["Mon, Mar 8"]

    wait(2s)
    expect anns.texts(css("[role=tab]")) == ["Today", "From Mon, Mar 8"]
    expect anns.texts(css(".stops .badge")) == ["Moves to Route 2"]
    anns.click("Today")
    expect anns.texts(css(".stops strong")) == ["Alder St", "Birch Rd"]
    expect anns.count(css(".stops .badge")) == 0
  })
}
