// The calls that scenes make. offices.tests has the districts that they start from.
import calls { Edit, ExportCall, Seen }
import test_tabs { BrowserTab, css }
import time { Date, TimeOfDay }
import server/scenarios { TestClient }
import ./account
import ./agreements { Choices }
import ./board { Group }
import ./bus_routes { RouteDetails }
import ./date_moves { DayVersion }
import ./district { PersonName, PlaceName, RouteNumber, Seats }
import ./editions { Edition, Line }
import ./history
import ./sheets { Sheet, WorkingLine }
import ./changes { StopDetails }
import ./reviews
import ./release_preview
import ./releases

pub data Office { director: TestClient, ann: TestClient, bo: TestClient, cy: TestClient }

pub fn Office.add_route(self, number: RouteNumber, planner_id: Str, stops: Str, seats: Seats = 20) {
  details = RouteDetails { number, name: "Hillside", seats, planner_id }
  _ = @director.send(Server.bus_routes.add(details, stops))
}

pub fn Office.edit_route(self, number: Str, change: fn(RouteDetails) -> RouteDetails) {
  id = route_id(@director, number)
  saved = @director.send(Server.bus_routes.to_edit(id))
  _ = @director.send(Server.bus_routes.update(id, Edit.of(saved, change(saved))))
}

pub fn rename(client: TestClient, name: PersonName) {
  _ = client.send(Server.account.rename(Edit.of(client.send(Server.account.me()).name, name)))
}

// ## Sheets

pub fn route_id(client: TestClient, number: Str) -> Text {
  listed = client.send(Server.bus_routes.list()).first_where(it => it.route.number == number)
  listed?.route.id else panic("there's no such route")
}

// Each person has a browser of their own, so that they don't share a session.
pub fn open_sheet(client: TestClient, number: Str) -> BrowserTab {
  open(client, "/routes/{route_id(client, number)}")
}

pub fn open(client: TestClient, address: Str) -> BrowserTab {
  client.open_tab(address, browser: client.send(Server.account.me()).name)
}

pub fn sheet_of(client: TestClient, number: Str) -> Sheet {
  client.send(Server.sheets.sheet(route_id(client, number)))
}

pub fn line_of(client: TestClient, number: Str, name: Str) -> WorkingLine {
  lines = sheet_of(client, number).working_lines
  lines.first_where(it => it.line.stop.name == name) else panic("it isn't on that sheet")
}

// Each edition of a sheet in a few words, such as "Alder, Birch to 2: 3 riders".
pub fn summaries(client: TestClient, number: Str) -> List<Text> {
  sheet_of(client, number).editions.map(summary_of)
}

pub fn summary_of(edition: Edition) -> Text {
  "{edition.lines.map(describe).join(", ")}: {edition.riders} riders"
}

pub fn summary(client: TestClient, number: Str) -> Text {
  summaries(client, number).last() else panic("there's always today's")
}

fn describe(line: Line) -> Text {
  match line.difference {
    :same => line.stop.name
    :added => "{line.stop.name} added"
    :closed => "{line.stop.name} closed"
    :adjusted(_) => "{line.stop.name} adjusted"
    :arrived(from) => "{line.stop.name} from {from.route.number}"
    :left(to) => "{line.stop.name} to {to.route.number}"
  }
}

// ## Changes

// A stop that has two riders.
pub fn stop_at(client: TestClient, number: Str, name: PlaceName, hour: Int = 8) -> StopDetails {
  pickup = TimeOfDay.of(hour, 0, 0) else panic("that isn't an hour")
  StopDetails { route_id: route_id(client, number), name, time: pickup, riders: 2 }
}

pub fn add_stop(client: TestClient, number: Str, name: PlaceName) {
  client.send(Server.changes.add_stop(stop_at(client, number, name), ""))
}

// Gives the stop these details, in place of any pending change that it has.
pub fn alter(client: TestClient, number: Str, name: Str, details: StopDetails) {
  seen = Seen.of(line_of(client, number, name).version)
  client.send(Server.changes.alter_stop(seen, details, ""))
}

pub fn past_seven(minute: Int) -> TimeOfDay {
  TimeOfDay.of(7, minute, 0) else panic("that's a time")
}

// Gives the stop a time that's this many minutes past seven.
pub fn retime(client: TestClient, number: Str, name: PlaceName, minute: Int) {
  working = line_of(client, number, name)
  details = StopDetails {
    ..stop_at(client, number, name),
    time: past_seven(minute),
    riders: working.line.stop.riders,
  }

  client.send(Server.changes.alter_stop(Seen.of(working.version), details, ""))
}

// The stop keeps its time and its riders.
pub fn move_stop(client: TestClient, name: Str, from: Str, to: Str) {
  move_stop_to_id(client, line_of(client, from, name), route_id(client, to))
}

pub fn move_stop_to_id(client: TestClient, working: WorkingLine, to_id: Str) {
  stop = working.version.released else working.line.stop
  details = StopDetails { route_id: to_id, name: stop.name, time: stop.time, riders: stop.riders }
  client.send(Server.changes.alter_stop(Seen.of(working.version), details, ""))
}

pub fn close(client: TestClient, number: Str, name: Str) {
  client.send(close_call(client, number, name))
}

pub fn close_call(client: TestClient, number: Str, name: Str) -> ExportCall<()> {
  Server.changes.close_stop(Seen.of(line_of(client, number, name).version), "")
}

pub fn withdraw(client: TestClient, number: Str, name: Str) {
  client.send(Server.changes.withdraw(Seen.of(line_of(client, number, name).version)))
}

// ## Reviews

pub fn mark_ready(client: TestClient, number: Str) {
  client.send(Server.reviews.mark_ready(Seen.of(sheet_of(client, number).version)))
}

pub fn choices_of(planner: TestClient, number: Str) -> Choices {
  sheet_of(planner, number).choices else panic("they have no such sheet to review")
}

pub fn agree(planner: TestClient, number: Str, before: Date) {
  planner.send(Server.reviews.agree(Seen.of(choices_of(planner, number).version), before))
}

pub fn drop_agreement(client: TestClient, number: Str) {
  client.send(Server.reviews.drop_agreement(Seen.of(sheet_of(client, number).version)))
}

pub fn take_back(client: TestClient, number: Str) {
  client.send(Server.reviews.take_back(Seen.of(sheet_of(client, number).version)))
}

pub fn is_ready(client: TestClient, number: Str) -> Bool {
  sheet_of(client, number).status is :ready(_)
}

pub fn mark_all_ready(office: Office) {
  for planner in [office.ann, office.bo, office.cy] {
    for group in planner.send(Server.board.board()).groups {
      for own in group.routes.filter(it => it.is_mine) { mark_ready(planner, own.route.number) }
    }
  }
}

// ## Releases

// The group that has this route in it.
pub fn group_of(client: TestClient, number: Str) -> Group {
  groups = client.send(Server.board.board()).groups
  groups.first_where(group => group.routes.any(it => it.route.number == number))
    else panic("that route has no pending changes")
}

pub fn release(director: TestClient, number: Str, starts: Date) {
  _ = director.send(release_call(director, number, starts))
}

// Marks every sheet ready, and releases the group that has this route in it.
pub fn mark_and_release(office: Office, number: Str, starts: Date) {
  mark_all_ready(office)
  release(office.director, number, starts)
}

// What the director's dialog would send now.
pub fn release_call(director: TestClient, number: Str, starts: Date) -> ExportCall<Int> {
  group = group_of(director, number)
  preview = director.send(Server.release_preview.of_release(group.id, starts))
  Server.releases.release(Seen.of(group.version), Seen.of(preview.version), starts)
}

pub fn move_date(client: TestClient, number: Int, to: Date) {
  shown = client.send(Server.history.list(none)).releases.first_where(it => it.number == number)
  from = shown?.starts else panic("there's no such release")
  _ = client.send(Server.date_moves.move_one(number, Edit.of(from, to)))
}

pub fn seen_day(director: TestClient, starts: Date) -> Seen<DayVersion> {
  shown = director.send(Server.date_moves.of_day(starts)).releases
  Seen.of(DayVersion { starts, numbers: shown.map(it => it.number) })
}

pub fn move_day(director: TestClient, from: Date, to: Date) -> Int {
  director.send(Server.date_moves.move_all(seen_day(director, from), to))
}

// Each release's date, in the order that they were made, for a scene whose releases fit on one
// page. What's coming has to give the same dates, with the soonest first.
pub fn dates(client: TestClient) -> List<Date> {
  listed = client.send(Server.history.list(none)).releases.reversed()
  coming = listed.filter(it => not it.has_started).sorted_by(it => it.starts)
  expect client.send(Server.history.upcoming()).map(it => (it.number, it.starts))
    == coming.map(it => (it.number, it.starts))
  listed.map(it => it.starts)
}

// ## The director's dialogs

// `routes` is the group's title, such as "Routes 1 and 2".
pub fn open_release_dialog(director: TestClient, routes: Str) -> BrowserTab {
  tab = open(director, "/")
  tab.click("Release {routes}")
  tab
}

// The tab has to show the list of releases. If a dialog is open there, it's canceled first.
pub fn open_move_dialog(tab: BrowserTab, number: Int) {
  if tab.count(css("dialog")) > 0 { tab.click("Cancel") }
  tab.click("Move the date of release {number}")
}

// Fills in the dialog that moves a date, and leaves it unsaved.
pub fn choose_move(tab: BrowserTab, number: Int, to: Date, is_whole_day: Bool = false) {
  open_move_dialog(tab, number)
  if is_whole_day { tab.click(css("dialog [type=checkbox]")) }
  tab.type("Starting date", "{to}")
}

// What the open dialog says that its choice would lead to.
pub fn preview_lines(tab: BrowserTab) -> List<Text> { tab.texts(css("dialog .preview li")) }

// ## Dates

// A scene starts on Monday, March 1, 2027. Days past the 31st run on into later months.
pub fn march(day: Int) -> Date {
  Date.of(2027, 3, 1)?.plus_days(day - 1) else panic("that's a date")
}

pub fn april(day: Int) -> Date { march(31 + day) }

pub fn may(day: Int) -> Date { april(30 + day) }
