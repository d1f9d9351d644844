#!/usr/bin/env python3
"""Runs a large district through the built server: 150 routes of 20 stops, which 745 moves tie into
one group. It's released, and a second such group then goes ahead of it. Both are read back after a
restart. Then each route gets a release of its own on the first one's day, and that whole day moves.
Each call's slowest time is printed."""
import datetime
import http.client
import json
import os
import subprocess
import time
import uuid

ROUTES, STOPS, MOVES = 150, 20, 5
EMAIL, PASSWORD = "director@example.com", "a-long-test-password"
SOONER, LATER, LAST = [(datetime.date.today() + datetime.timedelta(days=days)).isoformat() for days in (7, 200, 207)]
cookie, slowest = "", {}


def request(method, path, body=None):
    connection = http.client.HTTPConnection("127.0.0.1", int(os.environ["PORT"]), timeout=60)
    headers = {"content-type": "application/json", "cookie": cookie, "idempotency-key": str(uuid.uuid4())}
    connection.request(method, path, body, headers)
    reply = connection.getresponse()
    return reply, reply.read()


def call(export, **arguments):
    global cookie
    began = time.monotonic()
    reply, body = request("POST", f"/_calls/{export}", json.dumps(arguments))
    slowest[export] = max(slowest.get(export, 0), time.monotonic() - began)
    assert reply.status in (200, 204), (export, reply.status, body)
    cookie = (reply.getheader("set-cookie") or cookie).split(";")[0]
    return json.loads(body) if body else None


def start():
    settings = {"ADMIN_EMAIL": EMAIL, "ADMIN_PASSWORD": PASSWORD, "DATA": "data", "TZ": "UTC0"}
    server = subprocess.Popen([os.environ["PROGRAM"]], env=os.environ | settings, stderr=subprocess.DEVNULL, stdout=subprocess.DEVNULL)
    for _ in range(300):
        try:
            request("GET", "/healthz")
            return server
        except OSError:
            time.sleep(0.1)
    server.kill()
    raise TimeoutError("the server didn't start")


def add_route(number, planner_id):
    stops = "\n".join(f"7:{i:02}, Stop {number}-{i}, 2" for i in range(STOPS))
    details = {"number": str(number), "name": "Somewhere", "seats": 54, "planner_id": planner_id}
    return call("bus_routes/add", details=details, stops=stops)


def move_stops(number, from_id, to_id):
    lines = call("sheets/sheet", route_id=from_id)["working_lines"]
    for working in [it for it in lines if it["line"]["stop"]["name"].startswith(f"Stop {number}-")][:MOVES]:
        stop = working["line"]["stop"]
        details = {"route_id": to_id, "name": stop["name"], "time": stop["time"], "riders": 2}
        call("changes/alter_stop", seen=working["version"], details=details, reason="")


def plan(route_ids):
    for number, (from_id, to_id) in enumerate(zip(route_ids, route_ids[1:]), start=1):
        move_stops(number, from_id, to_id)
    for route_id in route_ids:
        call("reviews/mark_ready", seen=call("sheets/sheet", route_id=route_id)["version"])

    call("preview/of_change", stop_id=None, route_id=route_ids[0])
    [group] = call("board/board")["groups"]
    assert len(group["routes"]) == ROUTES and len(group["changes"]) == (ROUTES - 1) * MOVES
    return group


def release(group, starts):
    preview = call("release_preview/of_release", route_id=group["id"], starts=starts)
    call("releases/release", seen=group["version"], preview=preview["version"], starts=starts)
    return preview


def plan_and_release():
    call("account/sign_in", email=EMAIL, password=PASSWORD)
    me = call("account/me")["id"]
    route_ids = [add_route(number, me) for number in range(1, ROUTES + 1)]
    release(plan(route_ids), LATER)

    group = plan(route_ids)
    assert group["hold"]["until"] == LATER
    for route_id in route_ids:
        call("reviews/agree", seen=call("sheets/sheet", route_id=route_id)["choices"]["version"], before=LATER)

    # The last route gains five stops from each release, which leaves it 6 seats short after both.
    preview = release(group, SOONER)
    assert [(it["route"]["id"], it["from"], it["seats_short"]) for it in preview["version"]["overfull"]] == [(route_ids[-1], LATER, 6)]


def check_released():
    assert call("board/board")["groups"] == []
    assert [route["stops"] for route in call("bus_routes/list")] == [STOPS] * ROUTES
    assert [it["passed"] for it in call("history/list", before=None)["releases"]] == [[LATER], []]
    stops = call("stops/list")
    assert len(stops) == ROUTES * STOPS
    assert sum(len(stop["coming"]) for stop in stops) == 2 * (ROUTES - 1) * MOVES


def move_a_day():
    for route_id in [it["route"]["id"] for it in call("bus_routes/list")]:
        call("changes/add_stop", details={"route_id": route_id, "name": "Extra", "time": "07:45:00", "riders": 1}, reason="")
        call("reviews/mark_ready", seen=call("sheets/sheet", route_id=route_id)["version"])
    for group in call("board/board")["groups"]:
        release(group, LATER)

    # Putting the day back fills no bus. Bringing it forward overfills the last route for longer.
    day = {"whole_day": LATER}
    assert call("date_moves/warnings", what=day, to=LAST) == []
    assert [(it["route"]["number"], it["from"], it["seats_short"]) for it in call("date_moves/warnings", what=day, to=SOONER)] == [(str(ROUTES), SOONER, 7)]

    numbers = [it["number"] for it in call("date_moves/of_day", starts=LATER)["releases"]]
    assert call("date_moves/move_all", seen={"starts": LATER, "numbers": numbers}, starts=LAST) == ROUTES + 1


def check_moved():
    assert [it["starts"] for it in call("history/upcoming")] == [SOONER] + [LAST] * (ROUTES + 1)


for step in (plan_and_release, check_released, move_a_day, check_moved):
    server = start()
    try:
        step()
    finally:
        server.kill()
        server.wait()

for export, seconds in slowest.items():
    print(f"{export}: {seconds * 1000:.0f} ms")
