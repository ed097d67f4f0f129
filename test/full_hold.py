#!/usr/bin/env python3
"""Overfills the largest hold from eight threads on the built server, lands it all and sails."""
import datetime
import json
import os
import subprocess
import urllib.error
import urllib.request
import uuid
from concurrent.futures import ThreadPoolExecutor

ROWS, BAYS, HEIGHT = 6, 16, 8
SKIPPER = {"email": "skipper@example.com", "password": "a-password"}

browser = urllib.request.build_opener(
    urllib.request.HTTPCookieProcessor(), urllib.request.ProxyHandler({})
)


def call(export, **arguments):
    request = urllib.request.Request(
        f"{os.environ['URL'].rstrip('/')}/_calls/{export}",
        json.dumps(arguments).encode(),
        {"content-type": "application/json", "idempotency-key": str(uuid.uuid4())},
    )
    with browser.open(request, timeout=30) as reply:
        return json.load(reply)


def try_stow(place):
    today = datetime.datetime.now(datetime.timezone.utc).date().isoformat()
    try:
        call("tubs/stow", place=place, lot={"species": "cod", "caught": today}, may_bury=[])
        return True
    except urllib.error.HTTPError as refusal:
        message = json.load(refusal)["message"]
        assert "has no room left" in message, message
        return False


def overfill():
    usual = call("hold_plan/plan")["dimensions"]
    largest = {"rows": ROWS, "bays": BAYS, "height": HEIGHT}
    call("hold_plan/resize", change={"was": usual, "now": largest})
    places = [stack["place"] for stack in call("hold/chart")["stacks"] for _ in range(HEIGHT + 2)]
    with ThreadPoolExecutor(8) as deckhands:
        assert sum(deckhands.map(try_stow, places)) == ROWS * BAYS * HEIGHT


def land_everything():
    chart = call("hold/chart")
    call("trips/set_in_port", seen=chart["voyage"], is_in_port=True)
    for stack in chart["stacks"]:
        assert len(stack["tubs"]) == HEIGHT, stack
        for tub in reversed(stack["tubs"]):
            seen = {"tub": tub, "spot": {"stack": stack["place"]}}
            call("tubs/move", seen=seen, to="ashore", may_bury=[])

    [cod] = call("tally/of_trip")["rows"]
    assert cod["total"] == cod["landed"] == ROWS * BAYS * HEIGHT, cod
    assert len(call("undo/offered")) == 3


def refusal_of(export, **arguments):
    try:
        call(export, **arguments)
    except urllib.error.HTTPError as refusal:
        return json.load(refusal)["message"]
    raise AssertionError(f"{export} was accepted")


def sail_to_next_port(landed):
    assert call("trips/has_open_landings")
    call("trips/set_in_port", seen=call("hold/chart")["voyage"], is_in_port=False, was_warned=True)
    call("trips/set_in_port", seen=call("hold/chart")["voyage"], is_in_port=True)
    assert not call("trips/has_open_landings") and call("undo/offered") == []
    for tub in landed:
        seen = {"tub": tub, "spot": "ashore"}
        message = refusal_of("tubs/move", seen=seen, to="deck", may_bury=[])
        assert "that landing is final" in message, message


settings = {"ADMIN_EMAIL": SKIPPER["email"], "ADMIN_PASSWORD": SKIPPER["password"]}
server = subprocess.Popen(os.environ["PROGRAM"], env=os.environ | settings, stdout=subprocess.PIPE)
try:
    assert server.stdout.readline().startswith(b"ready")
    call("account/sign_in", **SKIPPER)
    overfill()
    tubs = [tub for stack in call("hold/chart")["stacks"] for tub in stack["tubs"]]
    land_everything()
    sail_to_next_port(tubs)
finally:
    server.terminate()
    server.wait()
