#!/usr/bin/env python3
"""Overfills the largest hold and deck from eight threads on the built server, and lands it all."""
import datetime
import json
import os
import subprocess
import urllib.error
import urllib.request
import uuid
from concurrent.futures import ThreadPoolExecutor

ROWS, BAYS, HEIGHT = 6, 16, 8
DECK_LIMIT = 99
SKIPPER = {"email": "skipper@example.com", "password": "a-password"}

browser = urllib.request.build_opener(
    urllib.request.HTTPCookieProcessor(), urllib.request.ProxyHandler({})
)


def call(export, **arguments):
    request = urllib.request.Request(
        f"{os.environ['URL'].rstrip('/')}/_calls/{export}",
        json.dumps(arguments).encode(),
        {"content-type": "application/json", "idempotency-key": str(uuid.uuid4())},
    )
    with browser.open(request, timeout=30) as reply:
        return json.load(reply)


def try_stow(place):
    today = datetime.datetime.now(datetime.timezone.utc).date().isoformat()
    try:
        lot = {"species": "cod", "caught": today}
        stowing = {"place": place, "lot": lot, "may_bury": [], "pick": str(uuid.uuid4())}
        assert call("tubs/stow", **stowing) == call("tubs/stow", **stowing)
        return True
    except urllib.error.HTTPError as refusal:
        message = json.load(refusal)["message"]
        assert "has no room left" in message, message
        return False


def overfill():
    usual = call("hold_plan/plan")["dimensions"]
    largest = {"rows": ROWS, "bays": BAYS, "height": HEIGHT}
    call("hold_plan/resize", change={"was": usual, "now": largest})
    places = [stack["place"] for stack in call("hold/chart")["stacks"] for _ in range(HEIGHT + 2)]
    with ThreadPoolExecutor(8) as deckhands:
        assert sum(deckhands.map(try_stow, places)) == ROWS * BAYS * HEIGHT


def tick_off(tub, spot, to):
    call("tubs/tick_off", seen={"placed": {"tub": tub, "spot": spot}, "to": to, "may_bury": []})


def try_setting_aside(stack):
    """Tries the top two tubs, and returns those that are now on deck."""
    lifted = []
    for tub in reversed(stack["tubs"][-2:]):
        try:
            tick_off(tub, {"stack": stack["place"]}, "deck")
        except urllib.error.HTTPError as refusal:
            message = json.load(refusal)["message"]
            assert "The deck is full" in message, message
            break
        lifted.append(tub)
    return lifted


def overfill_the_deck():
    """Also restacks a tub and undoes that, and then puts everything back."""
    call("hold_plan/set_deck_limit", change={"was": None, "now": DECK_LIMIT})
    chart = call("hold/chart")
    call("trips/set_in_port", seen=chart["voyage"], is_in_port=True)
    with ThreadPoolExecutor(8) as deckhands:
        lifted = list(deckhands.map(try_setting_aside, chart["stacks"]))
    assert sum(map(len, lifted)) == len(call("hold/chart")["deck"]) == DECK_LIMIT

    stacks = call("hold/chart")["stacks"]
    source, target = [stack for stack in stacks if len(stack["tubs"]) < HEIGHT][:2]
    tick_off(source["tubs"][-1], {"stack": source["place"]}, {"stack": target["place"]})
    call("undo/lift", entry_id=call("undo/offered")[0]["entry"]["id"], may_bury=[])

    for stack, tubs in zip(chart["stacks"], lifted):
        for tub in reversed(tubs):
            seen = {"tub": tub, "spot": "deck"}
            call("tubs/move", seen=seen, to={"stack": stack["place"]}, may_bury=[])
    assert call("hold/chart")["stacks"] == chart["stacks"]


def land_everything():
    chart = call("hold/chart")
    call("trips/set_in_port", seen=chart["voyage"], is_in_port=True)
    for stack in chart["stacks"]:
        assert len(stack["tubs"]) == HEIGHT, stack
        for tub in reversed(stack["tubs"]):
            seen = {"tub": tub, "spot": {"stack": stack["place"]}}
            call("tubs/move", seen=seen, to="ashore", may_bury=[])

    [cod] = call("tally/of_trip")["rows"]
    assert cod["total"] == cod["landed"] == ROWS * BAYS * HEIGHT, cod
    assert len(call("undo/offered")) == 3


def refusal_of(export, **arguments):
    try:
        call(export, **arguments)
    except urllib.error.HTTPError as refusal:
        return json.load(refusal)["message"]
    raise AssertionError(f"{export} was accepted")


def sail_to_next_port(landed):
    assert call("trips/has_open_landings")
    call("trips/set_in_port", seen=call("hold/chart")["voyage"], is_in_port=False, was_warned=True)
    call("trips/set_in_port", seen=call("hold/chart")["voyage"], is_in_port=True)
    assert not call("trips/has_open_landings") and call("undo/offered") == []
    for tub in landed:
        seen = {"tub": tub, "spot": "ashore"}
        message = refusal_of("tubs/move", seen=seen, to="deck", may_bury=[])
        assert "that landing is final" in message, message


settings = {"ADMIN_EMAIL": SKIPPER["email"], "ADMIN_PASSWORD": SKIPPER["password"]}
server = subprocess.Popen(os.environ["PROGRAM"], env=os.environ | settings, stdout=subprocess.PIPE)
try:
    assert server.stdout.readline().startswith(b"ready")
    call("account/sign_in", **SKIPPER)
    overfill()
    overfill_the_deck()
    tubs = [tub for stack in call("hold/chart")["stacks"] for tub in stack["tubs"]]
    land_everything()
    sail_to_next_port(tubs)
finally:
    server.terminate()
    server.wait()
