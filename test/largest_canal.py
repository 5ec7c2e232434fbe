#!/usr/bin/env python3
"""Runs the built server with the most farms that a canal may have, each with a farmer and an
open application that changes every farm. Then it unlinks them all, and hears them on paper. Last,
it approves a change for every Monday that can be chosen."""
import datetime
import json
import os
import subprocess
import time
import urllib.request
import uuid

URL = os.environ["URL"]
EMAIL, PASSWORD = "officer@example.com", "a-long-password"
browser = urllib.request.build_opener(
    urllib.request.ProxyHandler({}), urllib.request.HTTPCookieProcessor()
)
slowest = {}


def call(export, **arguments):
    headers = {"Content-Type": "application/json", "Idempotency-Key": str(uuid.uuid4()), "Origin": URL}
    request = urllib.request.Request(f"{URL}/_calls/{export}", json.dumps(arguments).encode(), headers)
    started = time.monotonic()
    with browser.open(request, timeout=20) as reply:
        result = json.loads(reply.read() or "null")
    slowest[export] = max(slowest.get(export, 0), time.monotonic() - started)
    return result


def wait_until_serving():
    for _ in range(200):
        try:
            return browser.open(f"{URL}/healthz", timeout=1).close()
        except OSError:
            time.sleep(0.1)
    raise SystemExit("The server didn't start.")


def publish():
    farms = [{"id": -i, "name": f"{i:03} " + "ਸ" * 56, "acres": 20 + i, "travel": i % 9} for i in range(1, 201)]
    setup = {"name": "Long Minor", "zone": "pakistan", "farms": farms}
    saved = call("setup/save", change={"was": call("setup/draft"), "now": setup})
    call("setup/publish", seen=saved)
    return call("applications/basis")["farms"]


def link_farmers():
    for i in range(200):
        call("people/invite", name="ਸ" * 100, email=f"farmer{i}@example.com", role="farmer")
    for link, account in zip(call("links/list"), call("links/accounts"), strict=True):
        call("links/set", seen=link, user_id=account["id"])


def apply(farms, schedule=1):
    return call("applications/apply", seen_schedule=schedule, farms=farms, reason="A new survey.")


def monday_of(week):
    return str(datetime.date(1970, 1, 5) + datetime.timedelta(weeks=week))


def approve(number, weeks_later=0):
    case = call("cases/one", number=number)
    monday = monday_of(min(case["starts"]["earliest"] + weeks_later, case["starts"]["latest"]))
    call("rulings/approve", seen=case["docket"], reasons="It hurts nobody.", monday=monday)


def hold_on(standing):
    return next((wait["hold"] for wait in standing["waits"] if isinstance(wait, dict) and "hold" in wait), None)


def shut_out_farmers():
    """Hands 20 farms over, deletes 20 farmers, and disables and enables 20 more."""
    links = call("links/list")
    for link in links[:20]:
        call("links/set", seen=link, user_id=links[-1]["user_id"])
    for link in links[20:40]:
        call("people/withdraw", id=link["user_id"])
    for link in links[40:60]:
        call("people/set_disabled", id=link["user_id"], is_disabled=True)
    asked = call("cases/one", number=1)["asked"]
    assert any("disabled_account" in it["waits"] for it in asked) and any(hold_on(it) for it in asked)
    assert all(("invitation" in it["waits"]) == it["has_account"] for it in asked)
    for link in links[40:60]:
        call("people/set_disabled", id=link["user_id"], is_disabled=False)


def hear_on_paper():
    """Serves every farm that each application hurts, and answers ten times for each on the first."""
    links = call("links/list")
    for link in links:
        call("links/set", seen=link, user_id=None)
    assert all(case["to_serve"] == len(case["asked"]) for case in call("register/open"))
    hurt = [sheet["effect"]["farm"]["id"] for sheet in call("printing/notices", number=1)["sheets"]]
    assert len(hurt) > 150 and len(call("printing/new_turns", number=201)["sheets"]) == 200

    name = "ਸ" * 100
    service = {"delivery": "posted", "served_by": name, "witness": name}
    for number in range(1, 201):
        call("paper/serve", seen={"number": number, "schedule": 2}, farm_ids=hurt, service=service)
    signing = {"signed_by": name, "witness": name}
    for stance in [None] + ["objects"] * 9:
        for farm_id in hurt:
            seen = {"number": 1, "schedule": 2, "farm_id": farm_id, "stance": stance}
            call("paper/record_answer", seen=seen, stance="objects", remark=name * 10, signing=signing)
    assert all(it["is_on_paper"] for it in call("cases/one", number=1)["asked"])

    # A link sets aside that farm's service in every hearing.
    link = next(it for it in call("links/list") if it["farm_id"] == hurt[0])
    call("links/set", seen=link, user_id=links[-1]["user_id"])
    assert hold_on(call("cases/one", number=1)["asked"][0])["after"] == "linked_after_service"
    call("links/set", seen=next(it for it in call("links/list") if it["farm_id"] == hurt[0]), user_id=None)
    assert all(case["to_serve"] == 1 for case in call("register/open"))


def approve_far_ahead():
    """Approves 100 changes that move no turn, so each Monday has one, and the last has the rest."""
    for case in call("register/open"):
        call("applications/withdraw", number=case["number"])
    for i in range(100):
        basis = call("applications/basis")
        farms = [{**farm, "acres": farm["acres"] * (0.5 if i % 2 else 2)} for farm in basis["farms"]]
        approve(apply(farms, basis["schedule"]), weeks_later=1)

    today = call("schedule/today")
    last = call("schedule/week", date="9999-12-31")
    assert len(today["new_turns_from"]) >= 25 and last["number"] == today["new_turns_from"][-1]
    assert len(call("links/list")) == 200


def main():
    wait_until_serving()
    call("account/sign_in", email=EMAIL, password=PASSWORD)
    farms = publish()
    link_farmers()
    for _ in range(200):
        apply([{**farm, "travel": farm["travel"] + 3} for farm in farms])

    # Doubling every area moves no turn, so it's approved at once, and the rest are heard again.
    doubling = apply([{**farm, "acres": farm["acres"] * 2} for farm in farms])
    approve(doubling)

    shut_out_farmers()
    still_open = call("register/open")
    assert len(still_open) == 200 and all(len(case["asked"]) > 150 for case in still_open)
    assert call("cases/one", number=1)["schedule"] == 2
    assert len(call("register/closed")) == 1 and len(call("links/list")) == 200

    hear_on_paper()
    approve_far_ahead()
    for export, seconds in slowest.items():
        print(f"{export}: {seconds * 1000:.0f} ms")


settings = {**os.environ, "ADMIN_EMAIL": EMAIL, "ADMIN_PASSWORD": PASSWORD, "SMTP": "log"}
server = subprocess.Popen([os.environ["PROGRAM"]], env=settings, stderr=subprocess.DEVNULL)
try:
    main()
finally:
    server.terminate()
    server.wait()
