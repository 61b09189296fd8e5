#!/usr/bin/env python3
# Fills the built server's memory, and checks that a tub can still be returned, and that a plan
# still reaches the history.
import http.client, json, os, subprocess, time, uuid
from concurrent.futures import ThreadPoolExecutor
from datetime import datetime, timedelta, timezone

PORT = int(os.environ["PORT"])
PASSWORD = "a-password"
NO_ROOM = 507

# With less than eight times the size of its code, a full server may answer any request with 503.
MEMORY = "96M"


def call(cookie, path, **arguments):
    connection = http.client.HTTPConnection("127.0.0.1", PORT, timeout=60)
    headers = {
        "content-type": "application/json",
        "cookie": cookie,
        "idempotency-key": str(uuid.uuid4()),
        "origin": f"http://127.0.0.1:{PORT}",
    }
    connection.request("POST", f"/_calls/{path}", json.dumps(arguments), headers)
    return connection.getresponse()


def send(cookie, path, **arguments):
    reply = call(cookie, path, **arguments)
    assert reply.status == 200, f"{path} got {reply.status}: {reply.read()}"
    return json.load(reply)


def sign_in(name):
    for _ in range(300):
        try:
            reply = call("", "account/sign_in", email=f"{name}@example.com", password=PASSWORD)
            return reply.getheader("set-cookie").split(";")[0]
        except ConnectionRefusedError:
            time.sleep(0.1)
    raise AssertionError("the server didn't start")


def give_back(returner, number):
    loan = send(returner, "tubs/one", number=number)["loan"]
    send(returner, "loans/give_back", number=number, loan_id=loan["id"])
    assert send(returner, "tubs/one", number=number)["is_ready"]


# Only a return that ends a loan is let past a full store, so this one may be refused, as README.md's
# limits say. Either way, the holder keeps the tub.
def give_back_an_ended_loan(returner, number, holder):
    before = send(returner, "tubs/one", number=number)
    reply = call(returner, "loans/give_back", number=number, loan_id="an earlier one")
    if reply.status != NO_ROOM:
        assert (reply.status, json.load(reply)) == (200, holder)
    assert send(returner, "tubs/one", number=number)["loan"] == before["loan"]


def yogurt_pot(client):
    return next(it for it in send(client, "materials/list") if it["id"] == "yogurt_pot")


# The list of materials shows a due plan's rule whether or not it's saved, so this asks the history.
def last_action_on_yogurt_pot(client):
    entries = send(client, "history/recent")
    return next(it["action"] for it in entries if it["subject"] == "Yogurt pot")


# Keeps putting a plan off, so that the last one comes due after the store has filled up.
def put_plan_off(lead):
    at = (datetime.now(timezone.utc) + timedelta(seconds=8)).isoformat(timespec="milliseconds")
    seen = yogurt_pot(lead)
    chute = "glass" if seen["chute"] == "film" else "film"
    reply = call(lead, "plans/set", seen=seen, chute=chute, at=at, reason="")
    assert reply.status in (200, NO_ROOM), f"plans/set got {reply.status}: {reply.read()}"


# A long history would do too, but the largest tubs fill it sooner.
def fill_until_borrowing_is_refused(lead, trainer):
    details = {"name": "🧴" * 40, "about": "🧴" * 200, "color": "red", "contents": ["jam_jar"]}
    with ThreadPoolExecutor(8) as pool:
        for _ in range(1_000):
            put_plan_off(lead)
            list(pool.map(lambda _: call(lead, "tubs/add", details=details).read(), range(100)))
            if call(trainer, "loans/borrow", number=3).status == NO_ROOM:
                return
            give_back(trainer, 3)
    raise AssertionError("the store never filled up")


def check():
    lead = sign_in("lead")
    send(lead, "samples/load", password=PASSWORD)
    amara = sign_in("amara")
    for number in 1, 2:
        send(amara, "loans/borrow", number=number)

    fill_until_borrowing_is_refused(lead, amara)
    give_back_an_ended_loan(lead, 1, holder="Amara Okafor")
    give_back(amara, 1)
    give_back(lead, 2)

    deadline = time.monotonic() + 30
    while last_action_on_yogurt_pot(amara) != "rule_changed":
        assert time.monotonic() < deadline, "the plan didn't reach the history"
        time.sleep(0.5)
    material = yogurt_pot(amara)
    assert material["chute"] != "plastics" and not material.get("plan")


os.nice(19)  # Scripts run side by side, and play.sh's Chromium can fail on a busy machine.
settings = {"ADMIN_EMAIL": "lead@example.com", "ADMIN_PASSWORD": PASSWORD, "STET_MEMORY": MEMORY}
server = subprocess.Popen(
    [os.environ["PROGRAM"]], env=os.environ | settings, stderr=subprocess.DEVNULL
)
try:
    check()
finally:
    server.terminate()
    server.wait()
