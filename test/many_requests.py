#!/usr/bin/env python3
# One account asks the built server for thousands of trips. On a second server, one hut is asked
# for as many. A quarter are approved, and then have a change proposed. Each query that reads trips
# still has to answer promptly, and so does each step of a lock change.
import datetime
import http.client
import json
import os
import re
import subprocess
import time
import uuid
from multiprocessing import Process

REQUESTS = 4000
SHARES = 16  # A member can only lead a year's days at a hut, so it takes this many huts or members.
DAYS = REQUESTS // SHARES
LIMIT_SECONDS = 3  # This leaves room for a machine that's many times slower.
ADMIN = {"email": "admin@example.com", "password": "a-long-password"}

connection = http.client.HTTPConnection("127.0.0.1", timeout=60)
cookies = []


def call(export, **arguments):
    headers = {
        "content-type": "application/json",
        "origin": f"http://127.0.0.1:{connection.port}",
        "cookie": "; ".join(cookies),
        "idempotency-key": str(uuid.uuid4()),
    }
    connection.request("POST", f"/_calls/{export}", json.dumps(arguments), headers)
    reply = connection.getresponse()
    body = reply.read()
    assert reply.status == 200, (export, reply.status, body)
    cookies.extend(cookie.split(";")[0] for cookie in reply.headers.get_all("set-cookie", []))
    return body


def wait_for_server():
    for _ in range(300):
        try:
            return connection.connect()
        except ConnectionRefusedError:
            time.sleep(0.1)
    raise TimeoutError("the server didn't start")


def sign_in(account):
    cookies.clear()
    call("account/sign_in", **account)


def mailed_code(index):
    for _ in range(300):
        with open("server.log") as log:
            codes = re.findall(r"/reset#([\w.-]+)", log.read())
        if index < len(codes):
            return codes[index]
        time.sleep(0.1)
    raise TimeoutError("the invitation wasn't mailed")


def invite(index):
    account = {"email": f"member{index}@example.com", "password": ADMIN["password"]}
    call("people/invite", name=f"Member {index}", email=account["email"], role="member")
    call("reset/set_password", code=mailed_code(index), password=account["password"])
    return account


def add_hut(index):
    details = {"name": f"Hut {index}", "area": "Tararua Range", "bunks": 6}
    return json.loads(call("huts/add", details=details, combination="4071"))


def ask_for_each_day(hut_id):
    for i in range(DAYS):
        day = str(datetime.date.today() + datetime.timedelta(days=2 + i))
        wanted = {"hut_id": hut_id, "first_day": day, "last_day": day, "note": "🥾" * 500}
        yield json.loads(call("trips/request", wanted=wanted))


def propose_another_day(trip_id):
    was = json.loads(call("amendments/of_trip", id=trip_id))["latest"]
    day = str(datetime.date.today() + datetime.timedelta(days=2 + DAYS))
    now = was | {"first_day": day, "last_day": day}
    call("amendments/change", id=trip_id, asked={"was": was, "now": now})


def check_lists(member_count, hut_count):
    sign_in(ADMIN)
    members = [ADMIN] + [invite(index) for index in range(member_count - 1)]
    hut_ids = [add_hut(index) for index in range(hut_count)]
    trip_ids = []
    for member in members:
        sign_in(member)
        for hut_id in hut_ids:
            trip_ids.extend(ask_for_each_day(hut_id))

    sign_in(ADMIN)
    for trip_id in trip_ids[::4]:
        call("requests/decide", id=trip_id, revision=0, decision="approve", reply="")

    for member in members:
        sign_in(member)
        for trip in json.loads(call("trips/mine")):
            if trip["stage"] == "upcoming":
                propose_another_day(trip["id"])

    sign_in(ADMIN)
    for export, arguments, size in [
        ("trips/mine", {}, REQUESTS // member_count),
        ("changes/mine", {}, 0),
        ("codes/out_of_date", {}, 0),
        ("register/ranking", {}, hut_count),
        ("records/knowers", {"hut_id": hut_id}, 1),
        ("requests/all_trips", {}, REQUESTS),
        ("requests/waiting", {}, REQUESTS),
    ]:
        began = time.monotonic()
        body = call(export, **arguments)
        seconds = time.monotonic() - began
        assert len(json.loads(body)) == size, export
        assert seconds < LIMIT_SECONDS, f"{export} took {seconds:.1f} s"

    change = {"hut_id": hut_id, "number": 1}
    today = json.loads(call("trips/club_date"))
    for export, arguments in [
        ("changes/hand_out", {"trip_id": trip_ids[-4], "combination": "2958"}),
        ("changes/pass_on", change | {"revision": 0, "trip_id": trip_ids[-8]}),
        ("changes/call_off", change | {"note": ""}),
        ("changes/reopen", change),
        ("changes/call_off", change | {"note": ""}),
        ("changes/record_own", {"hut_id": hut_id, "combination": "7310", "day": today}),
        ("records/other_codes", {"hut_id": hut_id}),
        ("corrections/correct", {"hut_id": hut_id, "replaced": 2, "number": 0, "reason": "Tried."}),
    ]:
        began = time.monotonic()
        call(export, **arguments)
        seconds = time.monotonic() - began
        assert seconds < LIMIT_SECONDS, f"{export} took {seconds:.1f} s"


def run(port, member_count, hut_count):
    connection.port = port
    os.mkdir(str(port))
    os.chdir(str(port))
    settings = {"ADMIN_EMAIL": ADMIN["email"], "ADMIN_PASSWORD": ADMIN["password"]}
    settings |= {"DATA": "data", "PORT": str(port), "SMTP": "log"}
    with open("server.log", "w") as log:
        server = subprocess.Popen([os.environ["PROGRAM"]], env=os.environ | settings, stderr=log)
        try:
            wait_for_server()
            check_lists(member_count, hut_count)
        finally:
            server.terminate()
            server.wait()


if __name__ == "__main__":
    port = int(os.environ["PORT"])
    runs = [Process(target=run, args=args) for args in [(port, 1, SHARES), (port + 1, SHARES, 1)]]
    for each in runs:
        each.start()
    for each in runs:
        each.join()
    assert all(each.exitcode == 0 for each in runs)
