#!/usr/bin/env python3
# One account asks the built server for thousands of trips. Each query that reads trips still has
# to answer promptly.
import datetime
import http.client
import json
import os
import subprocess
import time
import uuid

REQUESTS = 4000
LIMIT_SECONDS = 3  # This leaves room for a machine that's many times slower.
ADMIN = {"email": "admin@example.com", "password": "a-long-password"}

connection = http.client.HTTPConnection("127.0.0.1", int(os.environ["PORT"]), timeout=60)
cookies = []


def call(export, **arguments):
    headers = {
        "content-type": "application/json",
        "origin": os.environ["URL"],
        "cookie": "; ".join(cookies),
        "idempotency-key": str(uuid.uuid4()),
    }
    connection.request("POST", f"/_calls/{export}", json.dumps(arguments), headers)
    reply = connection.getresponse()
    body = reply.read()
    assert reply.status == 200, (export, reply.status, body)
    cookies.extend(cookie.split(";")[0] for cookie in reply.headers.get_all("set-cookie", []))
    return body


def wait_for_server():
    for _ in range(300):
        try:
            return connection.connect()
        except ConnectionRefusedError:
            time.sleep(0.1)
    raise TimeoutError("the server didn't start")


def check_lists():
    call("account/sign_in", **ADMIN)
    details = {"name": "Kea Hut", "area": "Tararua Range", "bunks": 6}
    hut_id = json.loads(call("huts/add", details=details, combination="4071"))
    for i in range(REQUESTS):
        day = str(datetime.date.today() + datetime.timedelta(days=2 + i))
        wanted = {"hut_id": hut_id, "first_day": day, "last_day": day, "note": "🥾" * 500}
        trip_id = json.loads(call("trips/request", wanted=wanted))
        if i % 4 == 0:
            call("requests/decide", id=trip_id, decision="approve", reply="")

    for export, arguments, size in [
        ("trips/mine", {}, REQUESTS),
        ("changes/mine", {}, 0),
        ("codes/out_of_date", {}, 0),
        ("register/ranking", {}, 1),
        ("records/knowers", {"hut_id": hut_id}, 1),
        ("requests/all_trips", {}, REQUESTS),
        ("requests/waiting", {}, REQUESTS * 3 // 4),
    ]:
        began = time.monotonic()
        body = call(export, **arguments)
        seconds = time.monotonic() - began
        assert len(json.loads(body)) == size, export
        assert seconds < LIMIT_SECONDS, f"{export} took {seconds:.1f} s"


settings = {"ADMIN_EMAIL": ADMIN["email"], "ADMIN_PASSWORD": ADMIN["password"], "DATA": "data"}
with open("server.log", "w") as log:
    server = subprocess.Popen([os.environ["PROGRAM"]], env=os.environ | settings, stderr=log)
    try:
        wait_for_server()
        check_lists()
    finally:
        server.terminate()
        server.wait()
