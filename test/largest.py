#!/usr/bin/env python3
"""Runs the largest permits through the built server, and checks that an engineer can still work.

Anyone can join, so one hauler's permits mustn't be able to keep a limit from being lowered.
Pass a number to try that many permits, and it prints how long each call takes.
"""
import datetime, json, os, re, subprocess, sys, time, urllib.request, uuid

URL = os.environ["URL"]
PERMITS = int(sys.argv[1]) if len(sys.argv) > 1 else 20
AXLES, BRIDGES, LIMITS = 50, 200, 40
PASSWORD = "a-long-test-password"


class Client:
    cookie = ""

    def call(self, export, **arguments):
        headers = {
            "Content-Type": "application/json",
            "Origin": URL,
            "Cookie": self.cookie,
            "Idempotency-Key": str(uuid.uuid4()),
        }
        request = urllib.request.Request(f"{URL}/_calls/{export}", json.dumps(arguments).encode(), headers)
        try:
            reply = urllib.request.urlopen(request, timeout=60)
        except urllib.error.HTTPError as refusal:
            sys.exit(f"{export}: {refusal.code} {refusal.read().decode()}")
        cookies = reply.headers.get_all("Set-Cookie") or []
        self.cookie = "; ".join(cookie.split(";")[0] for cookie in cookies) or self.cookie
        return json.loads(reply.read() or "null")

    def timed(self, export, **arguments):
        start = time.monotonic()
        result = self.call(export, **arguments)
        print(f"{export}: {time.monotonic() - start:.2f} s")
        return result


def wait_for(attempt):
    for _ in range(600):
        try:
            return attempt()
        except (OSError, IndexError):
            time.sleep(0.1)
    sys.exit("Gave up waiting. The server's log has:\n" + open("server.log").read())


def signed_in(name):
    client = Client()
    client.call("account/sign_in", email=f"{name}@example.com", password=PASSWORD)
    return client


def mailed_codes():
    return re.findall(r"/reset#([\w.~-]+)", open("server.log").read())


def invited(admin, role):
    count = len(mailed_codes())
    admin.call("people/invite", name=role, email=f"{role}@example.com", role=role)
    code = wait_for(lambda: mailed_codes()[count])
    Client().call("reset/set_password", code=code, password=PASSWORD)
    return signed_in(role)


def limits(per_axle):
    """Each limit takes in one more axle than the last."""
    rows = []
    for i in range(LIMITS):
        weight = per_axle * (i + 1)
        rows.append({"id": i * 60, "within": f"{i * 60} in", "normal": weight, "slow": weight, "alone": weight})
    return {"length": "100 ft", "rows": rows}


def application(route):
    day = str(datetime.date.today() + datetime.timedelta(days=2))
    others = [{"id": i, "spacing": "5 ft", "weight": 20_000} for i in range(AXLES - 1)]
    truck = {"front_weight": 20_000, "others": others}
    return {"load": "Reactor", "truck": truck, "route": route, "first_day": day, "last_day": day}


def run():
    wait_for(lambda: urllib.request.urlopen(f"{URL}/healthz"))
    admin = signed_in("admin")
    engineer, hauler = invited(admin, "engineer"), invited(admin, "hauler")
    labels = [{"number": f"B-{i}", "name": f"Bridge {i}", "road": "I-5"} for i in range(BRIDGES)]
    route = [engineer.call("bridges/add", bridge={"label": label, "entry": limits(20_000)}) for label in labels]
    numbers = [hauler.call("applications/apply", application=application(route)) for _ in range(PERMITS)]

    assert engineer.timed("permit_list/find", query={"filter": "status:upcoming"})["page"]["total"] == PERMITS
    assert len(engineer.timed("permit_list/over_bridge", id=route[-1])) == PERMITS
    change = {"was": limits(20_000), "now": limits(19_999)}
    engineer.timed("bridges/revise", id=route[-1], change=change, reason="Inspected")
    assert hauler.timed("permit_list/find", query={})["suspended"] == PERMITS
    crossings = hauler.timed("permits/one", number=numbers[0])["crossings"]
    assert [it["condition"] for it in crossings] == ["normal"] * (BRIDGES - 1) + ["barred"]


settings = {"SMTP": "log", "ADMIN_EMAIL": "admin@example.com", "ADMIN_PASSWORD": PASSWORD}
with open("server.log", "w") as log:
    server = subprocess.Popen([os.environ["PROGRAM"]], env=os.environ | settings, stdout=log, stderr=log)
try:
    run()
finally:
    server.terminate()
    server.wait()
