"""What the scripts share: the built server, its clients, and the largest bridges and trucks."""
import datetime, json, os, re, subprocess, sys, time, urllib.request, uuid

URL = os.environ["URL"]
AXLES, BRIDGES, LIMITS = 50, 200, 40
PASSWORD = "a-long-test-password"


class Refusal(Exception):
    def __init__(self, export, reply):
        super().__init__(f"{export}: {reply.code} {reply.read().decode()}")
        self.status = reply.code


class Client:
    cookie = ""

    def call(self, export, **arguments):
        headers = {
            "Content-Type": "application/json",
            "Origin": URL,
            "Cookie": self.cookie,
            "Idempotency-Key": str(uuid.uuid4()),
        }
        request = urllib.request.Request(f"{URL}/_calls/{export}", json.dumps(arguments).encode(), headers)
        try:
            reply = urllib.request.urlopen(request, timeout=60)
        except urllib.error.HTTPError as refusal:
            raise Refusal(export, refusal) from None
        cookies = reply.headers.get_all("Set-Cookie") or []
        self.cookie = "; ".join(cookie.split(";")[0] for cookie in cookies) or self.cookie
        return json.loads(reply.read() or "null")

    def timed(self, export, **arguments):
        start = time.monotonic()
        try:
            return self.call(export, **arguments)
        finally:
            seconds = time.monotonic() - start
            print(f"{export}: {seconds:.2f} s")
            assert seconds < 10, f"{export} is too slow"


def wait_for(attempt):
    for _ in range(600):
        try:
            return attempt()
        except (OSError, IndexError):
            time.sleep(0.1)
    sys.exit("Gave up waiting. The server's log has:\n" + open("server.log").read())


def signed_in(name):
    client = Client()
    client.call("account/sign_in", email=f"{name}@example.com", password=PASSWORD)
    return client


def mailed_codes():
    return re.findall(r"/reset#([\w.~-]+)", open("server.log").read())


def invited(admin, role, suffix=""):
    name, count = f"{role}{suffix}", len(mailed_codes())
    admin.call("people/invite", name=name, email=f"{name}@example.com", role=role)
    code = wait_for(lambda: mailed_codes()[count])
    Client().call("reset/set_password", code=code, password=PASSWORD)
    return signed_in(name)


def limits(per_axle):
    """Each limit takes in one more axle than the last."""
    rows = []
    for i in range(LIMITS):
        weight = per_axle * (i + 1)
        rows.append({"id": i * 60, "within": f"{i * 60} in", "normal": weight, "slow": weight, "alone": weight})
    return {"length": "100 ft", "rows": rows}


def label(i, road="I-5", milepost=None):
    return {"number": f"B-{i}", "name": f"Bridge {i}", "place": {"road": road, "milepost": milepost}}


def add_bridge(engineer, i, per_axle=20_000, **place):
    return engineer.call("bridges/add", bridge={"label": label(i, **place), "entry": limits(per_axle)})


def stretch(road, start, end):
    return {"stretch": {"road": road, "from": str(start), "to": str(end)}}


def application(route, axles=AXLES):
    """A leg that's only a text is a single bridge's id."""
    legs = [{"id": i, "leg": {"bridge": leg} if isinstance(leg, str) else leg} for i, leg in enumerate(route)]
    day = str(datetime.date.today() + datetime.timedelta(days=2))
    others = [{"id": i, "spacing": "5 ft", "weight": 20_000} for i in range(axles - 1)]
    truck = {"front_weight": 20_000, "others": others}
    return {"load": "Reactor", "truck": truck, "route": legs, "first_day": day, "last_day": day}


def permit_counts(reader):
    """Gives the open and the restricted permits of each bridge that has any, by its id."""
    rows = reader.timed("permit_counts/by_bridge")
    return {row["id"]: (row["permits"]["open"], row["permits"]["restricted"]) for row in rows}


class Server:
    process = None

    def __init__(self, **settings):
        self.settings = {"SMTP": "log", "ADMIN_EMAIL": "admin@example.com", "ADMIN_PASSWORD": PASSWORD} | settings

    def start(self):
        with open("server.log", "a") as log:
            self.process = subprocess.Popen([os.environ["PROGRAM"]], env=os.environ | self.settings, stdout=log, stderr=log)
        wait_for(lambda: urllib.request.urlopen(f"{URL}/healthz"))

    def stop(self):
        self.process.terminate()
        self.process.wait()


def with_server(run, server=Server()):
    """Starts the server, and passes `run` its admin."""
    try:
        server.start()
        run(signed_in("admin"))
    finally:
        server.stop()
