"""What the scripts share: the built server, its clients, and their bridges, trucks and permits."""
import datetime, json, os, re, subprocess, sys, time, urllib.request, uuid
from concurrent.futures import ThreadPoolExecutor

URL = os.environ["URL"]
AXLES, BRIDGES, LIMITS = 50, 200, 40
BUSY_PERMITS = 3_000
PASSWORD = "a-long-test-password"


class Refusal(Exception):
    def __init__(self, export, reply):
        super().__init__(f"{export}: {reply.code} {reply.read().decode()}")
        self.status = reply.code


class Client:
    cookie = ""

    def call(self, export, **arguments):
        headers = {
            "Content-Type": "application/json",
            "Origin": URL,
            "Cookie": self.cookie,
            "Idempotency-Key": str(uuid.uuid4()),
        }
        request = urllib.request.Request(f"{URL}/_calls/{export}", json.dumps(arguments).encode(), headers)
        try:
            reply = urllib.request.urlopen(request, timeout=60)
        except urllib.error.HTTPError as refusal:
            raise Refusal(export, refusal) from None
        cookies = reply.headers.get_all("Set-Cookie") or []
        self.cookie = "; ".join(cookie.split(";")[0] for cookie in cookies) or self.cookie
        return json.loads(reply.read() or "null")

    def timed(self, export, **arguments):
        start = time.monotonic()
        try:
            return self.call(export, **arguments)
        finally:
            seconds = time.monotonic() - start
            print(f"{export}: {seconds:.2f} s")
            assert seconds < 10, f"{export} is too slow"


def wait_for(attempt):
    for _ in range(600):
        try:
            return attempt()
        except (OSError, IndexError):
            time.sleep(0.1)
    sys.exit("Gave up waiting. The server's log has:\n" + open("server.log").read())


def signed_in(name):
    client = Client()
    client.call("account/sign_in", email=f"{name}@example.com", password=PASSWORD)
    return client


def mailed_codes():
    return re.findall(r"/reset#([\w.~-]+)", open("server.log").read())


def invited(admin, role, suffix=""):
    name, count = f"{role}{suffix}", len(mailed_codes())
    admin.call("people/invite", name=name, email=f"{name}@example.com", role=role)
    code = wait_for(lambda: mailed_codes()[count])
    Client().call("reset/set_password", code=code, password=PASSWORD)
    return signed_in(name)


def limits(per_axle):
    """As many limits as a bridge may have. Each takes in one more of `long_truck`'s axles than the last."""
    rows = []
    for i in range(LIMITS):
        weight = per_axle * (i + 1)
        rows.append({"id": i * 60, "within": f"{i * 60} in", "normal": weight, "slow": weight, "alone": weight})
    return {"length": "100 ft", "rows": rows}


def one_limit(normal, slow, alone):
    return {"length": "40 ft", "rows": [{"id": 480, "within": "40 ft", "normal": normal, "slow": slow, "alone": alone}]}


def label(i, road="I-5", milepost=None):
    return {"number": f"B-{i}", "name": f"Bridge {i}", "place": {"road": road, "milepost": milepost}}


def add_bridge(engineer, i, entry=limits(20_000), **place):
    return engineer.call("bridges/add", bridge={"label": label(i, **place), "entry": entry})


def add_road(engineer, road, count, entry=limits(20_000)):
    """Adds a bridge at each milepost from 0, and gives their ids."""
    return [add_bridge(engineer, f"{road}-{i}", entry, road=road, milepost=str(i)) for i in range(count)]


def stretch(road, start, end):
    return {"stretch": {"road": road, "from": str(start), "to": str(end)}}


def truck(front_weight, spacings):
    """The other axles weigh 20,000 lb each."""
    others = [{"id": i, "spacing": spacing, "weight": 20_000} for i, spacing in enumerate(spacings)]
    return {"front_weight": front_weight, "others": others}


def long_truck(axles):
    return truck(20_000, ["5 ft"] * (axles - 1))


def application(route, truck=long_truck(AXLES)):
    """A leg that's only a text is a single bridge's id."""
    legs = [{"id": i, "leg": {"bridge": leg} if isinstance(leg, str) else leg} for i, leg in enumerate(route)]
    day = str(datetime.date.today() + datetime.timedelta(days=2))
    return {"load": "Reactor", "truck": truck, "route": legs, "first_day": day, "last_day": day}


def get_permit(hauler, route, truck=long_truck(AXLES)):
    return hauler.call("applications/apply", application=application(route, truck))


def fill_busy_desk(admin, engineer, roads_in_use):
    """Adds ten roads of 200 bridges, and gives the bridges' ids, starting with those of SR 0.

    Three haulers then get 1,000 permits each, shared evenly among the first few roads. Each permit
    has the largest truck, over a whole road.
    """
    ids = [id for road in range(10) for id in add_road(engineer, f"SR {road}", BRIDGES)]
    haulers = [invited(admin, "hauler", i) for i in range(3)]

    def apply_all(hauler):
        for i in range(BUSY_PERMITS // len(haulers)):
            get_permit(hauler, [stretch(f"SR {i % roads_in_use}", 0, BRIDGES)])

    with ThreadPoolExecutor(len(haulers)) as pool:
        list(pool.map(apply_all, haulers))
    return ids


def permit_counts(reader):
    """Gives the open and the restricted permits of each bridge that has any, by its id."""
    rows = reader.timed("permit_counts/by_bridge")
    return {row["id"]: (row["permits"]["open"], row["permits"]["restricted"]) for row in rows}


class Server:
    process = None

    def __init__(self, **settings):
        self.settings = {"SMTP": "log", "ADMIN_EMAIL": "admin@example.com", "ADMIN_PASSWORD": PASSWORD} | settings

    def start(self):
        with open("server.log", "a") as log:
            self.process = subprocess.Popen([os.environ["PROGRAM"]], env=os.environ | self.settings, stdout=log, stderr=log)
        wait_for(lambda: urllib.request.urlopen(f"{URL}/healthz"))

    def stop(self):
        self.process.terminate()
        self.process.wait()


def with_server(run, server=Server()):
    """Starts the server, and passes `run` its admin."""
    try:
        server.start()
        run(signed_in("admin"))
    finally:
        server.stop()
