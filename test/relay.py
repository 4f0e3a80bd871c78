"""A mail relay that can treat each hauler differently, and a desk whose mail goes through it."""
import collections, email, email.policy, os, re, socketserver, threading, time
from desk import Server, application, label, stretch


class Session(socketserver.StreamRequestHandler):
    def handle(self):
        self.say("220 relay")
        for line in self.rfile:
            command, reply = line[:4].upper(), "250 ok"
            if command == b"RCPT":
                name = re.search(r"<(.*)@", line.decode())[1]
                reply = self.server.troubles.get(name, lambda: reply)()
            elif command == b"DATA":
                self.say("354 go on")
                self.server.take(name, b"".join(iter(self.rfile.readline, b".\r\n")))
            elif command == b"QUIT":
                return self.say("221 bye")
            if reply is None:
                return
            self.say(reply)

    def say(self, reply):
        self.wfile.write(f"{reply}\r\n".encode())


class Relay(socketserver.ThreadingTCPServer):
    """`troubles` has a function for a user's name, which gives the reply to their address, or None to hang up."""

    allow_reuse_address = daemon_threads = True
    request_queue_size = 128

    def __init__(self):
        super().__init__(("127.0.0.1", int(os.environ["PORT"]) + 1), Session)
        self.troubles, self.seconds_each, self.subjects = {}, 0, collections.defaultdict(set)
        self.desk = Server(SMTP="%s:%d" % self.server_address, MAIL_FROM="app@example.com", SITE_URL="https://app.example")
        threading.Thread(target=self.serve_forever, daemon=True).start()

    def take(self, name, sent):
        time.sleep(self.seconds_each)
        mail = email.message_from_bytes(sent, policy=email.policy.default)
        self.subjects[name].add(mail["subject"])
        with open("server.log", "a") as log:  # That's where `invited` looks for its link.
            log.write(mail.get_content())

    def expect_suspensions(self, permits, seconds):
        """`permits` has the holder's name and the number of each."""
        start = time.monotonic()
        while missing := [it for it in permits if f"Permit {it[1]} is suspended" not in self.subjects[it[0]]]:
            assert time.monotonic() - start < seconds, f"{len(missing)} of {len(permits)} suspensions weren't mailed"
            time.sleep(0.1)
        print(f"{len(permits)} suspensions: {time.monotonic() - start:.1f} s")


def weights(normal, slow, alone):
    return {"length": "40 ft", "rows": [{"id": 480, "within": "40 ft", "normal": normal, "slow": slow, "alone": alone}]}


NORMAL, SLOW, CLOSED = weights(52_000, 60_000, 70_000), weights(51_999, 52_000, 70_000), weights(0, 0, 0)


def add_bridges(engineer, road, count):
    labels = [label(f"{road}-{i}", road, str(i)) for i in range(count)]
    return [engineer.call("bridges/add", bridge={"label": it, "entry": NORMAL}) for it in labels]


def cut(engineer, id, to):
    engineer.call("bridges/revise", id=id, change={"was": NORMAL, "now": to}, reason="Inspected")


def get_permit(hauler, roads):
    """Its truck has 52,000 lb on three axles."""
    others = [{"id": 0, "spacing": "15 ft", "weight": 20_000}, {"id": 1, "spacing": "4 ft 6 in", "weight": 20_000}]
    entered = application([stretch(road, 0, 999) for road in roads])
    return hauler.call("applications/apply", application=entered | {"truck": {"front_weight": 12_000, "others": others}})
