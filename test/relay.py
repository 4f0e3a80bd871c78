"""A mail relay that can refuse one hauler's address, or be slow for everyone."""
import collections, email, email.policy, os, re, socketserver, threading, time


class Session(socketserver.StreamRequestHandler):
    def handle(self):
        self.say("220 relay")
        for line in self.rfile:
            command, reply = line[:4].upper(), "250 ok"
            if command == b"RCPT":
                name = re.search(r"<(.*)@", line.decode())[1]
                if name in self.server.refused:
                    reply = "550 5.1.1 no such user"
            elif command == b"DATA":
                self.say("354 go on")
                self.server.take(name, b"".join(iter(self.rfile.readline, b".\r\n")))
            elif command == b"QUIT":
                return self.say("221 bye")
            self.say(reply)

    def say(self, reply):
        self.wfile.write(f"{reply}\r\n".encode())


class Relay(socketserver.ThreadingTCPServer):
    """Use it in a `with`, and start the desk with its `settings`. `refused` has the names whose mail it won't take."""

    allow_reuse_address = daemon_threads = True
    request_queue_size = 128

    def __init__(self):
        super().__init__(("127.0.0.1", int(os.environ["PORT"]) + 1), Session)
        self.refused, self.seconds_each, self.subjects = set(), 0, collections.defaultdict(set)
        self.settings = dict(SMTP="%s:%d" % self.server_address, MAIL_FROM="app@example.com", SITE_URL="https://app.example")
        threading.Thread(target=self.serve_forever, daemon=True).start()

    def __exit__(self, *failure):
        self.shutdown()
        self.server_close()

    def take(self, name, sent):
        time.sleep(self.seconds_each)
        mail = email.message_from_bytes(sent, policy=email.policy.default)
        self.subjects[name].add(mail["subject"])
        with open("server.log", "a") as log:  # That's where `invited` looks for its link.
            log.write(mail.get_content())

    def expect_suspensions(self, permits, seconds):
        """`permits` has the holder's name and the number of each."""
        start = time.monotonic()
        while missing := [it for it in permits if f"Permit {it[1]} is suspended" not in self.subjects[it[0]]]:
            assert time.monotonic() - start < seconds, f"{len(missing)} of {len(permits)} suspensions weren't mailed"
            time.sleep(0.1)
        print(f"{len(permits)} suspensions: {time.monotonic() - start:.1f} s")
