#!/usr/bin/env python3
# Sends the built server the costliest things that one account can, and checks that it stays quick.
# A scene can't, since its clock stands still while the server computes.
import contextlib, datetime, email, email.policy, http.client, itertools, json, os, queue
import socketserver, subprocess, sys, tempfile, threading, time, uuid

PORT = int(os.environ["PORT"])
codes = queue.Queue()


class MailRelay(socketserver.StreamRequestHandler):
    """Takes every mail, and keeps the codes to join."""

    def handle(self):
        # The server may be sending when it's stopped.
        with contextlib.suppress(ConnectionError):
            self.converse()

    def converse(self):
        self.wfile.write(b"220 ready\r\n")
        for line in self.rfile:
            if line.startswith(b"DATA"):
                self.wfile.write(b"354 go on\r\n")
                text = b"".join(itertools.takewhile(lambda part: part != b".\r\n", self.rfile))
                mail = email.message_from_bytes(text, policy=email.policy.default)
                if mail["subject"] == "Your code to join":
                    codes.put(mail.get_content().split()[0])
            self.wfile.write(b"221 bye\r\n" if line.startswith(b"QUIT") else b"250 ok\r\n")


class Skipper:
    def __init__(self, name):
        self.connection = http.client.HTTPConnection("127.0.0.1", PORT, timeout=60)
        self.cookie = ""
        login = dict(email=f"{name}@example.com", password="a-password")
        if name == "admin":
            self.send("account/sign_in", **login)
        else:
            self.send("account/join", name=name, boat="", code=None, **login)
            self.send("account/join", name=name, boat="", code=codes.get(timeout=30), **login)
        self.today = datetime.date.fromisoformat(self.send("account/me")["today"])

    def post(self, export, **arguments):
        headers = {
            "content-type": "application/json",
            "cookie": self.cookie,
            "idempotency-key": uuid.uuid4().hex,
            "origin": f"http://127.0.0.1:{PORT}",
        }
        self.connection.request("POST", f"/_calls/{export}", json.dumps(arguments), headers)
        reply = self.connection.getresponse()
        self.cookie = reply.getheader("set-cookie", self.cookie).split(";")[0]
        return reply.status, reply.read()

    def send(self, export, **arguments):
        status, body = self.post(export, **arguments)
        assert status < 300, f"{export} got {status}: {body[:200]}"
        return json.loads(body or "null")

    def add_bay(self, name):
        return self.send("anchorages/add", details=dict(name=name, island="union", about=""))

    def ask(self, bay, text="Rolly?"):
        return self.send("questions/ask", anchorage_id=bay, topic="swell", text=text, arriving=None)

    def try_to_log(self, bay, arrived_days_ago, left_days_ago):
        arrived = self.today - datetime.timedelta(arrived_days_ago)
        departed = self.today - datetime.timedelta(left_days_ago)
        dates = dict(arrived=str(arrived), departed=str(departed))
        return self.post("visits/add", anchorage_id=bay, dates=dates)[0] == 200

    def month_at(self, bay, months_ago):
        """A trip of the most stops that there can be."""
        first_day = self.today - datetime.timedelta(30 * months_ago)
        return dict(first_day=str(first_day), stops=[dict(anchorage_id=bay, nights=1)] * 30)

    def time(self, export, **arguments):
        """The best of five tries in milliseconds, so that a busy machine doesn't count."""
        times = []
        while len(times) < 5 and sum(times) < 5000:
            start = time.monotonic()
            status, _ = self.post(export, **arguments)
            times.append(1000 * (time.monotonic() - start))
            assert status < 500, f"{export} got {status}"
        return min(times)


def expect_at_most(limit, milliseconds, what):
    if milliseconds > limit:
        sys.exit(f"{what} took {milliseconds:.0f} ms, and should take at most {limit:.0f}")


def fill_the_board(bay):
    for number in range(10):
        asker = Skipper(f"asker{number}")
        for _ in range(100):
            asker.send("questions/settle", id=asker.ask(bay, "a" * 399 + "?"))


def queries_that_take(text):
    """Each text that a query takes. Add any new one."""
    return [
        ("a search", "board/page", dict(filter=dict(search=text), before=None)),
        ("a filter's bay", "board/page", dict(filter=dict(anchorage_id=text), before=None)),
        ("a cursor", "board/page", dict(filter={}, before=text)),
        ("a latest word's bay", "board/latest_word", dict(anchorage_id=text)),
        ("an anchorage's id", "anchorages/one", dict(id=text)),
        ("a last known visit's bay", "anchorages/last_known_visit", dict(id=text)),
        ("a thread's id", "questions/thread", dict(id=text)),
        ("the id for a thread's addresses", "moderation/addresses", dict(question_id=text)),
    ]


def check_long_arguments():
    """Whether it's answered or refused, no argument costs much more than a plain search."""
    eve = Skipper("admin")  # so that she may send every query
    fill_the_board(eve.add_bay("Chatham"))
    usual = eve.time("board/page", filter=dict(search="z"), before=None)
    for size in [100, 1_000, 10_000, 100_000, 1_800_000]:
        for piece in ["z", "a ", "é", "a é "]:
            text = piece * (size // len(json.dumps(piece)[1:-1]) - 1) + "z"
            for what, export, arguments in queries_that_take(text):
                took = eve.time(export, **arguments)
                expect_at_most(3 * usual + 100, took, f"{what} of {size} bytes of '{piece}'")


def check_long_logs():
    """However someone fills their log, another skipper's screens cost what they did before."""
    bo, cy, di = (Skipper(name) for name in ["bo", "cy", "di"])
    busy = bo.add_bay("Clifton")
    for skipper in [bo, cy, di]:
        assert skipper.try_to_log(busy, 9, 7)

    screens = [
        ("inbox/count", {}),
        ("inbox/list", {}),
        ("questions/thread", dict(id=bo.ask(busy))),
        ("board/page", dict(filter={}, before=None)),
        ("anchorages/dated_list", {}),
    ]
    for number, (is_busy, is_daily) in enumerate(itertools.product([True, False], repeat=2)):
        mal, accomplice = Skipper(f"mal{number}"), Skipper(f"accomplice{number}")
        bay = busy if is_busy else mal.add_bay(f"Empty {number}")
        for asker in [mal, accomplice] * 10:
            asker.ask(bay)

        usual = [bo.time(export, **arguments) for export, arguments in screens]
        for days in range(3000):
            is_logged = mal.try_to_log(bay, days, days if is_daily else 0)
            assert is_logged or not is_daily, "a visit on every day for years is allowed"

        log = "visits " + ("on every day" if is_daily else "that all end today")
        log += " at a busy bay" if is_busy else " at an empty bay"
        for (export, arguments), before in zip(screens, usual):
            expect_at_most(3 * before + 5, bo.time(export, **arguments), f"{export}, after {log},")


def check_long_trips():
    """Every other save waits for a trip, so it costs the same however long the log is."""
    gus, hal = Skipper("gus"), Skipper("hal")
    bay = gus.add_bay("Saline")
    refused_at_the_end = gus.month_at(bay, 1)
    refused_at_the_end["stops"][-1] = dict(anchorage_id=bay, nights=9)
    usual = gus.time("trips/add", trip=refused_at_the_end)
    for months_ago in range(2, 502):
        gus.send("trips/add", trip=gus.month_at(bay, months_ago))
    took = gus.time("trips/add", trip=refused_at_the_end)
    expect_at_most(3 * usual + 20, took, "a trip, after 15,000 visits,")

    # Nor does a pass that covers all of those cost more than being the asker does.
    usual = gus.time("questions/thread", id=gus.ask(bay))
    question = hal.ask(bay)
    gus.send("inbox/pass", question_id=question)
    expect_at_most(3 * usual + 5, hal.time("questions/thread", id=question), "a thread, after a pass,")


def check_last_known_visits():
    """The list stays quick behind a long log of one's own, and thousands of the longest answers."""
    admin, ivy = Skipper("admin"), Skipper("ivy")
    admin.send("moderation/add_usual_anchorages")
    bays = [it["id"] for it in ivy.send("anchorages/list")]
    for months_ago in range(1, 301):
        ivy.send("trips/add", trip=ivy.month_at(bays[months_ago % len(bays)], months_ago + 1))

    for number in range(50):
        writer, bay = Skipper(f"writer{number}"), bays[number % len(bays)]
        assert writer.try_to_log(bay, 5, 3)
        stamp = str(writer.today - datetime.timedelta(3))
        for question in [writer.ask(bay) for _ in range(10)] * 9:
            writer.send("answers/write", question_id=question, seen_stamp=stamp, text="a" * 2000)

    assert [it["last_known_visit"] for it in ivy.send("anchorages/dated_list")] == [stamp] * len(bays)
    took = ivy.time("anchorages/dated_list")
    expect_at_most(50, took, "the list, behind 9,000 visits and 4,500 answers,")


def main():
    socketserver.ThreadingTCPServer.daemon_threads = True
    relay = socketserver.ThreadingTCPServer(("127.0.0.1", 0), MailRelay)
    threading.Thread(target=relay.serve_forever, daemon=True).start()
    with tempfile.TemporaryDirectory() as folder:
        settings = dict(
            os.environ,
            ADMIN_EMAIL="admin@example.com",
            ADMIN_PASSWORD="a-password",
            DATA=f"{folder}/data",
            SMTP=f"127.0.0.1:{relay.server_address[1]}",
            MAIL_FROM="app@example.com",
            SITE_URL="https://app.example",
        )
        server = subprocess.Popen(
            [os.environ["PROGRAM"]], env=settings, stdout=subprocess.PIPE, stderr=subprocess.DEVNULL
        )
        try:
            assert server.stdout.readline().startswith(b"ready"), "the server didn't start"
            check_long_arguments()
            check_long_logs()
            check_long_trips()
            check_last_known_visits()
        finally:
            server.kill()
            server.wait()


main()
