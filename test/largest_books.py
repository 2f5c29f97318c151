#!/usr/bin/env python3
"""Writes the largest books through the built server, and checks that each opens within a second.

Both have 40 legs of 20 setups. One has 200 corrections, and the other has 200 fresh starts, each of
which crosses out 20 more setups.
"""
import http.client, json, os, re, subprocess, time, uuid

LEGS, SETUPS, CORRECTIONS = 40, 20, 200
PASSWORD = "a long enough password"


def until(find):
    for _ in range(600):
        if found := find():
            return found
        time.sleep(0.05)
    raise TimeoutError(open("server.log").read())


class Client:
    def __init__(self):
        self.connection = http.client.HTTPConnection("127.0.0.1", int(os.environ["PORT"]))
        self.cookie = ""

    def is_up(self):
        try:
            self.connection.connect()
            return True
        except ConnectionRefusedError:
            return False

    def call(self, export, **arguments):
        headers = {
            "Content-Type": "application/json",
            "Idempotency-Key": str(uuid.uuid4()),
            "Cookie": self.cookie,
        }
        self.connection.request("POST", f"/_calls/{export}", json.dumps(arguments), headers)
        reply = self.connection.getresponse()
        body = reply.read()
        assert reply.status == 200, (export, reply.status, body)
        self.cookie = reply.getheader("Set-Cookie", self.cookie).split(";")[0]
        return json.loads(body)


def signed_in(name):
    client = Client()
    client.call("account/sign_in", email=f"{name}@example.com", password=PASSWORD)
    return client


class Book:
    """A book for a level loop, in which each setup is out by +1 mm."""

    def __init__(self, tom):
        sue = signed_in("sue")
        points = [dict(id=i, name=f"P{i}", description="", height="1.000") for i in range(LEGS)]
        plan = dict(title="Long", instructions="", closing_allowance=8, leg_allowance=3, points=points)
        tom_id = next(it["id"] for it in sue.call("people/list") if it["name"] == "Tom")
        sue.call("issuing/issue", loop_id=sue.call("loops/add", plan=plan), trainee_ids=[tom_id], due=None)
        self.tom, self.id, self.entry_count = tom, tom.call("covers/mine")[0]["id"], 0

    def write(self, export, **arguments):
        seen = dict(id=self.id, entry_count=self.entry_count)
        self.tom.call(f"entries/{export}", seen=seen, **arguments)
        self.entry_count += 1

    def run(self, leg):
        for setup in range(SETUPS):
            to = "mark" if setup == SETUPS - 1 else "change_point"
            self.write("record", leg=leg, back=1501, fore=1500, to=to)

    def sign_and_open(self, readings, closing_error):
        self.write("sign", remark="")
        for person in [self.tom, signed_in("sue")]:
            start = time.monotonic()
            opened = person.call("books/one", id=self.id)
            seconds = time.monotonic() - start
            print(f"{self.entry_count} entries opened in {seconds * 1000:.0f} ms")
            assert seconds < 1
            assert json.dumps(opened["legs"]).count('"reading"') == readings
            assert opened["report"]["closing_error"] == closing_error
            levels = [level for leg in opened["levels"]["legs"] for level in leg]
            assert len(levels) == LEGS * SETUPS
            assert levels[-1]["height"] - opened["levels"]["start"] == closing_error
            assert {leg["allowance"] for leg in opened["report"]["legs"]} == {13}


def write_books():
    until(Client().is_up)
    signed_in("sue").call("people/invite", name="Tom", email="tom@example.com", role="trainee")
    code = until(lambda: re.search(r"/reset#([\w-]+)", open("server.log").read()))[1]
    Client().call("reset/set_password", code=code, password=PASSWORD)
    tom, reason = signed_in("tom"), "Misread. " * 22

    corrected = Book(tom)
    for leg in range(LEGS):
        corrected.run(leg)
        for setup in range(CORRECTIONS // LEGS):
            corrected.write("correct", leg=leg, setup=setup, side="back", reading=1500, reason=reason)
    corrected.sign_and_open(readings=1800, closing_error=600)

    restarted = Book(tom)
    for leg in range(LEGS):
        restarted.run(leg)
        for _ in range(CORRECTIONS // LEGS):
            restarted.write("start_again", leg=leg, reason=reason)
            restarted.run(leg)
    restarted.sign_and_open(readings=9600, closing_error=800)


if __name__ == "__main__":
    settings = dict(ADMIN_NAME="Sue", ADMIN_EMAIL="sue@example.com", ADMIN_PASSWORD=PASSWORD, SMTP="log")
    with open("server.log", "w") as log:
        server = subprocess.Popen(os.environ["PROGRAM"], env=os.environ | settings, stdout=log, stderr=log)
    try:
        write_books()
    finally:
        server.terminate()
        server.wait()
