"""What the scripts share: the built server, and clients that call it."""
import contextlib, http.client, json, os, re, subprocess, tempfile, time, uuid

PASSWORD = "a long enough password"


def until(find):
    for _ in range(600):
        if found := find():
            return found
        time.sleep(0.05)
    raise TimeoutError(open("server.log").read()[-1000:])


class Client:
    def __init__(self):
        self.connection = http.client.HTTPConnection("127.0.0.1", int(os.environ["PORT"]))
        self.cookie, self.last_used = "", 0

    def is_up(self):
        try:
            self.connection.connect()
            return True
        except ConnectionRefusedError:
            return False

    def call(self, export, **arguments):
        if time.monotonic() - self.last_used > 1:
            self.connection.close()  # The server may have, while a script was busy with its browser.
        headers = {
            "Content-Type": "application/json",
            "Idempotency-Key": str(uuid.uuid4()),
            "Cookie": self.cookie,
        }
        self.connection.request("POST", f"/_calls/{export}", json.dumps(arguments), headers)
        reply = self.connection.getresponse()
        body = reply.read()
        self.last_used = time.monotonic()
        assert reply.status == 200, (export, reply.status, body)
        self.cookie = reply.getheader("Set-Cookie", self.cookie).split(";")[0]
        return json.loads(body)


def signed_in(name):
    client = Client()
    client.call("account/sign_in", email=f"{name}@example.com", password=PASSWORD)
    return client


@contextlib.contextmanager
def server():
    """Runs the built program with no data yet. Its admin is the surveyor Sue."""
    settings = dict(ADMIN_NAME="Sue", ADMIN_EMAIL="sue@example.com", ADMIN_PASSWORD=PASSWORD, SMTP="log")
    settings["DATA"] = tempfile.mkdtemp(dir=os.getcwd())
    with open("server.log", "w") as log:
        process = subprocess.Popen(os.environ["PROGRAM"], env=os.environ | settings, stdout=log, stderr=log)
    try:
        until(Client().is_up)
        yield
    finally:
        process.terminate()
        process.wait()


def invite_tom(name="Tom"):
    signed_in("sue").call("people/invite", name=name, email="tom@example.com", role="trainee")
    code = until(lambda: re.search(r"/reset#([\w-]+)", open("server.log").read()))[1]
    Client().call("reset/set_password", code=code, password=PASSWORD)
    return signed_in("tom")


class Book:
    """Sue sets out a loop, whose `heights` are by name and in walking order, and issues it to Tom."""

    def __init__(self, sue, tom, title, heights, leg_allowance=3):
        points = [dict(id=i, name=name, description="By the wall", height=heights[name]) for i, name in enumerate(heights)]
        self.plan = dict(title=title, instructions="", closing_allowance=8, leg_allowance=leg_allowance, points=points)
        self.loop_id = sue.call("loops/add", plan=self.plan)
        tom_id = next(it["id"] for it in sue.call("people/list") if it["email"] == "tom@example.com")
        sue.call("issuing/issue", loop_id=self.loop_id, trainee_ids=[tom_id], due="2099-12-31")
        self.sue, self.tom, self.id, self.entry_count = sue, tom, tom.call("covers/mine")[0]["id"], 0

    def write(self, export, **arguments):
        writer = self.sue if export in ["order_again", "accept"] else self.tom
        writer.call(f"entries/{export}", seen=dict(id=self.id, entry_count=self.entry_count), **arguments)
        self.entry_count += 1

    def run(self, leg, pairs):
        """Writes each pair of back and forward readings. All but the last go to change points."""
        for number, (back, fore) in enumerate(pairs, 1):
            self.write("record", leg=leg, back=back, fore=fore, to="mark" if number == len(pairs) else "change_point")

    def measure_and_sign(self, runs):
        for leg, pairs in enumerate(runs):
            self.run(leg, pairs)
        self.write("sign", remark="")
