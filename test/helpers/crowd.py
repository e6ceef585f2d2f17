"""Fills the built server with 500 open repairs and 30 loaners, and checks the desk."""
import http.client, json, os, random, subprocess, time

EMAIL, PASSWORD = "admin@example.com", "a-long-test-password"


class Mechanic:
    def __init__(self, port):
        self.connection = http.client.HTTPConnection("127.0.0.1", port, timeout=30)
        self.headers = {"content-type": "application/json", "origin": f"http://127.0.0.1:{port}"}
        self.call("account/sign_in", email=EMAIL, password=PASSWORD)

    def call(self, name, **arguments):
        self.connection.request("POST", f"/_calls/{name}", json.dumps(arguments), self.headers)
        reply = self.connection.getresponse()
        body = reply.read()
        assert reply.status == 200, (name, reply.status, body)
        if cookies := reply.headers.get_all("set-cookie"):
            self.headers["cookie"] = "; ".join(cookie.split(";")[0] for cookie in cookies)
        return json.loads(body)


def sign_in_once_started(port):
    for _ in range(300):
        try:
            return Mechanic(port)
        except ConnectionRefusedError:
            time.sleep(0.1)
    raise TimeoutError("the server didn't start")


def fill(mechanic):
    dice = random.Random(1)

    def load():
        return {"seats": dice.randint(0, 4), "kilos": dice.randint(1, 150)}

    for number in range(30):
        mechanic.call("loaners/add", bike={"name": f"Spare {number}", "model": "", "capacity": load()})
    for number in range(500):
        request = {"bike": "Bullitt", "problem": "x" * 1000, "need": load()}
        job_id = mechanic.call("repairs/book", customer_name=f"Rider {number}", request=request)
        change = {"was": None, "now": {"minutes": dice.randint(5, 600)}}
        mechanic.call("repairs/estimate", id=job_id, change=change)


def check(mechanic):
    started = time.monotonic()
    ranked = mechanic.call("desk/overview")["ranked"]
    print(f"The desk took {time.monotonic() - started:.3f} s.")

    rates = [step["people"] / step["minutes"] for step in ranked]
    assert len(ranked) == 500 and rates == sorted(rates, reverse=True)
    helping = [step for step in ranked if step.get("helps")]
    assert helping and len({step["helps"]["id"] for step in helping}) == len(helping)
    for step in helping:
        need, capacity = step["helps"]["request"]["need"], step["frees"]["capacity"]
        assert need["seats"] <= capacity["seats"] and need["kilos"] <= capacity["kilos"]


settings = os.environ | {"DATA": "data", "ADMIN_EMAIL": EMAIL, "ADMIN_PASSWORD": PASSWORD}
server = subprocess.Popen([os.environ["PROGRAM"]], env=settings, stderr=subprocess.DEVNULL)
try:
    admin = sign_in_once_started(int(os.environ["PORT"]))
    fill(admin)
    check(admin)
finally:
    server.kill()
    server.wait()
