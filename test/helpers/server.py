"""Runs the built server, and calls it as a mechanic."""
import contextlib, http.client, json, os, subprocess, time

EMAIL, PASSWORD = "admin@example.com", "a-long-test-password"


class Mechanic:
    def __init__(self, port):
        self.connection = http.client.HTTPConnection("127.0.0.1", port, timeout=30)
        self.headers = {"content-type": "application/json", "origin": f"http://127.0.0.1:{port}"}
        self.call("account/sign_in", email=EMAIL, password=PASSWORD)

    def call(self, name, **arguments):
        self.connection.request("POST", f"/_calls/{name}", json.dumps(arguments), self.headers)
        reply = self.connection.getresponse()
        body = reply.read()
        assert reply.status == 200, (name, reply.status, body)
        if cookies := reply.headers.get_all("set-cookie"):
            self.headers["cookie"] = "; ".join(cookie.split(";")[0] for cookie in cookies)
        return json.loads(body)


def sign_in_once_started(port):
    for _ in range(300):
        try:
            return Mechanic(port)
        except ConnectionRefusedError:
            time.sleep(0.1)
    raise TimeoutError("the server didn't start")


@contextlib.contextmanager
def running_server():
    settings = os.environ | {"DATA": "data", "ADMIN_EMAIL": EMAIL, "ADMIN_PASSWORD": PASSWORD}
    server = subprocess.Popen([os.environ["PROGRAM"]], env=settings, stderr=subprocess.DEVNULL)
    try:
        yield sign_in_once_started(int(os.environ["PORT"]))
    finally:
        server.kill()
        server.wait()
