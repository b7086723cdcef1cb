"""Runs the built server, and calls it."""
import http.client
import json
import os
import subprocess
import threading
import time
from concurrent.futures import ThreadPoolExecutor

# The account for each role. The folders in old_data/ have this admin too.
NAMES = {"admin": "root", "coordinator": "okello", "curator": "amina"}
PASSWORD = "a long password"


def in_parallel(function, inputs):
    with ThreadPoolExecutor(16) as pool:
        return list(pool.map(function, inputs))


def within(seconds, action):
    began = time.monotonic()
    result = action()
    assert time.monotonic() - began < seconds
    return result


def path_of(edition):
    return f"/editions/{edition['id']}"


class Server:
    """Runs on a folder of data for the length of a `with` block, which begins with the admin signed in."""

    def __init__(self, data, memory=None):
        self.data, self.memory, self.token = data, memory, None

    def __enter__(self):
        self.start()
        try:
            self.log_in("admin")
        except BaseException:
            self.kill()
            raise
        return self

    def __exit__(self, *_):
        self.kill()

    def start(self):
        env = dict(os.environ, DATA=self.data, ADMIN_NAME=NAMES["admin"], ADMIN_PASSWORD=PASSWORD)
        if self.memory:
            env["STET_MEMORY"] = self.memory
        with open("server.log", "a") as log:
            self.process = subprocess.Popen([os.environ["PROGRAM"]], env=env, stdout=subprocess.PIPE, stderr=log)
        assert self.process.stdout.readline(), "the server didn't start"
        self.per_thread = threading.local()

    def kill(self):
        """Waits for it to end, so that the next server finds the port free."""
        self.process.kill()
        self.process.wait()

    def restart(self, memory=None):
        """Kills it, and starts it on the same data. Whoever was signed in keeps their token."""
        self.kill()
        self.memory = memory or self.memory
        self.start()

    def terminate(self):
        """Asks it to stop, and returns its exit code."""
        self.process.terminate()
        return self.process.wait()

    def send(self, method, path, body=None):
        """Returns the reply's status and its body, which is parsed if it's JSON."""
        if not hasattr(self.per_thread, "connection"):
            self.per_thread.connection = http.client.HTTPConnection("127.0.0.1", int(os.environ["PORT"]))
        headers = {"content-type": "application/json"}
        if self.token:
            headers["authorization"] = f"Bearer {self.token}"
        self.per_thread.connection.request(method, path, body and json.dumps(body).encode(), headers)
        reply = self.per_thread.connection.getresponse()
        data = reply.read()
        return reply.status, json.loads(data) if "json" in reply.getheader("content-type", "") else data

    def call(self, method, path, body=None, status=200):
        """Returns the body of a reply that has to have this status."""
        got, answer = self.send(method, path, body)
        assert got == status, (method, path, got, str(answer)[:300])
        return answer

    def log_in(self, role):
        self.token = None
        self.token = self.call("POST", "/login", {"name": NAMES[role], "password": PASSWORD})["token"]

    def become(self, role):
        """Has the admin add an account, and signs in with it.

        A test that fills the memory needs this, since an admin's small saves go on into the reserve.
        """
        self.call("POST", "/staff", {"name": NAMES[role], "password": PASSWORD, "role": role}, 201)
        self.log_in(role)

    def load(self, drafts, minimums=()):
        """Saves the school gulu, and each draft under its id. Returns the saved items, in order."""
        self.call("PUT", "/schools/gulu", {"name": "Gulu", "minimums": minimums}, 201)
        return in_parallel(lambda id: self.call("PUT", f"/items/{id}", drafts[id], 201), drafts)

    def share(self, saved, sharing, status=200):
        """Changes a saved item's sharing, and confirms any recalls."""
        path = f"/items/{saved['id']}/sharing?replaces={saved['revision']}&recall=true"
        return self.call("PUT", path, {"sharing": sharing}, status)

    def assemble(self, budget, start_page=False, school="gulu", may_be_full=False):
        """Returns the new edition's summary, or None if the server `may_be_full` and says that it is."""
        began = time.monotonic()
        order = {"school": school, "budget_bytes": budget, "start_page": start_page}
        status, edition = self.send("POST", "/editions", order)
        if may_be_full and status == 507:
            return None
        assert status == 201, (order, status, edition)
        if (seconds := time.monotonic() - began) >= 1:
            print(f"{self.data}: {order} took {seconds:.1f} s")
        return edition

    def release(self, edition):
        """Returns the edition's path."""
        self.call("POST", f"{path_of(edition)}/release")
        return path_of(edition)
