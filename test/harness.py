"""What the Python scripts in test/ and slow/ share. It has no #! line, so it isn't run as a test."""
import http.client
import json
import os
import pathlib
import subprocess
import threading
import time
import zipfile

PASSWORD = "a long password"
EVERY_ROLE = {"roles": ["producer", "engineer", "performer"]}


class Server:
    """The built program, which runs for as long as a `with` block does.

    `admin` is its ADMIN_NAME, if it has one. Every account's password is PASSWORD.
    """

    def __init__(self, admin=None, program=None, port=None, data=None, shows_log=True):
        self.admin = admin
        self.program = program or os.environ["PROGRAM"]
        self.port = port or os.environ["PORT"]
        self.data = data
        self.shows_log = shows_log
        self.headers = {"content-type": "application/json"}

    def __enter__(self):
        self.start()
        return self

    def __exit__(self, *_):
        self.kill()

    def start(self):
        settings = {"PORT": self.port}
        if self.data:
            settings["DATA"] = self.data
        if self.admin:
            settings |= {"ADMIN_NAME": self.admin, "ADMIN_PASSWORD": PASSWORD}

        log = None if self.shows_log else subprocess.DEVNULL
        self.process = subprocess.Popen([self.program], env=settings, stdout=subprocess.PIPE, stderr=log)
        self.thread = threading.local()
        assert self.process.stdout.readline(), "the server didn't start"

    def kill(self):
        self.process.kill()
        self.process.wait()

    def restart(self, admin=None):
        self.kill()
        self.admin = admin or self.admin
        self.start()

    def connection(self):
        """Each thread keeps one, but not through a pause, in which the server may close it."""
        now = time.monotonic()
        if not hasattr(self.thread, "connection") or now - self.thread.used_at > 1:
            self.thread.connection = http.client.HTTPConnection("127.0.0.1", self.port, timeout=60)
        self.thread.used_at = now
        return self.thread.connection

    def call(self, method, path, body=None, status=200):
        """Returns the reply's JSON, once it has checked the status."""
        connection = self.connection()
        connection.request(method, path, None if body is None else json.dumps(body), self.headers)
        response = connection.getresponse()
        reply = response.read()
        assert response.status == status, (method, path, response.status, reply[:500])
        return json.loads(reply or "null")

    def log_in(self, name="admin"):
        """Makes later calls as this person, and returns their id."""
        login = self.call("POST", "/login", {"name": name, "password": PASSWORD})
        self.headers["authorization"] = f"Bearer {login['token']}"
        return login["id"]

    def log_in_with_every_role(self):
        admin_id = self.log_in()
        self.call("PUT", f"/people/{admin_id}/roles", EVERY_ROLE)
        return admin_id


def unpack_old_data(name):
    """Puts an earlier build's data in data/, and returns what that build showed of it, by path."""
    folder = pathlib.Path(__file__).parent / "old_data" / name
    zipfile.ZipFile(folder / "data.zip").extractall("data")
    return json.loads((folder / "replies.json").read_bytes(), object_hook=with_first_revision)


def with_first_revision(shown):
    """Those builds had no revisions, and a review that they stored is now shown as revision 1."""
    is_review = "parts" in shown
    return {"revision": 1} | shown if is_review else shown
