"""Starts the built server and calls it, for the scripts in this folder."""
import json
import os
import re
import shutil
import subprocess
import tempfile
import time
import urllib.request
from contextlib import contextmanager
from pathlib import Path

PASSWORD = "a-long-password"


class Client:
    """Someone's browser, which keeps their cookie."""

    def __init__(self):
        self.opener = urllib.request.build_opener(urllib.request.HTTPCookieProcessor())

    def call(self, export, **arguments):
        request = urllib.request.Request(
            f"{os.environ['URL']}/_calls/{export}",
            json.dumps(arguments).encode(),
            {"content-type": "application/json"},
        )
        return json.load(self.opener.open(request, timeout=30))


def signed_in(user):
    client = Client()
    client.call("account/sign_in", email=f"{user}@example.com", password=PASSWORD)
    return client


class Server:
    def __init__(self, process, log):
        self.process, self.log = process, log

    def wait_for(self, pattern):
        """Returns the pattern's first match in the log, which has the mail too."""
        deadline = time.monotonic() + 30
        while not (found := re.search(pattern, self.log.read_text())):
            assert self.process.poll() is None and time.monotonic() < deadline, self.log.read_text()
            time.sleep(0.05)
        return found

    def joined(self, name):
        player, email = Client(), f"{name}@example.com"
        player.call("account/join", name=name, email=email, password=PASSWORD)
        code = self.wait_for(f'to "{email}".*\n.*mail: +(\\S+)')[1]
        player.call("account/join", name=name, email=email, password=PASSWORD, code=code)
        return player


@contextmanager
def running(saved=None):
    """Runs on a copy of the folder `saved`, or else on a new one that has just an admin."""
    with tempfile.TemporaryDirectory() as folder:
        log, settings = Path(folder, "log"), {"DATA": f"{folder}/data", "SMTP": "log"}
        if saved:
            shutil.copytree(saved, settings["DATA"])
            settings["DATA_THERE"] = "1"
        else:
            settings |= {"ADMIN_EMAIL": "admin@example.com", "ADMIN_PASSWORD": PASSWORD}
        process = subprocess.Popen([os.environ["PROGRAM"]], env=os.environ | settings, stderr=log.open("w"))
        try:
            server = Server(process, log)
            server.wait_for("listening on")
            yield server
        finally:
            process.terminate()
            process.wait()
