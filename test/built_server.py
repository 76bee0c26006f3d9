"""What the scripts share: starting the built server, and calling it as the page would."""
import contextlib
import http.cookiejar
import json
import os
import pathlib
import shutil
import subprocess
import time
import urllib.request
import uuid

URL = os.environ["URL"]


class Guest:
    def __init__(self):
        cookies = urllib.request.HTTPCookieProcessor(http.cookiejar.CookieJar())
        self.browser = urllib.request.build_opener(cookies)

    def call(self, export, **arguments):
        headers = {
            "Content-Type": "application/json",
            "Idempotency-Key": str(uuid.uuid4()),
            "Origin": URL,
        }
        body = json.dumps(arguments).encode()
        request = urllib.request.Request(f"{URL}/_calls/{export}", body, headers)
        with self.browser.open(request, timeout=30) as reply:
            return json.load(reply)


def signed_in(username):
    guest = Guest()
    guest.call("account/sign_in", username=username, password="a-password")
    return guest


def wait_for_server():
    for _ in range(300):
        try:
            return urllib.request.urlopen(f"{URL}/healthz", timeout=5).close()
        except OSError:
            time.sleep(0.1)
    raise SystemExit("the server didn't start")


@contextlib.contextmanager
def running():
    server = subprocess.Popen([os.environ["PROGRAM"]], stderr=subprocess.DEVNULL)
    try:
        wait_for_server()
        yield
    finally:
        server.terminate()
        server.wait()


@contextlib.contextmanager
def older_party(script, *usernames):
    """Runs the server on a copy of the data folder that's named after this script.

    Gives its party's id, and then each of these guests, signed in.
    """
    shutil.copytree(pathlib.Path(script).with_suffix(""), "data")
    with running():
        guests = [signed_in(username) for username in usernames]
        yield guests[0].call("parties/mine")[0]["id"], *guests
