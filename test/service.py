"""Starts the built program and calls it, for the scripts beside this file."""
import contextlib
import decimal
import http.client
import json
import os
import subprocess
import time

PASSWORD = "the admin's password"


class Service:
    def __init__(self, port, token=""):
        self.port = port
        self.token = token

    def send(self, method, path, body=None, key=None):
        """Returns the status and the JSON, whose amounts are exact."""
        connection = http.client.HTTPConnection("127.0.0.1", self.port, timeout=60)
        headers = {"content-type": "application/json"}
        if self.token:
            headers["authorization"] = f"Bearer {self.token}"
        if key:
            headers["idempotency-key"] = key
        with contextlib.closing(connection):
            connection.request(method, path, None if body is None else json.dumps(body), headers)
            reply = connection.getresponse()
            is_json = "json" in reply.getheader("content-type", "")
            text = reply.read()
        return reply.status, json.loads(text, parse_float=decimal.Decimal) if is_json else text

    def call(self, method, path, body=None, key=None):
        status, answer = self.send(method, path, body, key)
        assert status in (200, 201), (method, path, status, answer)
        return answer

    def log_in(self, name, password=PASSWORD):
        """Returns a caller of the same copy, with a new session."""
        caller = Service(self.port)
        caller.token = caller.call("POST", "/login", {"name": name, "password": password})["token"]
        return caller


@contextlib.contextmanager
def running(copy=0, admin="admin", password=PASSWORD, log=None):
    """Runs a copy of the program, with the admin logged in."""
    service = Service(int(os.environ["PORT"]) + copy)
    settings = {"PORT": str(service.port), "ADMIN_NAME": admin, "ADMIN_PASSWORD": password}
    program = subprocess.Popen([os.environ["PROGRAM"]], env=os.environ | settings, stderr=log)
    try:
        deadline = time.monotonic() + 60
        while True:
            try:
                service.call("GET", "/healthz")
                break
            except ConnectionError:
                assert program.poll() is None and time.monotonic() < deadline, "it didn't start"
                time.sleep(0.1)
        yield service.log_in(admin, password)
    finally:
        program.terminate()
        program.wait()
