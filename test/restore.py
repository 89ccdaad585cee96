#!/usr/bin/env python3
"""Backs up and restores the database by README.md's own commands, and tries to get back in."""
import pathlib
import re
import subprocess

from service import PASSWORD, Service, running

README = (pathlib.Path(__file__).resolve().parent.parent / "README.md").read_text()
SECTION = README.split("### Backups\n")[1].split("\n#")[0]
BACK_UP, RESTORE, *LATER = re.findall(r"(?:^ {4,}\S.*\n)+", SECTION, re.MULTILINE)


def run(commands):
    return subprocess.run(["sh", "-ec", commands], check=True, stdout=subprocess.PIPE, text=True).stdout


def quote_status(caller):
    return caller.send("GET", "/contracts/A/surrender-quote")[0]


# This script wipes its database, so it mustn't be given one that's in use.
assert run("""psql "$DATABASE_URL" -Atc "select count(*) from pg_tables where schemaname = 'public'" """) == "0\n"

with open("server.log", "w") as log, running(log=log) as admin:
    admin.call("POST", "/contracts", {"id": "A", "issued_on": "2019-06-15", "free_rate": 0, "schedule": []})
    ann_id, _ = [admin.call("POST", "/staff", {"name": name, "password": PASSWORD})["id"] for name in ["ann", "bo"]]
    ann, bo = admin.log_in("ann"), admin.log_in("bo")
    admin.call("POST", "/clients", {"name": "planner"})
    revoked, kept = [admin.call("POST", "/clients/1/keys", {"label": "live", "password": PASSWORD}) for _ in range(2)]

    run(BACK_UP)
    assert admin.send("DELETE", f"/staff/{ann_id}")[0] == 204
    assert admin.send("DELETE", f"/clients/1/keys/{revoked['id']}")[0] == 204

run('psql "$DATABASE_URL" -q -c "set client_min_messages = warning; drop schema public cascade; create schema public"')
run(RESTORE)

with running(admin="restorer") as restorer:
    assert [quote_status(caller) for caller in [ann, bo, admin]] == [401] * 3, "an old session works"

    removals = run(LATER[0])
    for member in re.findall(r"(\S+) was removed", removals):
        assert restorer.send("DELETE", f"/staff/{member}")[0] == 204
    for key, client in re.findall(r"key (\S+) of client (\S+) was revoked", removals):
        assert restorer.send("DELETE", f"/clients/{client}/keys/{key}")[0] == 204

with running(admin="restorer") as restorer:
    assert Service(restorer.port).send("POST", "/login", {"name": "ann", "password": PASSWORD})[0] == 401
    assert quote_status(Service(restorer.port, revoked["key"])) == 401
    assert quote_status(Service(restorer.port, kept["key"])) == 200
    assert quote_status(restorer.log_in("bo")) == 200
