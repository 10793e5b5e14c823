#!/usr/bin/env python3
"""Starts the built service on data from the last release in which keys outlasted a person's job.

That release wrote test/earlier_data/, as the PROGRAM of `earlier_data.py --write`.
"""
import contextlib
import json
import pathlib
import shutil
import sys

from largest import PASSWORD, call, hire, log_in, start

EARLIER = pathlib.Path(__file__).resolve().parent / "earlier_data"
SIGNED = {"password": PASSWORD}
SIGNED_OFF = {"boots": [{"boot": 1, "produced": 0, "ending": "final", "held": []}]}

# Whether the latest key of each server should work.
WORKS = {
    "kept": True,
    "handed": False,
    "handed-back": False,
    "renewed": True,
    "left": False,
    "demoted": False,
    "reinstated": True,
    "revived": True,
}


@contextlib.contextmanager
def running(operator="olga", log=None):
    service = start(operator, log)
    try:
        yield
    finally:
        service.terminate()
        service.wait()


def write():
    keys = {}
    with running("otto"):
        pass
    with running():
        olga = log_in("olga")
        ann, bo, cy, di = (hire(olga, name, "administrator") for name in ["ann", "bo", "cy", "di"])
        hire(olga, "urs", "auditor")

        def issue_key(server, person):
            keys[server] = call(person[1], f"/servers/{server}/key", SIGNED, 201)["key"]

        def hand_over(server, person):
            call(olga, f"/servers/{server}/administrator", {"administrator": person[0]}, 200, "PUT")

        def give_role(person, role):
            call(olga, f"/people/{person[0]}/role", {"role": role}, 200, "PUT")

        for server in WORKS:
            person = {"left": cy, "demoted": di, "reinstated": di}.get(server, ann)
            call(olga, "/servers", {"name": server, "administrator": person[0]}, 201)
            issue_key(server, person)

        hand_over("kept", ann)
        give_role(ann, "administrator")
        for server in ["handed", "handed-back", "renewed"]:
            hand_over(server, bo)
        hand_over("handed-back", ann)
        issue_key("renewed", bo)
        call(olga, f"/people/{cy[0]}", None, 204, "DELETE")
        give_role(di, "auditor")
        give_role(di, "administrator")
        issue_key("reinstated", di)

        call(ann[1], "/servers/revived/write-off", {}, 204)
        for server in WORKS:
            call(keys[server], f"/servers/{server}/check-ins", SIGNED_OFF)

        for archive, operator in [("basel", olga), ("geneva", log_in("otto"))]:
            call(olga, "/archives", {"name": archive}, 201)
            keys[archive] = call(operator, f"/archives/{archive}/key", SIGNED, 201)["key"]
        history = call(olga, "/history?limit=200")["items"]

    # state.room is only disk space that the store keeps in reserve.
    shutil.copytree("data", EARLIER / "data", ignore=shutil.ignore_patterns("state.room"))
    facts = {"keys": keys, "history_size": len(history)}
    (EARLIER / "facts.json").write_text(json.dumps(facts, indent=2) + "\n")


def check():
    facts = json.loads((EARLIER / "facts.json").read_text())
    keys = facts["keys"]
    shutil.copytree(EARLIER / "data", "data")

    for _ in range(2):
        with running():
            urs = log_in("urs")
            assert len(call(urs, "/history?limit=200")["items"]) == facts["history_size"]
            people = call(urs, "/people")["items"]
            operators = {one["name"]: one["id"] for one in people if one["role"] == "operator"}
            assert sorted(operators) == ["olga", "otto"]
            assert [archive["has_key"] for archive in call(urs, "/archives")["items"]] == [True] * 2
            servers = call(urs, "/servers")["items"]
            assert {server["name"]: server["has_key"] for server in servers} == WORKS
            for server, works in WORKS.items():
                status = 200 if works else 401
                call(keys[server], f"/servers/{server}/check-ins", SIGNED_OFF, status)

    with running():
        ann = log_in("ann")
        assert call(ann, "/servers/revived/retirement", {}, 202)["gaps"] == []
        call(ann, "/servers/kept/retirement", {}, 200)

        call(log_in("otto"), f"/people/{operators['olga']}", None, 204, "DELETE")
        receipt = {"server": "revived", "boot": 1, "records": [{"first": 1, "last": 1}]}
        call(keys["basel"], "/archives/basel/receipts", receipt, 401)
        call(keys["geneva"], "/archives/geneva/receipts", receipt, 204)

    with running():
        call(None, "/login", {"name": "olga", **SIGNED}, 403)


if __name__ == "__main__":
    write() if sys.argv[1:] == ["--write"] else check()
