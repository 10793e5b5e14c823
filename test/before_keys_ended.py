#!/usr/bin/env python3
"""Starts the built service on data from the last release in which keys outlasted a person's job.
support/earlier_release.py says how that was written.
"""
from support import earlier_release
from support.bank import SIGNED, Bank, entry, hire, ids_by_name, log_in, open_bank, span
from support.service import call, running

SIGNED_OFF = [entry(1, 0, "final")]

# Whether the latest key of each server should work.
WORKS = {
    "kept": True,
    "handed": False,
    "handed-back": False,
    "renewed": True,
    "left": False,
    "demoted": False,
    "reinstated": True,
    "revived": True,
}


def write(program):
    earlier_release.use_program(program)
    with running("otto"):
        pass
    with running():
        bank = open_bank()
        olga = bank.operator
        for name in ["bo", "cy", "di"]:
            hire(olga, name, "administrator")
        ids = ids_by_name(olga)

        def hand_over(server, name):
            call(olga, f"/servers/{server}/administrator", {"administrator": ids[name]}, 200, "PUT")

        def give_role(name, role):
            call(olga, f"/people/{ids[name]}/role", {"role": role}, 200, "PUT")

        administrators = {"left": "cy", "demoted": "di", "reinstated": "di"}
        for server in WORKS:
            bank.enroll(server, administrators.get(server, "ann"))

        hand_over("kept", "ann")
        give_role("ann", "administrator")
        for server in ["handed", "handed-back", "renewed"]:
            hand_over(server, "bo")
        hand_over("handed-back", "ann")
        bank.issue_key("renewed", log_in("bo"))
        call(olga, f"/people/{ids['cy']}", None, 204, "DELETE")
        give_role("di", "auditor")
        give_role("di", "administrator")
        bank.issue_key("reinstated", log_in("di"))

        bank.write_off("revived")
        for server in WORKS:
            bank.check_in(server, SIGNED_OFF)

        bank.register("basel")
        bank.register("geneva", key_issuer=log_in("otto"))
        history = call(olga, "/history?limit=200")["items"]

    earlier_release.save()
    return {"keys": bank.keys, "history_size": len(history)}


@earlier_release.restored()
def check(facts):
    keys = facts["keys"]
    for _ in range(2):
        with running():
            bank = Bank(keys)
            urs = bank.urs
            assert len(call(urs, "/history?limit=200")["items"]) == facts["history_size"]
            people = call(urs, "/people")["items"]
            operators = {one["name"]: one["id"] for one in people if one["role"] == "operator"}
            assert sorted(operators) == ["olga", "otto"]
            assert [archive["has_key"] for archive in call(urs, "/archives")["items"]] == [True] * 2
            servers = call(urs, "/servers")["items"]
            assert {server["name"]: server["has_key"] for server in servers} == WORKS
            for server, works in WORKS.items():
                bank.check_in(server, SIGNED_OFF, 200 if works else 401)

    with running():
        assert bank.retire("revived", 202)["gaps"] == []
        bank.retire("kept", 200)

        call(log_in("otto"), f"/people/{operators['olga']}", None, 204, "DELETE")
        bank.confirm("basel", "revived", 1, span(1, 1), 401)
        bank.confirm("geneva", "revived", 1, span(1, 1), 204)

    with running():
        call(None, "/login", {"name": "olga", **SIGNED}, 403)


earlier_release.main(write, check)
