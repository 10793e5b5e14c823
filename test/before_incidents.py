#!/usr/bin/env python3
"""Starts the built service on data from the last release that had no incidents, and in which an
invitation outlasted its operator.

That release wrote test/before_incidents/, as the PROGRAM of `before_incidents.py --write`.
"""
import json
import pathlib
import re
import shutil
import sys

from earlier_data import SIGNED, SIGNED_OFF, running
from largest import attention, call, hire, log_in, report_incident, snooze

EARLIER = pathlib.Path(__file__).resolve().parent / "before_incidents"
LOST = [{"boot": 1, "kind": "lost", "records": [{"first": 1, "last": 50}]}]


def invite(operator, name):
    return call(operator, "/people", {"name": name, "role": "auditor"}, 201)["code"]


def write():
    for operator in ["olga", "otto"]:
        with running(operator):
            pass
    with running("oona"):
        olga, otto, oona = (log_in(name) for name in ["olga", "otto", "oona"])
        ann_id, ann = hire(olga, "ann", "administrator")
        hire(olga, "urs", "auditor")
        invite(olga, "ida")
        inviters = {"eva": olga, "zoe": otto, "ida": oona}
        codes = {name: invite(operator, name) for name, operator in inviters.items()}

        loss = {"boots": [{"boot": 1, "produced": 50, "ending": "open", "held": []}]}
        for server, check_in in [("db", loss), ("old", SIGNED_OFF)]:
            call(olga, "/servers", {"name": server, "administrator": ann_id}, 201)
            key = call(ann, f"/servers/{server}/key", SIGNED, 201)["key"]
            call(key, f"/servers/{server}/check-ins", check_in)
        call(ann, "/servers/old/retirement", {})
        statement = call(ann, "/servers/old/statement")

        ids = {person["name"]: person["id"] for person in call(oona, "/people")["items"]}
        call(oona, f"/people/{ids['olga']}", None, 204, "DELETE")

    shutil.copytree("data", EARLIER / "data", ignore=shutil.ignore_patterns("state.room"))
    facts = {"codes": codes, "otto": ids["otto"], "statement": statement}
    (EARLIER / "facts.json").write_text(json.dumps(facts, indent=2) + "\n")


def ended_invitations(action=lambda: None):
    """Whose codes a run of the service ends. The saved codes expire a week after they were written,
    so only the log can show that the others were left alone."""
    with open("log", "w") as log, running("oona", log):
        action()
    return re.findall(r"(\w+)\W* needs a new invitation", pathlib.Path("log").read_text())


def check():
    facts = json.loads((EARLIER / "facts.json").read_text())
    shutil.copytree(EARLIER / "data", "data")

    def join(code, status):
        call(None, "/join", {"code": code, **SIGNED}, status)

    assert ended_invitations() == ["eva"]
    assert ended_invitations() == []
    with running("oona"):
        join(facts["codes"]["eva"], 403)
        join(invite(log_in("oona"), "eva"), 204)

        ann, urs = log_in("ann"), log_in("urs")
        assert [server["snoozed_until"] for server in call(urs, "/servers")["items"]] == [None] * 2
        snooze(urs, "old")
        assert call(urs, "/servers/old/statement") == {**facts["statement"], "incidents": []}
        assert call(urs, "/servers/db/findings")["findings"] == LOST
        assert [name for name, _ in attention(urs, "reason=open_findings")] == ["db"]
        assert report_incident(ann)["findings"] == LOST
        call(urs, "/servers/db/incidents/1/approval", SIGNED)
        assert attention(urs, "reason=open_findings") == []

    def remove_otto():
        call(log_in("oona"), f"/people/{facts['otto']}", None, 204, "DELETE")
        join(facts["codes"]["zoe"], 403)

    assert ended_invitations(remove_otto) == ["zoe"]


write() if sys.argv[1:] == ["--write"] else check()
