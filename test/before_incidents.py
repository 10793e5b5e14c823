#!/usr/bin/env python3
"""Starts the built service on data from the last release that had no incidents, and in which an
invitation outlasted its operator.

That release wrote test/before_incidents/, as the PROGRAM of `before_incidents.py --write`.
"""
import json
import pathlib
import re
import shutil
import sys

from support.bank import Bank, attention, entry, gap, ids_by_name, invite, join, log_in, open_bank
from support.bank import span
from support.service import call, running

EARLIER = pathlib.Path(__file__).resolve().parent / "before_incidents"
LOST = [gap(1, "lost", span(1, 50))]


def write():
    for operator in ["olga", "otto"]:
        with running(operator):
            pass
    with running("oona"):
        bank = open_bank()
        olga, otto, oona = bank.operator, log_in("otto"), log_in("oona")
        invite(olga, "ida")
        inviters = {"eva": olga, "zoe": otto, "ida": oona}
        codes = {name: invite(operator, name)["code"] for name, operator in inviters.items()}

        for server, boot in [("db", entry(1, 50, "open")), ("old", entry(1, 0, "final"))]:
            bank.enroll(server)
            bank.check_in(server, [boot])
        bank.retire("old", 200)
        statement = call(bank.ann, "/servers/old/statement")

        ids = ids_by_name(oona)
        call(oona, f"/people/{ids['olga']}", None, 204, "DELETE")

    shutil.copytree("data", EARLIER / "data", ignore=shutil.ignore_patterns("state.room"))
    facts = {"codes": codes, "otto": ids["otto"], "statement": statement}
    (EARLIER / "facts.json").write_text(json.dumps(facts, indent=2) + "\n")


def ended_invitations(action=lambda: None):
    """Whose codes a run of the service ends. The saved codes expire a week after they were written,
    so only the log can show that the others were left alone."""
    with open("log", "w") as log, running("oona", log):
        action()
    return re.findall(r"(\w+)\W* needs a new invitation", pathlib.Path("log").read_text())


def check():
    facts = json.loads((EARLIER / "facts.json").read_text())
    shutil.copytree(EARLIER / "data", "data")

    assert ended_invitations() == ["eva"]
    assert ended_invitations() == []
    with running("oona"):
        bank = Bank({}, operator="oona")
        join(facts["codes"]["eva"], 403)
        join(invite(bank.operator, "eva")["code"])

        urs = bank.urs
        assert [server["snoozed_until"] for server in call(urs, "/servers")["items"]] == [None] * 2
        bank.snooze("old")
        assert call(urs, "/servers/old/statement") == {**facts["statement"], "incidents": []}
        assert call(urs, "/servers/db/findings")["findings"] == LOST
        assert [name for name, _ in attention(urs, "reason=open_findings")] == ["db"]
        assert bank.report_incident("db")["findings"] == LOST
        bank.approve_incident("db", 1)
        assert attention(urs, "reason=open_findings") == []

    def remove_otto():
        call(log_in("oona"), f"/people/{facts['otto']}", None, 204, "DELETE")
        join(facts["codes"]["zoe"], 403)

    assert ended_invitations(remove_otto) == ["zoe"]


write() if sys.argv[1:] == ["--write"] else check()
