#!/usr/bin/env python3
"""Starts the built service on data from the last release that had no incidents, and in which an
invitation outlasted its operator. support/earlier_release.py says how that was written.
"""
import pathlib
import re

from support import earlier_release
from support.bank import Bank, attention, entry, gap, ids_by_name, invite, join, log_in, open_bank
from support.bank import span
from support.service import call, running

LOST = [gap(1, "lost", span(1, 50))]


def write(program):
    earlier_release.use_program(program)
    for operator in ["olga", "otto"]:
        with running(operator):
            pass
    with running("oona"):
        bank = open_bank()
        olga, otto, oona = bank.operator, log_in("otto"), log_in("oona")
        invite(olga, "ida")
        inviters = {"eva": olga, "zoe": otto, "ida": oona}
        codes = {name: invite(operator, name)["code"] for name, operator in inviters.items()}

        for server, boot in [("db", entry(1, 50, "open")), ("old", entry(1, 0, "final"))]:
            bank.enroll(server)
            bank.check_in(server, [boot])
        bank.retire("old", 200)
        statement = call(bank.ann, "/servers/old/statement")

        ids = ids_by_name(oona)
        call(oona, f"/people/{ids['olga']}", None, 204, "DELETE")

    earlier_release.save()
    return {"codes": codes, "otto": ids["otto"], "statement": statement}


def ended_invitations(action=lambda: None):
    """Whose codes a run of the service ends. The saved codes expire a week after they were written,
    so only the log can show that the others were left alone."""
    with open("log", "w") as log, running("oona", log):
        action()
    return re.findall(r"(\w+)\W* needs a new invitation", pathlib.Path("log").read_text())


@earlier_release.restored()
def check(facts):
    assert ended_invitations() == ["eva"]
    assert ended_invitations() == []
    with running("oona"):
        bank = Bank({}, operator="oona")
        join(facts["codes"]["eva"], 403)
        join(invite(bank.operator, "eva")["code"])

        urs = bank.urs
        assert [server["snoozed_until"] for server in call(urs, "/servers")["items"]] == [None] * 2
        bank.snooze("old")
        assert call(urs, "/servers/old/statement") == {**facts["statement"], "incidents": []}
        assert call(urs, "/servers/db/findings")["findings"] == LOST
        assert [name for name, _ in attention(urs, "reason=open_findings")] == ["db"]
        assert bank.report_incident("db")["findings"] == LOST
        bank.approve_incident("db", 1)
        assert attention(urs, "reason=open_findings") == []

    def remove_otto():
        call(log_in("oona"), f"/people/{facts['otto']}", None, 204, "DELETE")
        join(facts["codes"]["zoe"], 403)

    assert ended_invitations(remove_otto) == ["zoe"]


earlier_release.main(write, check)
