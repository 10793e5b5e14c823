#!/usr/bin/env python3
"""Takes the built service through one server's life at the largest sizes that it allows."""
from support.bank import ARCHIVES, BOOTS, HOLES, RECORDS, attention, entry, open_bank, singles, span
from support.service import call, running


def retire_the_largest_server(bank):
    """Returns the statement."""
    urs = bank.urs
    bank.enroll("db")

    # In boot 1, every archive has the most holes. Only the first two have the same records.
    for i in range(ARCHIVES):
        bank.register(f"a{i}")
        bank.confirm(f"a{i}", "db", 1, singles(32 * n + 2 * max(i, 1) for n in range(HOLES + 1)))

    # The most ranges that fit in a check-in, all to be resent to every archive.
    held = singles(range(1, 130_000, 2))
    for _ in range(2):
        orders = bank.check_in("db", [entry(1, RECORDS, "open", held)])["boots"][0]
    assert [order["records"] for order in orders["resend"]] == [held] * ARCHIVES

    # The most boots, each with the most records.
    boots = [entry(number, RECORDS, "open", span(1, RECORDS)) for number in range(1, BOOTS + 1)]
    for _ in range(2):
        orders = bank.check_in("db", boots)["boots"]
    assert len(orders) == BOOTS and len(orders[0]["erase"]) == HOLES + 1
    assert call(urs, "/servers/db/custody")["tally"]["pending"] == BOOTS * RECORDS - HOLES - 1
    assert bank.retire("db", 409)["error"] == "records_outstanding"

    assert attention(urs) == [("db", ["open_findings", "overdue"])]
    bank.snooze("db")
    assert attention(urs) == [("db", ["open_findings", "overdue"])]
    assert attention(urs, "reason=overdue") == []
    call(urs, "/servers/db/snooze", None, 204, "DELETE")

    bank.write_off("db")
    bank.report_incident("db")
    assert attention(urs) == [("db", ["open_findings", "awaiting_decision"])]
    assert len(call(urs, "/servers/db/incidents")["items"]) == 1
    bank.approve_incident("db", 1)
    assert attention(urs) == []

    bank.retire("db", 202)
    bank.explain("db")
    assert len(call(urs, "/servers/db/explanations")["items"]) == 1
    bank.approve("db", 1)

    statement = call(urs, "/servers/db/statement")
    archived, pending = HOLES + 1, (ARCHIVES - 2) * (HOLES + 1)
    lost = BOOTS * RECORDS - archived - pending
    tally = {"known": BOOTS * RECORDS, "archived": archived, "pending": pending, "lost": lost}
    assert statement["custody"]["tally"] == tally
    assert statement["incidents"] == [1] and attention(urs) == []
    return statement


with running(then_kill=True):
    bank = open_bank()
    statement = retire_the_largest_server(bank)
with running():
    assert call(bank.urs, "/servers/db/statement") == statement
