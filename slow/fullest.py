#!/usr/bin/env python3
"""Takes the built service through the life of a server whose every boot is in every archive.
All the limits are reached at once, and each request that grows with them has to succeed.

That takes 320,000 receipts, so it's too slow for test/. Run `stet build`, and then this.
"""
import http.client
import json
import pathlib
import sys
from concurrent.futures import ThreadPoolExecutor

sys.path.insert(0, str(pathlib.Path(__file__).resolve().parents[1] / "test"))
from support.bank import ARCHIVES, BOOTS, RECORDS, SIGNED
from support.bank import attention, entry, open_bank, singles, span
from support.service import call, run_by_hand, running

PORT, SENDERS = 8190, 32


def send_receipts(archive, key, records):
    """Confirms the same records of every boot."""

    def send(first_boot):
        connection = http.client.HTTPConnection("127.0.0.1", PORT)
        headers = {"content-type": "application/json", "authorization": "Bearer " + key}
        for boot in range(first_boot, BOOTS + 1, SENDERS):
            body = json.dumps({"server": "db", "boot": boot, "records": records})
            connection.request("POST", f"/archives/{archive}/receipts", body, headers)
            reply = connection.getresponse()
            assert (reply.status, reply.read()) == (204, b""), reply.status

    with ThreadPoolExecutor(SENDERS) as pool:
        list(pool.map(send, range(1, SENDERS + 1)))


def retire_the_fullest_server(bank, copies):
    """Each record that's confirmed is in `copies` archives. Returns the statement."""
    urs = bank.urs
    bank.enroll("db")

    # Each archive has one hole in each boot, which is as many as it may have.
    for i in range(ARCHIVES):
        name = f"a{i}".ljust(100, "-")  # A report repeats the name for each boot.
        bank.register(name)
        first = RECORDS // 2 + 4 * (i // copies)
        send_receipts(name, bank.keys[name], singles([first, first + 2]))

    boots = [entry(number, RECORDS, "open", span(1, RECORDS)) for number in range(1, BOOTS + 1)]
    for _ in range(2):
        orders = bank.check_in("db", boots)["boots"]
    assert [len(boot["resend"]) for boot in orders] == [ARCHIVES] * BOOTS

    known, confirmed = BOOTS * RECORDS, BOOTS * 2 * ARCHIVES // copies
    archived = confirmed if copies > 1 else 0
    tally = {"known": known, "archived": archived, "pending": known - archived, "lost": 0}
    assert call(urs, "/servers/db/custody")["tally"] == tally

    assert attention(urs) == [("db", ["open_findings", "overdue"])]

    bank.write_off("db")
    bank.report_incident("db")
    assert attention(urs) == [("db", ["open_findings", "awaiting_decision"])]
    assert len(call(urs, "/servers/db/incidents")["items"]) == 1
    bank.approve_incident("db", 1)
    assert attention(urs) == []

    bank.retire("db", 202)
    bank.explain("db")
    call(urs, "/servers/db/explanations/1/rejection", {"comment": "Say more.", **SIGNED})
    bank.explain("db")
    assert call(urs, "/servers/db/explanations")["items"][0]["number"] == 1
    bank.approve("db", 2)

    statement = call(urs, "/servers/db/statement")
    tally.update(pending=confirmed - archived, lost=known - confirmed)
    assert statement["custody"]["tally"] == tally and not statement["has_changed"]
    assert statement["incidents"] == [1] and attention(urs) == []
    return statement


# Single copies make the most gaps, and pairs make the most ranges to resend.
for copies in map(int, sys.argv[1:] or [1, 2]):
    with run_by_hand(PORT):
        with running(then_kill=True):
            bank = open_bank()
            statement = retire_the_fullest_server(bank, copies)
        with running(then_kill=True):
            assert call(bank.urs, "/servers/db/statement") == statement
