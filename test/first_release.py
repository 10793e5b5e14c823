#!/usr/bin/env python3
"""Starts the built service on data from the first release (72d6209), both as that left it and after
a later one (8ab3e98) has used it. support/earlier_release.py says how those two wrote it.
"""
import random
import time

from support import earlier_release
from support.bank import Bank, attention, entry, gap, open_bank, span
from support.service import call, running


def play(bank, server, steps):
    for step in steps:
        step(bank, server)


def shows(bank, server):
    """Its archived, pending and lost counts, outstanding records, findings and reasons."""
    custody = call(bank.urs, f"/servers/{server}/custody")
    return (
        [custody["tally"][count] for count in ["archived", "pending", "lost"]],
        {item["boot"]: item["records"] for item in custody["outstanding"]},
        call(bank.urs, f"/servers/{server}/findings")["findings"],
        # The saved check-ins get older with each day, so they may be silent by now.
        [reason for reason in reasons(bank, server) if reason != "silent"],
    )


def reasons(bank, server):
    return dict(attention(bank.urs, "limit=200")).get(server, [])


def check_in(*boots):
    return lambda bank, server: bank.check_in(server, boots)


def confirm(boot, first, last, archive="basel"):
    return lambda bank, server: bank.confirm(archive, server, boot, span(first, last))


def write_off(bank, server):
    bank.write_off(server)
    time.sleep(0.002)  # Saved times are in milliseconds. src/upgrade.tests has the tie.


def retire(bank, server):
    bank.retire(server, 202)


def cancel(bank, server):
    call(bank.ann, f"/servers/{server}/retirement", None, 204, "DELETE")


def retire_at_once(bank, server):
    bank.retire(server, 200)


def explain(bank, server):
    bank.explain(server, "It was switched off.")


def approve(number, refusal=None):
    def step(bank, server):
        assert bank.approve(server, number, 409 if refusal else 200).get("error") == refusal, server

    return step


def expect(*shown):
    def step(bank, server):
        assert shows(bank, server) == shown, (server, shows(bank, server))

    return step


def cases():
    """Each server's steps on the first release, on the later one, and on today's."""
    found = {}

    def add(name, earlier, receipt, today):
        found[f"{name}-receipt-first"] = (earlier + [receipt], [], today)
        found[f"{name}-receipt-later"] = (earlier, [receipt], today)
        found[f"{name}-receipt-today"] = (earlier, [], [receipt] + today)

    def loss(boot):
        return [gap(boot, "lost", span(1, 50)), gap(boot, "single_copy", span(51, 60))]

    archived = [check_in(entry(1, 10, "closed")), confirm(1, 1, 10), confirm(1, 1, 10, "geneva")]
    is_lost = expect([10, 10, 50], {}, loss(2), ["open_findings"])
    add("written-off", archived + [write_off], confirm(2, 51, 60), [is_lost, retire])

    holding = check_in(entry(1, 10, "closed", span(1, 10)))
    is_pending = expect([0, 70, 0], {1: span(1, 10), 2: span(1, 60)}, [], ["overdue"])
    add("came-back", [holding, write_off, holding], confirm(2, 51, 60), [is_pending])

    findings = loss(1) + [gap(1, "open_boot")]
    is_lost = expect([0, 10, 50], {}, findings, ["open_findings"])
    has_begun = expect([0, 15, 50], {3: span(1, 5)}, findings, ["open_findings"])
    today = [is_lost, retire, confirm(3, 1, 5), has_begun]
    add("left-out", [check_in(entry(2, 0, "final"))], confirm(1, 51, 60), today)

    # An open boot that has produced nothing shows that it was listed, unless it has a receipt.
    just_begun = check_in(entry(2, 0, "open"))
    add("just-begun", [just_begun], confirm(1, 51, 60), [is_lost])
    outstanding = {1: span(1, 60), 2: span(1, 5)}
    is_pending = expect([0, 65, 0], outstanding, [gap(1, "open_boot")], ["open_findings"])
    is_lost = expect([0, 15, 50], {2: span(1, 5)}, findings, ["open_findings"])
    today = [is_pending, just_begun, is_lost]
    add("unclear", [just_begun, confirm(2, 1, 5)], confirm(1, 51, 60), today)

    # Only today's check-ins count toward the two that a record may be missing from.
    stuck = check_in(entry(1, 0, "open"))
    is_pending = expect([0, 60, 0], {1: span(1, 60)}, [], [])
    is_lost = expect([0, 10, 50], {}, loss(1), ["open_findings"])
    today = [is_pending, stuck, is_pending, stuck, is_lost]
    found["uncounted"] = ([confirm(1, 51, 60), stuck, stuck], [], today)

    archived = [check_in(entry(1, 5, "open")), confirm(1, 1, 5), confirm(1, 1, 5, "geneva")]
    canceled = archived + [retire, explain, cancel]
    is_ended = [approve(1, "retirement_canceled"), expect([5, 0, 0], {}, [], [])]
    is_awaited = expect([5, 0, 0], {}, [], ["awaiting_decision"])
    is_next = [is_awaited, approve(1, "superseded"), approve(2)]
    for name, earlier, today in [
        ("canceled", canceled, is_ended + [retire] + is_ended + [explain] + is_next),
        ("asked-again", canceled + [retire], is_ended),
        ("signed-again", canceled + [retire, explain, retire], is_next),
    ]:
        found[f"{name}-first"] = (earlier, [], today)
        found[f"{name}-later"] = ([], earlier, today)

    # The first release needed no approval once the gaps were gone.
    signed_off = [check_in(entry(1, 5, "final")), retire_at_once]
    found["retired"] = (canceled + signed_off, [], is_ended)
    return found


def drawn():
    """Each server's steps on the first release and on the later one. A boot has three records, and
    a server that lists it holds the first."""
    rng = random.Random(1)

    def below(limit):
        return int(rng.random() * limit)  # Only random() is the same in every version of Python.

    def step():
        kind = below(5)
        if kind < 2:
            listed = [boot for boot in range(1, 5) if below(3) == 0]
            endings = {boot: "closed" if boot % 2 else "open" for boot in listed}
            return check_in(*(entry(boot, 3, endings[boot], span(1, 1)) for boot in listed))
        if kind < 4:
            record = 1 + below(3)
            return confirm(1 + below(5), record, record, ["basel", "geneva"][below(2)])
        return write_off

    def steps(count):
        return [step() for _ in range(count)]

    return {f"drawn-{i}": (steps(1 + below(4)), steps(below(3))) for i in range(60)}


def compare_with_twin(bank, server, steps):
    """It mustn't matter which release took the steps, now or when archives report more boots."""
    twin = f"{server}-twin"
    bank.enroll(twin)
    play(bank, twin, steps)
    for further in [[], [confirm(boot, 2, 2) for boot in range(1, 6)]]:
        for name in [server, twin]:
            play(bank, name, further)
        ours, theirs = (call(bank.urs, f"/servers/{name}/custody") for name in [server, twin])
        assert ours == theirs, (server, ours["tally"], theirs["tally"])

    # Each is now silent just if it has never listed a boot.
    for name in [server, twin]:
        play(bank, name, [check_in()])
    assert reasons(bank, server) == reasons(bank, twin), server


def write(first, later):
    for release, (program, copy) in enumerate([(first, "untouched"), (later, "reopened")]):
        earlier_release.use_program(program)
        with running():
            if release == 0:
                bank = open_bank()
                for archive in ["basel", "geneva"]:
                    bank.register(archive)

            for server, steps in {**cases(), **drawn()}.items():
                if release == 0:
                    bank.enroll(server)
                play(bank, server, steps[release])

        earlier_release.save(copy)

    return {"keys": bank.keys}


def check(facts):
    for copy in ["untouched", "reopened"]:
        with earlier_release.restored(copy), running():
            bank = Bank(dict(facts["keys"]))
            for server, (first, later) in drawn().items():
                compare_with_twin(bank, server, first if copy == "untouched" else first + later)
            for server, (_, later, today) in cases().items():
                play(bank, server, later + today if copy == "untouched" else today)


earlier_release.main(write, check)
