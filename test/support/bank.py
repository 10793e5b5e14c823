"""The steps that the scripts share, as src/bank.tests has the scenes'."""
from .service import PASSWORD, call

# The service's limits.
BOOTS, ARCHIVES, HOLES, RECORDS = 20_000, 16, 20_000, 100_000_000_000
LONGEST_TEXT = "x" * 20_000

SIGNED = {"password": PASSWORD}


def log_in(name):
    return call(None, "/login", {"name": name, **SIGNED})["token"]


def invite(operator, name, role="auditor"):
    return call(operator, "/people", {"name": name, "role": role}, 201)


def join(code, status=204):
    call(None, "/join", {"code": code, **SIGNED}, status)


def hire(operator, name, role):
    """Returns the person's id."""
    invited = invite(operator, name, role)
    join(invited["code"])
    return invited["id"]


def ids_by_name(reader):
    return {person["name"]: person["id"] for person in call(reader, "/people")["items"]}


def attention(reader, query=""):
    """Follows `next` to the end, and returns each server's name and reasons."""
    found, cursor = [], ""
    while cursor is not None:
        page = call(reader, f"/attention?from={cursor}&{query}")
        found += [(item["name"], item["reasons"]) for item in page["items"]]
        cursor = page["next"]
    return found


def span(first, last):
    return [{"first": first, "last": last}]


def singles(records):
    return [{"first": record, "last": record} for record in records]


def entry(boot, produced, ending, held=()):
    return {"boot": boot, "produced": produced, "ending": ending, "held": list(held)}


def gap(boot, kind, records=()):
    return {"boot": boot, "kind": kind, "records": list(records)}


def open_bank():
    """Sets up a service that has only its operator."""
    olga = log_in("olga")
    hire(olga, "ann", "administrator")
    hire(olga, "urs", "auditor")
    return Bank({})


class Bank:
    """Ann administers the servers, and Urs audits. `keys` has each machine's, by its name."""

    def __init__(self, keys, operator="olga"):
        self.keys = keys
        self.operator, self.ann, self.urs = (log_in(name) for name in [operator, "ann", "urs"])

    def enroll(self, server, administrator="ann"):
        enrollment = {"name": server, "administrator": ids_by_name(self.operator)[administrator]}
        call(self.operator, "/servers", enrollment, 201)
        self.issue_key(server, self.ann if administrator == "ann" else log_in(administrator))

    def issue_key(self, server, administrator):
        self.keys[server] = call(administrator, f"/servers/{server}/key", SIGNED, 201)["key"]

    def register(self, archive, key_issuer=None):
        call(self.operator, "/archives", {"name": archive}, 201)
        issued = call(key_issuer or self.operator, f"/archives/{archive}/key", SIGNED, 201)
        self.keys[archive] = issued["key"]

    def check_in(self, server, boots, status=200):
        return call(self.keys[server], f"/servers/{server}/check-ins", {"boots": boots}, status)

    def confirm(self, archive, server, boot, records, status=204):
        receipt = {"server": server, "boot": boot, "records": records}
        call(self.keys[archive], f"/archives/{archive}/receipts", receipt, status)

    def write_off(self, server):
        call(self.ann, f"/servers/{server}/write-off", {}, 204)

    def retire(self, server, status):
        return call(self.ann, f"/servers/{server}/retirement", {}, status)

    def explain(self, server, text=LONGEST_TEXT):
        digest = call(self.ann, f"/servers/{server}/gaps")["gaps_digest"]
        explanation = {"text": text, "gaps_digest": digest, **SIGNED}
        call(self.ann, f"/servers/{server}/explanations", explanation, 201)

    def approve(self, server, number, status=200):
        return call(self.urs, f"/servers/{server}/explanations/{number}/approval", SIGNED, status)

    def report_incident(self, server):
        digest = call(self.ann, f"/servers/{server}/findings")["findings_digest"]
        incident = {"text": LONGEST_TEXT, "findings_digest": digest, **SIGNED}
        return call(self.ann, f"/servers/{server}/incidents", incident, 201)

    def approve_incident(self, server, number):
        call(self.urs, f"/servers/{server}/incidents/{number}/approval", SIGNED)

    def snooze(self, server):
        longest = {"seconds": 7_776_000, "comment": "\x01" * 500}
        assert call(self.urs, f"/servers/{server}/snooze", longest, 200, "PUT")["snoozed_until"]
