"""The largest set and the longest chain that the quotas allow, for scripts that need both."""
from harness import call, day, join

FIGURES, LINKS = 1000, 21


class Chain:
    """Member 0 owns the set, and loan n is from member n to member n + 1."""

    def __init__(self, figure_name="Buta", note=""):
        self.ids, self.tokens = zip(*(join(f"member {n}") for n in range(LINKS + 1)))
        chest = call(self.tokens[0], "POST /sets", body={"name": "Kotak", "figures": [figure_name] * FIGURES})
        self.set_id = chest["id"]
        self.figure_ids = [figure["id"] for figure in chest["figures"]]
        self.note = note
        self.loans = []

    def lend(self, starts, due, instructions=(), is_received=True):
        """Each onward loan is due a day sooner, and inherits the owner's conditions."""
        for n in range(LINKS):
            terms = {"borrower_id": self.ids[n + 1], "starts_on": day(starts), "due_on": day(due - n), "travel_days": 1}
            if n == 0:
                terms["conditions"] = {"onward_links": LINKS - 1, "instructions": instructions}
                loan = call(self.tokens[n], "POST /sets/:id/loans", self.set_id, terms)
            else:
                loan = call(self.tokens[n], "POST /loans/:id/onward-loans", self.loans[-1], terms)
            self.loans.append(loan["id"])
            if is_received:
                self.record(n + 1, "received", loan["id"])

    def record(self, member, action, loan):
        handover = {"action": action, "figure_ids": self.figure_ids, "note": self.note}
        call(self.tokens[member], "POST /loans/:id/handovers", loan, handover)

    def bring_home(self):
        for n in reversed(range(LINKS)):
            self.record(n, "received", self.loans[n])
