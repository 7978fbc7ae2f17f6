#!/usr/bin/env python3
"""Has borrowers promise a full set onward as often as they may, and then brings it home."""
from harness import Refused, call, day, join, run

FIGURES, LINKS, DAYS = 1000, 3, 100


def crowd(ids, tokens, season):
    """Lends the set down every link for one day after another, until that's refused."""
    made = 0
    for n in range(DAYS):
        loan = season
        for link in range(1, LINKS + 1):
            terms = {"borrower_id": ids[link + 1], "starts_on": day(n), "due_on": day(n), "travel_days": 0}
            try:
                loan = call(tokens[link], "POST /loans/:id/onward-loans", loan, terms)["id"]
            except Refused as refusal:
                assert "over_quota" in str(refusal), refusal
                return made
            made += 1


def play():
    ids, tokens = zip(*(join(f"member {n}") for n in range(LINKS + 2)))
    owner = tokens[0]
    chest = call(owner, "POST /sets", body={"name": "Kotak", "figures": ["Buta"] * FIGURES})
    receipt = {"action": "received", "figure_ids": [figure["id"] for figure in chest["figures"]]}
    terms = {"borrower_id": ids[1], "starts_on": day(0), "due_on": day(DAYS), "travel_days": 0}
    terms["conditions"] = {"onward_links": LINKS}
    season = call(owner, "POST /sets/:id/loans", chest["id"], terms)["id"]
    call(tokens[1], "POST /loans/:id/handovers", season, receipt)

    assert crowd(ids, tokens, season) * FIGURES == 50_000

    assert call(owner, "GET /sets/:id/plan", chest["id"], query=f"?date={day(5)}")["is_possible"]
    call(owner, "POST /loans/:id/handovers", season, receipt)
    assert call(owner, "GET /loans", query="?is_open=true")["items"] == []


run(play)
