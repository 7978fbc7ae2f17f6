#!/usr/bin/env python3
"""Has everyone on the longest chain book the largest set for one night, and pages through that."""
import os

from harness import call, day, run
from longest_chain import LINKS, Chain

# 49 shows of the whole set and 451 others fill each member's quotas.
SHOWS_EACH = int(os.environ.get("SHOWS_EACH", 2))
OTHERS_EACH = int(os.environ.get("OTHERS_EACH", 10))


def book(token, figure_ids):
    show = {"title": "🎭" * 200, "date": day(50), "figure_ids": figure_ids}
    return call(token, "POST /performances", body=show)["id"]


def clashes(token, id):
    query, items = "", []
    while True:
        page = call(token, "GET /performances/:id/clashes", id, query=query)
        items += [(item["id"], item["figure_ids"]) for item in page["items"]]
        assert all(item["first_night"] == day(50) for item in page["items"])
        if not page.get("next"):
            return items
        query = f"?after={page['next']}"


def play():
    chain = Chain()
    chain.lend(starts=0, due=200, is_received=False)
    tokens, figure_ids = chain.tokens, chain.figure_ids

    booked = []
    for token in tokens:
        others = [(book(token, figure_ids[-1:]), figure_ids[-1:]) for _ in range(OTHERS_EACH)]
        booked.append(others + [(book(token, figure_ids), figure_ids) for _ in range(SHOWS_EACH)])

    # Each member sees their own and those below them, and none above.
    for n in (0, LINKS // 2, LINKS):
        id, _ = booked[n][-1]
        assert clashes(tokens[n], id) == [show for shows in booked[n:] for show in shows if show[0] != id]

    # This has to look at every booking, since only the whole sets share its figure.
    whole_sets = [(id, figure_ids[:1]) for shows in booked for id, _ in shows[OTHERS_EACH:]]
    call(tokens[0], "DELETE /performances/:id", booked[0][0][0])  # It makes room in the quota.
    assert clashes(tokens[0], book(tokens[0], figure_ids[:1])) == whole_sets


run(play)
