#!/usr/bin/env python3
"""Reads everything about a busy set, whatever Postgres knows of its tables and however it plans.

Postgres guesses how many rows each part of a statement has. It can guess far too few if a table has
grown since it was analyzed, or if it reuses a plan that it made without the statement's values. No
read may be slow because of such a guess, or get another answer.
"""
import time

from harness import call, day, join, server, sql

FIGURES, WEEKS = 1000, 100
TABLES = ["figure", "loan", "loan_figure", "performance", "performance_figure"]
ANALYZE = f"analyze {', '.join(TABLES)}"


def lend_for_a_week():
    """Returns a company, a puppeteer and a student, whose performances have the ids 1 to 3."""
    ids, tokens = zip(*(join(f"member {n}") for n in range(11)))
    assert ids[0] == 2, "this needs an empty database, which it will wipe"
    company, puppeteer, student = tokens[0], tokens[1], tokens[6]
    chest = call(company, "POST /sets", body={"name": "Kotak", "figures": ["Buta"] * FIGURES})
    figure_ids = [figure["id"] for figure in chest["figures"]]
    week = {"borrower_id": ids[1], "starts_on": day(0), "due_on": day(6), "travel_days": 1}
    call(company, "POST /sets/:id/loans", 1, {**week, "conditions": {"onward_links": 5}})
    call(puppeteer, "POST /loans/:id/onward-loans", 1, {**week, "borrower_id": ids[6], "due_on": day(5)})
    for token, date in ((company, 800), (puppeteer, 3), (student, 3)):
        call(token, "POST /performances", body={"title": "Festival", "date": day(date), "figure_ids": figure_ids})
    return company, puppeteer, student


def repeat_every_week():
    """Five puppeteers and their students take turns, and the company recalls figures for afterward.

    Through the routes, this would take minutes.
    """
    sql(f"""
        alter table loan disable trigger user;
        alter table loan_figure disable trigger user;
        insert into loan (id, parent_id, starts_on, due_on, lender_ids, lender_id, borrower_id,
          set_id, travel_days, onward_links, may_perform, forbids, instructions)
        select id + 2 * n, parent_id + 2 * n, starts_on + 7 * n, due_on + 7 * n,
          case when parent_id is null then lender_ids else array[lender_ids[1], lender_id + n % 5] end,
          case when parent_id is null then lender_id else lender_id + n % 5 end, borrower_id + n % 5,
          set_id, travel_days, onward_links, may_perform, forbids, instructions
        from loan, generate_series(1, {WEEKS - 1}) n order by 1;
        insert into loan_figure (loan_id, figure_id, lender_id, since)
        select loan.id, figure.id, lender_id, current_date from loan, figure where loan.id > 2 order by 1, 2;

        insert into performance (member_id, title, date, travel_days, kinds, needed_on, free_on)
        select borrower_id, 'Wedding', starts_on + 3, 0, '{{}}', starts_on + 3, starts_on + 4
        from loan, generate_series(1, 5) where id > 2 order by id;
        insert into performance (member_id, title, date, travel_days, kinds, needed_on, free_on, is_recalling, lends_back)
        select member_id, title, date + n, 0, kinds, needed_on + n, free_on + n, true, n % 10 = 0
        from performance, generate_series(1, 490) n where id = 1;
        insert into performance_figure (performance_id, figure_id)
        select performance.id, figure.id from performance, figure
        where performance.id > 3 and figure.id % 10 = performance.id % 10 order by 1, 2;
        """)


def get(token, path, id=None, query="", seconds=2):
    """Under a forced mode, a bad plan is slow every time. So only a busy machine gains by a retry."""
    for _ in range(3):
        began = time.monotonic()
        reply = call(token, f"GET {path}", id, query=query)
        if (taken := time.monotonic() - began) < seconds:
            return reply
    raise AssertionError(f"GET {path} took {taken:.1f} s")


def read_everything(company, puppeteer, student):
    replies = [get(company, "/sets/:id", 1), get(company, "/sets/:id/plan", 1, f"?date={day(3)}")]
    for id, token in enumerate((company, puppeteer, student), 1):
        replies += [get(token, f"/performances/:id{part}", id) for part in ("", "/plan", "/clashes")]
        replies += [get(token, path, 2) for path in ("/loans/:id", "/loans/:id/handovers")]
        replies += [get(token, path, seconds=10)["items"] for path in ("/sets", "/loans", "/performances", "/deadlines")]
    assert len(get(company, "/performances/:id/plan", 1)["links"]) == 2 * WEEKS
    return replies + [get(company, "/figures/:id", 1)]


def fill(is_analyzed_early):
    with server():
        sql("".join(f"alter table {table} set (autovacuum_enabled = false);" for table in TABLES))
        members = lend_for_a_week()
    if is_analyzed_early:
        sql(ANALYZE)
    repeat_every_week()
    return members


def read_under_each_mode(state, members):
    for mode in ("force_custom_plan", "force_generic_plan"):
        print(f"{state}, with {mode}:", flush=True)
        with server(mode):
            answers.append(read_everything(*members))
            assert answers[-1] == answers[0]


answers = []
read_under_each_mode("Never analyzed", fill(is_analyzed_early=False))
sql("set client_min_messages = warning; drop schema public cascade; create schema public")
members = fill(is_analyzed_early=True)
read_under_each_mode("Analyzed while small", members)
sql(ANALYZE)
read_under_each_mode("Analyzed", members)
