# Reviews

## 2027-01-08, at d27f4ff

**No bug found.** All of this was tried on the running server. Days were made to pass by moving the stored dates back.

- Odd text, ids, dates, unknown fields and damaged page cursors; a stranger; README.md's example; and restarts.
- 44 random histories of 120 steps, with four members, two sets, onward loans, recalls, breaks and passing days. Clashes matched a count of shared nights and figures, given what the plan shows. Making a recall gave borrowers just the new problems that its plan had listed, and deadlines that kept to it. Nothing got a 500.
- Races between a return and an onward receipt, two loans of one set, and repeats of one key. Each had one winner. With 32 unrelated writers at once, all succeeded, and the slowest took 12 s.
- All 5,000 of a borrower's receipts; a performance with figures from 1,000 loans, each with full instructions (2 s); and a set of 500 with 1,000 closed loans (0.2 s for a receipt).

### For the owner to decide
Each of these was seen, and could hurt a user. None is counted as a bug, since the rules allow it or an owner could want it. Unless it says otherwise, a company has lent Arjuna to a puppeteer for days 0 to 60, with 2 travel days.

1. **A receipt that's recorded a day late ends a loan for good.** The company recalls Arjuna for day 10 with `lends_back`, and the puppeteer sends him home. The company records the receipt on day 11, the morning after the play. It gets 201 with no warning, but the loan is closed, an onward promise to a student is canceled, and the student's booking for day 30, which the plan spared, is `not_borrowed`. Should a break outlast its recall until the receipt is recorded?
2. **A borrower's plan can say yes when the figure can't be there.** Each of these has `is_possible: true`. Should they have a problem or a warning?
   - The puppeteer records sending Arjuna home, and then books him for tomorrow. Neither README.md nor NOTES.md mentions this one.
   - With 5 travel days, the company sends him back down on day 11, after a break. The puppeteer books him for that night, though the break gave day 16.
   - The puppeteer's loan starts today, but an earlier borrower has him.
3. **A borrower isn't warned of a lender's booking.** Both book Arjuna for day 30. The company sees the clash, and the puppeteer's list is empty. This is the open question in NOTES.md.
4. **A borrower alone can make the record say that they hold a figure.** They can record a receipt on the night of a break, after the company has him back, which makes its plan impossible. They can also record one 15 days after an uncollected loan was due, and the next borrower's receipt gets `not_with_lender`. Rule 16 asks for this. Should a lender be told?
5. **A borrower can put a recalled figure out of reach on paper.** After a recall for day 10, the puppeteer changes `travel_days` to 30 and gets 200. The plan turns impossible until the company notices, and changes it back.
6. **A plan ignores the planner's own trip.** The company has Arjuna on a tour that has begun and ends on day 11, and books him at home for day 4. That plan is possible, and only the clashes show it. Rule 10 reads as if it covered this.
7. **A sending can leave a borrower stuck.** One who never agreed to the loan can't cancel it once it's sent. One who has used up their receipts can still be sent a figure (201), and can't record it (409). Only the lender can clear either.
8. **`GET /deadlines` is slow near the quotas.** With 1,000 figures, a chain of 21 loans, about 9,500 plain recalls above and 20 loans on the page, it took 7 to 11 s, and once 25 s. A page of one loan mostly took 0.4 s, but now and then 11 to 16 s. With 500 figures, 3 links and 600 recalls, a full page took under 2 s.

### What the proofs allow
In a scratch copy, `stet prove` still passed with all four of these slips, so only tests stand in their way:
- A plan leaves figures that were lent onward out of `figures_away`, so they can't make it impossible.
- A plan works its deadlines back from `free_on`, and not from `needed_on`.
- A performance for today isn't checked for problems.
- `may_have_breaks` gives the opposite answer, so a receipt during a break is final.

## 2027-01-08, at 49c39c3

**One bug found,** with a large set. No wrong answer or lost data was found. This looked where the review above didn't, on the running server with Postgres 15.

### Bug: a plan that takes 0.2 s sometimes takes 25 s, or gets 504
**Input.** Start on an empty database, with a company, five puppeteers and five students. All of this is within the quotas.
1. The company catalogs a set of 1,000 figures, and books them all for day 800.
2. For each n from 0 to 99, it lends the whole set to the next puppeteer in turn, for days 7n to 7n + 6, with 1 travel day and `onward_links` of 5. That puppeteer lends it all to their student, for days 7n to 7n + 5, with 1 travel day.
3. The company asks for `GET /performances/1/plan` eight times in a row, and does that again every 20 s.

**Right answer.** 200 and the plan, each time. Nothing changes between the calls, and most of them take 0.2 s.

**What it did.** The first six calls took 0.2 s or less, and the seventh got 504 "the request took too long" after 30 s. The next call got 504 too, 20 s later. There were two more in the next two minutes, among quick answers, and then no more in two minutes. Nobody else was calling.

It comes and goes, and it doesn't need the largest set or a full quota:
- With 500 figures, 100 loans that were each lent on, and 1,100 performances, five plans took about 0.5 s. The next two took 25 s each, and `GET /performances/:id/clashes` then took 24 s to return an empty list. It was quick again after `analyze`. Two other runs with 500 figures never took over 1 s.
- With 1,000 figures, a plan once took 15 s at 60 loans that were each lent on, and once 20 s at 80. Both came just after `analyze`.
- It wasn't seen in a database that also had 4,200 small loans of other members.

**To see it on demand,** do steps 1 and 2, let Postgres analyze the tables, and start the server with `options=-c%20plan_cache_mode%3Dforce_generic_plan` in DATABASE_URL. On both databases that were tried, the performance's plan and `GET /sets/1/plan` for day 3 then got 504, and the clashes got 504 or took 29.5 s. Loans, receipts, canceling and `GET /deadlines` still took under 1 s. The results above were without that setting.

### What else was tried
- Two copies of the server on one database, with eight callers making about 100,000 requests for the same eight figures. A copy was killed, or the database's connections were cut, 36 times. Writes were retried under their keys, on either copy. None was lost or doubled, and every figure could still be brought home. One write got 500 "it may have been done", and had been saved.
- An upgrade from 6e2a8d2, with a chain, a recall and kept replies in the database. Days and repeats were the same afterward, and the old recall could then lend back.
- Instructions such as `NULL`, `{"x"}`, a backslash and both spellings of "é". Each was inherited exactly, and none could be dropped. Also 365 travel days at both ends of the calendar.
- A real midnight still wasn't tried.

### For the owner to decide
These are in addition to the eight above, and start from the same loan. Each was seen, and none is counted as a bug.

9. **A plan that lends back can promise a figure that won't come back.** The company has a plain recall for day 10. Its plan for day 30 with `lends_back` gives `resumes_on` day 33 and spares the puppeteer's booking for day 40, though Arjuna goes home for good on day 10. Likewise, a plan for day 10 gives day 13 while the company's own tour has him from day 11 to day 17. NOTES.md says that each break is worked out by itself, but rules 13 and 14 read as if they covered this.
10. **Renaming a performance can turn its break into a plain recall.** A `PUT` with a new `title` that leaves out `lends_back` gets 200, keeps the recall and sets `lends_back` to false. The puppeteer's booking for day 40 is then `recalled`. Should a change that takes more from borrowers need a new recall?
11. **A lender can't undo a slip.** After a `due_on` in 2207 is typed for 2027, changing it back gets `cannot_shorten` for either side, and a later loan gets `already_promised`. A receipt for the wrong figure makes it `returned`, and the borrower who still has it gets `wrong_stage`. Either way, the figure needs a new loan.
12. **Lending over your own booking gives no warning.** The company books Arjuna for day 10, and only then makes the loan. That gets 201, and the performance has no problem and no clash. The company has to think of asking for its plan.
