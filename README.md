# Puppets Lent Onward

A lending service for Javanese shadow puppet companies. It follows each figure through onward loans and handovers. When an owner needs figures for a performance, it works out a return deadline for every link of their chains, and shows which borrowers' performances that would spoil. The figures can go back down afterward, under the same loans. It's a JSON API on Postgres.

## Running it

Postgres 14 or later has to be installed, but needn't be running.

    export ADMIN_TOKEN=$(openssl rand -hex 16)
    stet run    # builds it, and serves http://127.0.0.1:8080 on a development database

`stet test --scripts` also needs Python 3 and `psql`. `stet release` builds the service for production, in out/. That reads ADMIN_TOKEN, DATABASE_URL, HOST, PORT and HOSTS (the names that it answers to).

## An example

A company lends a set to a puppeteer, who lends Arjuna to a student. Then the company needs Arjuna. Run this on an empty database, with the same ADMIN_TOKEN.

```sh
api() { curl -s "127.0.0.1:8080$3" -X "$2" -H "Authorization: Bearer $1" ${4:+--json} ${4:+"$4"}; echo; }
token() { api "$ADMIN_TOKEN" POST "/accounts/$1/token" | cut -d '"' -f 4; }
for name in Company Puppeteer Student; do api "$ADMIN_TOKEN" POST /accounts "{\"name\": \"$name\"}"; done
company=$(token 2) puppeteer=$(token 3) student=$(token 4)

api $company POST /sets '{"name": "Kyai Kanyut", "figures": ["Arjuna", "Semar"]}'
api $company POST /sets/1/loans '{"borrower_id": 3,
  "starts_on": "2027-01-01", "due_on": "2035-06-30", "travel_days": 3,
  "conditions": {"onward_links": 2, "forbids": ["outdoors"], "instructions": ["Keep dry"]}}'
api $puppeteer POST /loans/1/handovers '{"action": "received", "figure_ids": [1, 2]}'
api $puppeteer POST /loans/1/onward-loans '{"borrower_id": 4, "figure_ids": [1],
  "starts_on": "2027-01-01", "due_on": "2035-06-27", "travel_days": 2}'
api $student POST /loans/2/handovers '{"action": "received", "figure_ids": [1]}'
api $student POST /performances '{"title": "Exam", "date": "2035-06-16", "figure_ids": [1]}'

api $company POST /performances '{"title": "Festival", "date": "2035-06-20", "figure_ids": [1]}'
api $company GET /performances/2/plan
api $company PUT /performances/2/recall
api $student GET /deadlines
```

The plan has Arjuna leave the student by June 15 and the puppeteer by June 17, and lists the exam under `affected_performances`. After the recall, the student sees that deadline too.

## Routes

| Route | What it does |
|-|-|
| `POST /accounts`, `POST /accounts/:id/token` | Staff add an account, and issue or replace its bearer token |
| `GET /me`, `GET /accounts` | Members' ids and names |
| `POST /sets`, `POST /sets/:id/figures` | Catalog a set, or add `figures` to it |
| `GET /sets`, `GET /sets/:id` | Your sets, and who holds each figure |
| `GET /figures/:id` | A figure's holder and chain, for anyone on that chain |
| `POST /sets/:id/loans` | Lend your own figures. Without `figure_ids`, that's the whole set |
| `POST /loans/:id/onward-loans` | Lend on what you've borrowed. Without `conditions`, it inherits them |
| `GET /loans`, `GET /loans/:id` | Your loans, and every loan below one that you made. Filter by `set_id` or `is_open` |
| `PATCH /loans/:id` | Change `starts_on`, `due_on` or `travel_days` |
| `POST /loans/:id/handovers`, and `GET` | Record that you've `sent` or `received` some `figure_ids`, with a `note` if you like |
| `POST /loans/:id/cancel` | Call off `figure_ids` that are only `promised`, or all of those with `{}` |
| `POST /performances`, and `GET` | Enter a `title`, a `date`, `figure_ids`, any `kinds`, the `travel_days` each way to the venue, and whether it `lends_back`. List them `from` a date |
| `GET /performances/:id`, and `PUT` or `DELETE` | One performance, with `problems` for figures that it can no longer have. A `PUT` replaces every field, but keeps `lends_back` if that's left out |
| `GET /performances/:id/plan` | The deadlines that would bring its figures back to you, what they'd spoil, and whether it `is_possible` |
| `GET /performances/:id/clashes` | Other performances that need one of its figures on one of the same nights |
| `GET /sets/:id/plan?date=…` | The same for a date that you're considering, with any `travel_days`, `figure_id`s and `lends_back=true` |
| `PUT /performances/:id/recall`, and `DELETE` | Make that plan binding, or withdraw it |
| `GET /deadlines` | What you have to give back and when, counting recalls: for good in `returns`, and for a while in `breaks` |

A loan's `due_on` is the day that the figures are back with its lender, and `travel_days` is that journey's length. Its `conditions` are `onward_links` (how many more loans may follow in a chain, 0 by default), `may_perform`, the kinds of performance that it `forbids` (`outdoors`, `paid`, `filmed`, `abroad` or `ritual`), and `instructions` in the lender's own words.

A performance has the problem `sent_home` while its figure is `homebound` in the loan that it's under, and the lender's receipt today would be final. A new one gets 409 with that code. Any other reason comes first, and a refusal even prefers another figure's. It's no problem for anyone else's performances.

A plan has the same `problems` as its performance, and a set's plan has none. It `is_possible` if there are no problems, and everything in its `figures_away` can be back in time. A borrower isn't told that a figure is late back from someone else, so their plan can be possible while their lender is still waiting for it.

A figure's `earliest_return` supposes that everyone sends it on at once, but **a trip that has begun is finished first.** If the last link of its chain is `borrowed`, the trips that count are its holder's own performances that name it, and whose `needed_on` is before today. The way home starts on the latest of their `free_on` days, or today if that's later. Lenders above may learn that day. It doesn't change deadlines, affected performances or the check on a sending.

**A plan with no travel days waits for your own trips too.** If you hold a figure and haven't sent it anywhere, and an unfinished performance of yours names it and has its `needed_on` before today, it's in `figures_away`. You're its holder, `loan_ids` is empty, and `earliest_return` is the latest `free_on` of those trips. The limits are:
- A plan with travel days ignores your own trips, since it may be another stop on that tour. So it can be possible when the two venues are far apart.
- A trip that sets out today or later doesn't count. Only the clashes show it.
- Both bookings are still accepted, and neither has a problem.

A recall ends for good on its performance's `free_on` day. From then `is_recalling` is false, even under a new date, until you recall again. A performance that's changed before that day keeps its recall.

Lists take `limit` and `after`. A request that breaks a rule gets 409, with a `code`. A write that's repeated with the same `Idempotency-Key` header is only done once, and the repeat shows a set or a loan as it is now. NOTES.md has the finer rules and the quotas.

## Double bookings

A performance's nights run from `needed_on` to the day before `free_on`. Two performances *clash* if they need the same figure on the same night, from today on. That's only a warning, and both are accepted.

Each clash has the other performance's `id`, `member_id`, `title` and `date`, the `figure_ids` that they share, and the `first_night` that counts. They're in order of `date`, and then `id`.

You see every clash with your own performances. **Of other people's, you only see what this performance's plan would spoil,** with just the figures that it would take from them. So a lender is warned of a borrower's booking, but the borrower isn't warned of the lender's, unless a recall gives their performance a problem.

## Lending back

A plain recall takes figures back for good. If its performance has `"lends_back": true`, they go back down the chain afterward. You have them again on `free_on`, and each borrower has them `travel_days` after their lender does. Its plan and its recall treat each loan in one of three ways:

| If the loan | Then |
|-|-|
| Starts on or after the day that its lender has them again, or is below one that does | It's untouched. The plan leaves it out, and the recall doesn't bind it |
| Otherwise gets them to its borrower by `due_on` less `travel_days` | It has a *break*, and its link shows that day as `resumes_on`. Only performances on the nights from `leave_by` to the day before that are spoiled |
| Does neither | It ends, as under a plain recall |

In `GET /deadlines`, each of a loan's `breaks` has `figure_ids`, a `deadline`, `resumes_on` and `recalled_by`. A borrower has to keep them all, and a sending has to leave time to be back for each. A new loan or an extension may have a break.

When a lender receives a figure that has a break, it's `promised` again, and its onward promises stand. It then goes out by ordinary handovers, or either side cancels it. But the receipt is final if `returns` has the figure leave before the earliest `resumes_on` of its breaks.

**Breaks end with their recall,** when it lapses on `free_on`, is withdrawn or is deleted. Figures that are `promised` again stay so. From then **the service doesn't hold borrowers to `resumes_on`,** since figures may change hands in person. So it accepts a performance, and shows no problem, on a night when its figures may still be traveling down.

**A lender has a week to record the receipt.** For that alone, a lapsed recall's breaks still count on its `free_on` day and the six days after. It binds nobody and lists no breaks, and `is_recalling` is false. The limits are:
- Today plus the loan's `travel_days` has to be no later than the figure's `leave_by` in `returns`.
- Withdrawing the recall, or moving or deleting its performance, ends the week at once.
- After the week, a receipt is final, unless another recall gives a break. The service can't know when the figure really arrived.
- Nor can it know why it came. One that's sent home for good in that week is `promised` again too, and either side can then cancel it.

## What's proved, checked and tested

**The proofs cover the functions that make each decision, and not the code around them.** Finding the right loans, recalls and performances, passing them to those functions, and saving or showing the answers are only tested. So it isn't proved that a whole plan is right, or that every request is checked. Nor do the proofs cover a call that panics, which gets a 500 and saves nothing.

**Proved, of handovers:**
- A handover leaves a figure's chain unbroken, and every proper next step is allowed. Only the holder can send a figure, and only the receiver's own record makes them its holder. A loan only leaves the chain by its lender's receipt.
- A lender's sending is refused as too late just when the figure couldn't get there and back by its deadline, or for one of its breaks. A receipt is never refused as too late, so figures can still go out in person.
- The quota on handovers never refuses a lender's receipt.

**Proved, of loans:**
- An onward loan's terms pass just when they start no earlier, leave time for the return journey and loosen nothing. Then every link leaves time to reach the owner, and no borrower gains a right or loses an instruction. Inherited conditions are the same, with one link fewer.
- A change to a loan is refused if it starts the loan later or makes it due sooner, or if it's the borrower's and does anything but add travel days. That check refuses nothing else.
- A due date is refused for a recall just when the recall would end the loan sooner.

**Proved, of deadlines and breaks:**
- A chain's deadlines bring a figure home by the day that's asked for, and nobody could keep it a day longer.
- A figure goes back for good by the earliest deadline of its loan and of the recalls that end that loan.
- When figures are lent back, a loan is untouched, has a break or ends just as the table above says. If an onward loan has a break, so does the loan above it, up to the planner's.
- A borrower's breaks are just those that the recalls give, with the days that the chain gives. Their grouping and order are only tested.

**Proved, of performances and plans:**
- A performance that begins within a loan may use its figure just when the loan's conditions allow it, it's over by the day that the figure has to leave for good, no break spoils it, and the figure hasn't been sent home for good. That's asked of the function that decides a lender's receipt. Finding which figures are `homebound` is only tested.
- A deadline spoils a borrower's performance just when that needs the figures on a night of the loan when they should be away. Each link of a plan lists just the spoiled performances, with just the figures that they'd lose.
- A performance within the loan that's spared leaves time for the whole journey to the planner's venue, or else comes after a break and the whole journey back down.
- `earliest_return` counts each journey that's left on the way to the planner, and waits for each trip that a borrower who holds the figure has begun with it. That it waits for nobody else's trips is only tested.
- A plan with no travel days isn't possible while you'd still be on a trip that you've begun with a figure in your hands. Such a figure is listed until the last of those trips ends, and no longer. That a plan with travel days ignores them is only tested.
- A plan has the same problems as its performance. It `is_possible` just when it has none, and everything in `figures_away` can be back in time. **That `figures_away` lists every figure you've lent out is only tested.**
- A clash's `first_night` is the earliest night from today on that both performances need. That they share a night is checked on every call. Which clashes are listed, with which figures, and who sees them are only tested.
- If a borrower's performance clashes with yours and has a night in a loan that your plan covers, the plan spoils it. If it has no night in that loan, that link doesn't.

**Proved for every route,** trusting the sign-in, today's date and what the database says of loans and recalls:
- Only a loan's lender records that a figure has set out or is back, and only its borrower that they have it or have sent it home.
- A lender's sending is only saved if every figure in it can be back by its deadline, and for each of its breaks.
- A lender's receipt promises a figure again just if it has a break that's over by the day it leaves for good, and could still reach the borrower by that day. Breaks are only looked up after a quick search for any recall that lends back. That search, and which lapsed recalls are found, are only tested.
- Apart from handovers, only lending and canceling can write a figure's stage. The compiler checks that.

**Checked by the database at each commit:** no chain forks, has a gap or starts with anyone but the owner; onward loans end in time and are as strict; no new or extended loan promises a figure twice for one day; a loan never loses days or changes its conditions; a figure that's away stays in its loan until it's returned, and is only promised again while a lender above it has some recall that lends back, or one that lapsed within the week; and the days that a performance needs its figures match its date. A loan is open while any of its figures is.

**Only tested:** everything else. That includes all of the SQL; which loans a plan covers, and which day it works their deadlines back from; when a recall lapses; quotas; who may see what; and races, crashes and retries.
- src/main.tests compares the service with a plain model as days pass, loans change, trips overlap, recalls come and go, figures are lent back, and receipts are recorded late. It compares what's accepted, chains, deadlines, problems, plans and clashes. It also repeats every write that takes a key, and measures what's kept for that.
- src/access.tests tries every route as a stranger.
- src/privacy.tests plays scenes with and without what's hidden from someone on the same chain, and compares every reply and refusal that they get. It doesn't compare how long those take, or the gaps in ids.
- test/largest.py runs 1,000 figures down a chain of 21 loans.
- test/lent_back.py brings those home for a break and sends them down again, while every lender has recalls. It then brings them home once those have lapsed.
- test/crowded.py brings a set home after its borrowers have promised it onward as often as they may.
- test/double_booked.py pages through the clashes of a full set that everyone on that chain has booked.
- test/query_plans.py times the reads of a full set that's lent out for 100 weeks, with and without Postgres's statistics and reused plans. It doesn't time writes.
- slow/weekly_loans.py makes those loans through the routes, and keeps asking for the plan. It takes three minutes, so `stet test` doesn't run it.
- slow/receipts.py records all 5,000 of a borrower's receipts. It takes two minutes, so `stet test` doesn't run it.
