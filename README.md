# Puppets Lent Onward

This is a lending service for Javanese shadow puppet companies. A company lends a set of puppets to a puppeteer, who lends a few to a student, who may lend one again. The service records who has each puppet. When the company needs some for a performance, it works out when each borrower has to send them back, and whose performances that would spoil. It's a JSON API that keeps its data in Postgres.

## Try it

You need Stet, curl, and Postgres 14 or later, which needn't be running. Start the service on an empty database, and wait until it's listening. The first build takes a few minutes.

```sh
DATA=$(mktemp -d) ADMIN_TOKEN=a-token-for-this-example stet run
```

Run the rest in a second terminal. First the admin adds three *members*, who get the ids 2 to 4, and issues a token for each.

```sh
api() { curl -s "127.0.0.1:8080$3" -X "$2" -H "Authorization: Bearer $1" -H "Content-Type: application/json" -d "$4"; echo; }
admin=a-token-for-this-example
for name in Company Puppeteer Student; do api $admin POST /accounts "{\"name\": \"$name\"}"; done
token() { api $admin POST "/accounts/$1/token" | cut -d '"' -f 4; }
company=$(token 2) puppeteer=$(token 3) student=$(token 4)
```

The company catalogs a *set* of two puppets, which the service calls *figures*. It lends them to the puppeteer, who lives three days away and may lend them on once. The puppeteer lends Arjuna to the student, who lives two days further, and the student books him for an exam on June 16.

```sh
api $company POST /sets '{"name": "Kyai Kanyut", "figures": ["Arjuna", "Semar"]}'
api $company POST /sets/1/loans '{"borrower_id": 3, "starts_on": "2027-01-01",
  "due_on": "2035-06-30", "travel_days": 3, "conditions": {"onward_links": 1}}'
api $puppeteer POST /loans/1/handovers '{"action": "received", "figure_ids": [1, 2]}'
api $puppeteer POST /loans/1/onward-loans '{"borrower_id": 4, "figure_ids": [1],
  "starts_on": "2027-01-01", "due_on": "2035-06-27", "travel_days": 2}'
api $student POST /loans/2/handovers '{"action": "received", "figure_ids": [1]}'
api $student POST /performances '{"title": "Exam", "date": "2035-06-16", "figure_ids": [1]}'
```

Now the company needs Arjuna for a festival on June 20, and asks for a *plan* to bring him home.

```sh
api $company POST /performances '{"title": "Festival", "date": "2035-06-20", "figure_ids": [1]}'
api $company GET /performances/2/plan
```

The plan says that he has to leave the student by June 15 and the puppeteer by June 17, and that this would spoil the exam. The company goes ahead with a *recall*, which makes the plan binding, and the student looks up what they owe.

```sh
api $company PUT /performances/2/recall
api $student GET /deadlines
```

The last reply gives the day for Arjuna to leave the student, and the day for him to be back with the puppeteer:

```json
{"items":[{"loan_id":2,"lender_id":3,"returns":[{"figure_ids":[1],"deadline":{"leave_by":"2035-06-15","back_by":"2035-06-17"},"recalled_by":2}],"breaks":[]}]}
```

`stet release` builds the service for production, in out/. That build reads ADMIN_TOKEN, DATABASE_URL, HOST, PORT and HOSTS (the names that it answers to).

## How it works

### Loans and handovers

A *loan* runs from `starts_on` to `due_on`, the day that its figures have to be back with the lender. Its `travel_days` are the length of that journey. Its `conditions` say how many more loans may follow it (`onward_links`, 0 by default), whether the borrower `may_perform`, which kinds of performance it `forbids` (`outdoors`, `paid`, `filmed`, `abroad` or `ritual`), and any `instructions` in the lender's own words. An *onward loan* has to end in time for the return journey, and can't loosen the conditions, which it inherits by default.

A *handover* records that someone has `sent` or `received` figures, and only the receipt has to be recorded. It moves each figure to a new *stage* in its loan. A figure starts as `promised`. It's `outbound` once the lender sends it, `borrowed` once the borrower receives it, `homebound` once they send it back, and `returned` once the lender receives it. A promise that's called off is `canceled`.

A figure's *holder* is whoever last received it, or else its owner. Its *chain* is the loans that it's away under, and each of those is a *link*. The owner is at the top, so your lenders are *above* you and your borrowers are *below*.

### Performances and plans

A *performance* has a `date`, some figures, any `kinds`, and the `travel_days` each way to its venue. It needs the figures from `needed_on`, the day that they set out, until `free_on`, the day that they're back. A play runs through the night, so with no travel days `free_on` is the day after its date.

A performance has a *problem* for each figure that it can't have. A booking with a problem is refused, but one can arise later. Its reason is the first of these that applies.

| Reason | Meaning |
|-|-|
| `not_borrowed` | The figure isn't yours, and isn't lent to you on `needed_on`. |
| `forbidden` | The loan's conditions rule the performance out. |
| `loan_ends_too_soon` | The figure has to start for home before `free_on`. |
| `recalled` | A lender's recall takes the figure on a night when you need it. |
| `sent_home` | The figure is `homebound` in your loan, and the lender's receipt today would be *final*, which means that it would make the figure `returned`. |

A *plan* gives a deadline for each loan below you that has the figures. That's a day for them to leave the borrower (`leave_by`), and a day to reach the lender (`back_by`). It lists the borrowers' performances that this would spoil as `affected_performances`. Under `figures_away`, it gives each figure's `earliest_return`, which is the day that you'd have it if everyone sent it on at once. The plan `is_possible` if all of those are in time, and its performance has no problem.

A performance is a *trip that has begun* once its `needed_on` is before today. If a borrower has a figure in hand, its way home only starts on the latest `free_on` of the trips that they've begun with it. A plan with no travel days waits for your own trips too. One with travel days doesn't, however far apart the venues are.

Two performances *clash* if they need the same figure on the same night, from today on. The earliest such night is their `first_night`. A clash is only a warning, so both are accepted and neither has a problem. Of other people's performances, you only see the clashes that your plan would spoil.

### Recalls and lending back

A *recall* makes a performance's plan binding, and follows the performance if that changes. The performance shows `is_recalling` until the recall *lapses*, on `free_on`. Borrowers aren't notified, and have to look at `GET /deadlines`.

A plain recall takes figures back for good. If its performance has `"lends_back": true`, they go back down the chain afterward. You have them again on `free_on`, and each borrower has them `travel_days` after their lender does. That treats each loan in one of three ways.

| If the loan | Then |
|-|-|
| Starts on or after the day that its lender has them again, or is below one that does | It's untouched. The plan leaves it out, and the recall doesn't bind it. |
| Otherwise gets them to its borrower by `due_on` less `travel_days` | It has a *break*, and that day is its `resumes_on`. The borrower only loses the nights from `leave_by` to the day before that. |
| Does neither | It ends, as under a plain recall. |

When a lender receives a figure that has a break, it's `promised` again and its onward promises stand. It then goes out by ordinary handovers, or either side cancels it. But the receipt is final if the figure has to leave for good before any of its breaks is over.

Breaks end when their recall lapses, is withdrawn or is deleted. After a lapse, a lender still has a week to record the receipt, so long as the figure could reach the borrower by the day that it has to leave for good.

## Routes

| To | Call |
|-|-|
| Add an account or issue its token, as staff | `POST /accounts`, `POST /accounts/:id/token` |
| Look up members | `GET /me`, `GET /accounts` |
| Catalog a set, or add `figures` | `POST /sets`, `POST /sets/:id/figures` |
| See who holds a figure | `GET /sets`, `GET /sets/:id`, `GET /figures/:id` |
| Lend some `figure_ids`, or all of them | `POST /sets/:id/loans`, `POST /loans/:id/onward-loans` |
| See your loans and those below, by `set_id` or `is_open` | `GET /loans`, `GET /loans/:id` |
| Change a loan's dates or `travel_days` | `PATCH /loans/:id` |
| Record handovers, with any `note`, or list them | `POST` or `GET /loans/:id/handovers` |
| Call off promised `figure_ids`, or all of them with `{}` | `POST /loans/:id/cancel` |
| Book a performance, or list yours `from` a date | `POST` or `GET /performances` |
| See, replace or delete one | `GET`, `PUT` or `DELETE /performances/:id` |
| See its plan or its clashes | `GET /performances/:id/plan`, `GET /performances/:id/clashes` |
| Try a `date`, with any `travel_days`, `figure_id`s and `lends_back` | `GET /sets/:id/plan` |
| Recall its figures, or withdraw that | `PUT` or `DELETE /performances/:id/recall` |
| See what you owe, for good (`returns`) or for a while (`breaks`) | `GET /deadlines` |

Lists take a `limit`, and an `after` that comes from the last page's `next`. A request that breaks a rule gets 409, with a `code`. A write that's repeated with the same `Idempotency-Key` header is only done once. [NOTES.md](NOTES.md) has the finer rules and the quotas.

## Limits

- A plan takes no account of other recalls. It can promise a figure back to a borrower although another recall takes it for good.
- A borrower can add travel days after a recall, and so make its plan impossible.
- Lending over your own booking gives no warning.
- A due date that was typed too late, or a lender's mistaken final receipt, takes a new loan to put right.
- `GET /deadlines` takes seconds near the quotas. A page of 20 loans with 9,500 recalls above them took about 3 s.
- Large writes can be slow while Postgres's statistics are far out of date.

## What is proved, and what is only tested

`stet prove` checks the proofs, and with `--list-claims` it lists them all. `stet test --scripts` runs the tests, and needs Python 3 and `psql`.

**Most proofs cover a function that makes a decision, and not the code around it.** Finding the right loans, recalls and performances, and saving or showing the answers, are only tested. So it isn't proved that a whole plan is right, or that every request is checked. Nor is anything proved of a call that panics, which gets a 500 and saves nothing.

These are proved of the decisions:

- A handover leaves the chain unbroken, and every proper next step is allowed. Only the holder can send a figure, and only the receiver's own record makes them its holder. No quota refuses a lender's receipt.
- An onward loan's terms pass just when they start no earlier, leave time for the return journey and loosen nothing. A change can't take days from a loan, and a borrower can only add travel days.
- A chain's deadlines bring a figure home in time, and nobody could keep it a day longer. It goes back for good by the earliest deadline of its loan and of the recalls that end that loan.
- A loan is untouched, has a break or ends just as the table above says.
- A performance that begins within a loan has a problem just when a condition, a deadline, a break or sending the figure home rules it out.
- Each link of a plan lists just the performances that its deadline spoils. One within the loan that's spared leaves time for the whole journey.
- `earliest_return` counts each journey that's left, and waits for the trips described above. A plan `is_possible` just when it has no problem and all of its `figures_away` are in time. **That those include every figure you've lent out is only tested.**
- A clash's `first_night` is the earliest from today on that both performances need. That they share one is checked on every call.

These are proved of every route, trusting the sign-in, today's date, and what the database says of loans and recalls:

- Only a loan's lender records that a figure has set out or is back, and only its borrower that they have it or have sent it home.
- A lender's sending is only saved if every figure in it can be back for its deadline and each of its breaks.
- A lender's receipt promises a figure again just if it has a break that's over by the day that it leaves for good, and could still reach the borrower by then. Which lapsed recalls are found is only tested.

The database also checks each commit. It refuses a broken chain, an onward loan that's too late or too loose, a figure that's promised twice for one day, and a loan that loses days or changes its conditions.

**Everything else is only tested.** That includes all of the SQL, which loans a plan covers and which day it works back from, which clashes are listed, when a recall lapses, the quotas, who may see what, and races, crashes and retries.

- src/main.tests plays random histories on both the service and a plain model, and compares their answers.
- src/access.tests tries every route as a stranger, and src/privacy.tests as someone on the same chain. Neither checks what timing or the gaps in ids give away.
- The scripts in test/ run the built service at its limits, such as 1,000 figures on a chain of 21 loans. One of them checks that reads are quick, but none does that for writes. Those in slow/ take minutes, so they're run by hand.
