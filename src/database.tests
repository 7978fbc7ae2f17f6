// No route sends these writes. The database has to refuse them anyway, in case one ever does.
import sql
import server/scenarios
import ./days { march }
import ./scene { Offer, Show, lent_story, promised_story, run_sql, with_server }

with scenarios

// The failure has to name the rule in full, so that a longer name doesn't pass for it.
fn expect_refused(rule: Str, statement: Sql) {
  expect run_sql(statement) fails e and "{e.detail()}".split_in(ascii_set(" ()")).has(rule)
}

// A copy of the story's second loan, which is from member 3 to member 4, with other ends.
fn forged_loan(ends: Sql) -> Sql {
  """
    insert into loan (parent_id, lender_ids, lender_id, borrower_id, set_id, starts_on, due_on,
      travel_days, onward_links, may_perform, forbids, instructions)
    select {ends}, set_id, starts_on, due_on,
      travel_days, onward_links, may_perform, forbids, instructions
    from loan where id = 2
    """
}

test "the database refuses a loan that isn't linked to the owner" {
  with_server(() => {
    story = promised_story()
    expect_refused("chain_starts_at_owner", forged_loan("null, array[3], 3, 4"))
    expect_refused("chain_continues_from_borrower", forged_loan("1, array[2, 5], 5, 4"))
    expect_refused("chain_continues_from_borrower", forged_loan("1, array[3], 3, 4"))
    expect_refused("has_no_cycle", forged_loan("1, array[2, 3], 3, 2"))

    stray = story.student.add_set(["Petruk"]).figures[0]
    expect_refused(
      "lent_figure_is_in_the_set",
      """
        insert into loan_figure (loan_id, figure_id, lender_id, since) values (1, {stray}, 2, now())
        """,
    )
  })
}

test "the database refuses an onward loan that's too late or too loose" {
  with_server(() => {
    _ = promised_story()
    expect_refused("onward_loan_ends_in_time", "update loan set due_on = due_on + 1 where id = 3")
    expect_refused("onward_loan_ends_in_time", "update loan set travel_days = 4 where id = 1")
    expect_refused("onward_loan_is_as_strict", "update loan set onward_links = 1 where id = 3")
    expect_refused("onward_loan_is_as_strict", "update loan set may_perform = false where id = 1")
    expect_refused(
      "onward_loan_is_as_strict",
      "update loan set forbids = array['paid'] where id = 3",
    )
    expect_refused(
      "onward_loan_is_as_strict",
      "update loan set instructions = array['Any'] where id = 3",
    )
  })
}

fn set_stage(loan: Int, figure: Int, stage: Str) -> Sql {
  "update loan_figure set stage = {stage} where loan_id = {loan} and figure_id = {figure}"
}

test "the database refuses a second holder, a broken chain and a forgotten figure" {
  with_server(() => {
    story = lent_story()
    april = Offer { to: story.friend.id, starts: 40, due: 50 }
    later = story.company.lend(story.set, april).int_at("id")
    expect_refused("one_holder", set_stage(later, story.bima, "borrowed"))
    expect_refused("chain_is_unbroken", set_stage(story.loans[1], story.arjuna, "returned"))
    expect_refused("chain_is_unbroken", set_stage(story.loans[0], story.semar, "homebound"))
    expect_refused(
      "open_until_returned_or_in_a_break",
      set_stage(story.loans[0], story.bima, "canceled"),
    )
    expect_refused("lent_figure_is_kept", "delete from loan_figure where loan_id = 3")
  })
}

test "the database only lets a figure be promised again under a recall that lends back" {
  with_server(() => {
    story = lent_story()
    again = set_stage(story.loans[0], story.bima, "promised")
    festival = Show { date: 9, figures: [story.bima], lends_back: true }
    expect story.company.perform(festival).status() == 201
    story.puppeteer.recall(festival)
    story.company.recall(Show { ..festival, lends_back: false })
    expect_refused("open_until_returned_or_in_a_break", again)

    story.company.recall(festival)
    run_sql(again)
  })
}

fn promise_again(loan: Int, figure: Int, since: Int) -> Sql {
  """
    update loan_figure set stage = 'promised', since = {march(since)}
    where loan_id = {loan} and figure_id = {figure}
    """
}

test "the database only lets a figure be promised again for a week after its recall lapses" {
  with_server(() => {
    story = lent_story()
    story.company.recall(Show { date: 9, figures: [story.bima], lends_back: true })
    expect_refused(
      "open_until_returned_or_in_a_break",
      promise_again(story.loans[0], story.bima, since: 17),
    )
    run_sql(promise_again(story.loans[0], story.bima, since: 16))
  })
}

test "the database refuses two promises of a figure for one day" {
  with_server(() => {
    story = promised_story()
    offer = Offer {
      to: story.friend.id,
      figures: [story.bima],
      starts: 27,
      due: 27,
      travel_days: 0,
    }

    beside = story.puppeteer.lend_onward(story.loans[0], offer).int_at("id")
    expect_refused(
      "new_promise_is_free",
      """
        insert into loan_figure (loan_id, figure_id, lender_id, since)
        values ({beside}, {story.semar}, {story.puppeteer.id}, now())
        """,
    )

    later = story.company.lend(story.set, Offer { ..offer, starts: 31, due: 50 }).int_at("id")
    expect_refused("added_days_are_free", "update loan set due_on = due_on + 1 where id = 1")
    expect_refused(
      "added_days_are_free",
      "update loan set starts_on = starts_on - 1 where id = {later}",
    )
  })
}

test "the database refuses to shorten a loan or change its conditions" {
  with_server(() => {
    _ = promised_story()
    expect_refused("terms_are_kept", "update loan set due_on = due_on - 1 where id = 3")
    expect_refused("terms_are_kept", "update loan set starts_on = starts_on + 1 where id = 3")
    expect_refused("terms_are_kept", "update loan set may_perform = false where id = 3")
    expect_refused("terms_are_kept", "update loan set onward_links = 3 where id = 1")
    expect_refused("terms_are_kept", "update loan set forbids = array[]::text[] where id = 1")
    expect_refused("terms_are_kept", "update loan set instructions = array[]::text[] where id = 1")
  })
}

test "the database refuses to move a performance and leave its span behind" {
  with_server(() => {
    story = promised_story()
    expect story.company.perform(Show { date: 9, figures: [story.bima] }).status() == 201
    expect_refused("span_is_around_date", "update performance set date = date + 1")
    expect_refused("span_is_around_date", "update performance set travel_days = 1")
  })
}
