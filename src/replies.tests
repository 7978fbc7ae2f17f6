// Reads the server's replies for the tests, with each date as its day of March. These go by the
// names in the JSON, and not by the server's own types, so that a renamed field is noticed.
import json
import server/scenarios { Reply }
import ./days { Day, day_of }

// The code of a 409, which says which rule the request broke.
pub fn refusal(reply: Reply) -> Text {
  expect reply.status() == 409
  reply.text_at("code")
}

// The ids of the records in one of a reply's lists.
pub fn ids_in(reply: Reply, list: Str) -> List<Int> {
  List.filled_by(reply.int_at("{list}.size"), at => reply.int_at("{list}.{at}.id"))
}

fn day_at(item: json.Node, name: Str) -> Int { day_of(item.at(name).decode<Day>()) }

fn ids_at(item: json.Node, name: Str) -> List<Int> { item.at(name).decode<List<Int>>() }

// A `leave_by`, a `back_by` and any `resumes_on`.
pub type Days = (Int, Int, Int?)

fn days_in(item: json.Node) -> Days {
  resumes_on = item.at("resumes_on").opt_text().map(_ => day_at(item, "resumes_on"))
  (day_at(item.at("deadline"), "leave_by"), day_at(item.at("deadline"), "back_by"), resumes_on)
}

// ## Performances and plans

// The figure and the reason of each problem, in a performance or its plan.
pub fn problems_in(reply: Reply) -> List<(Int, Text)> {
  body = json.parse(reply.body)
  body.at("problems").items().map(item => (item.at("figure_id").int(), item.at("reason").text()))
}

pub data ShownLink { loan_id: Int, figure_ids: List<Int>, days: Days, is_cut_short: Bool }

pub fn links_in(plan: Reply) -> List<ShownLink> {
  body = json.parse(plan.body)
  body.at("links").items().map(item => ShownLink {
    loan_id: item.at("loan_id").int(),
    figure_ids: ids_at(item, "figure_ids"),
    days: days_in(item),
    is_cut_short: item.at("is_cut_short").bool(),
  })
}

// Just the loan and the days of each link.
pub fn deadlines_in(plan: Reply) -> List<(Int, Days)> {
  links_in(plan).map(link => (link.loan_id, link.days))
}

pub data ShownAway { figure_id: Int, holder_id: Int, loan_ids: List<Int>, earliest_return: Int }

pub fn away_in(plan: Reply) -> List<ShownAway> {
  body = json.parse(plan.body)
  body.at("figures_away").items().map(item => ShownAway {
    figure_id: item.at("figure_id").int(),
    holder_id: item.at("holder_id").int(),
    loan_ids: ids_at(item, "loan_ids"),
    earliest_return: day_at(item, "earliest_return"),
  })
}

pub data ShownAffected { id: Int, borrower_id: Int, date: Int, figure_ids: List<Int>, loan_id: Int }

pub fn affected_in(plan: Reply) -> List<ShownAffected> {
  body = json.parse(plan.body)
  body.at("affected_performances").items().map(item => ShownAffected {
    id: item.at("id").int(),
    borrower_id: item.at("borrower_id").int(),
    date: day_at(item, "date"),
    figure_ids: ids_at(item, "figure_ids"),
    loan_id: item.at("loan_id").int(),
  })
}

pub data ShownClash { id: Int, member_id: Int, figure_ids: List<Int>, first_night: Int }

pub fn clashes_in(page: Reply) -> List<ShownClash> {
  body = json.parse(page.body)
  body.at("items").items().map(item => ShownClash {
    id: item.at("id").int(),
    member_id: item.at("member_id").int(),
    figure_ids: ids_at(item, "figure_ids"),
    first_night: day_at(item, "first_night"),
  })
}

// ## Deadlines

// Some figures, their days, and whoever recalled them.
pub type Group = (List<Int>, Days, Int?)

pub data ShownDues { loan_id: Int, returns: List<Group>, breaks: List<Group> }

pub fn dues_in(page: Reply) -> List<ShownDues> {
  body = json.parse(page.body)
  body.at("items").items().map(item => ShownDues {
    loan_id: item.at("loan_id").int(),
    returns: groups_at(item, "returns"),
    breaks: groups_at(item, "breaks"),
  })
}

fn groups_at(item: json.Node, name: Str) -> List<Group> {
  item.at(name).items().map(group => {
    (ids_at(group, "figure_ids"), days_in(group), group.at("recalled_by").opt_int())
  })
}
