// Receipts that are only recorded once their recall has lapsed, which is on day 11 here. Those that
// come during a break are in breaks.tests.
import server/scenarios
import ./scene { Pair, Show, go_to_day, lent_pair, with_server }

with scenarios

test "a receipt in the week after a recall lapses keeps the loan and its onward promises" {
  with_server(() => {
    pair = lent_pair()
    festival = pair.book_festival(10)
    Pair { company, puppeteer, student, arjuna, loan, .. } = pair
    onward = pair.offer_arjuna(20, 50).int_at("id")
    (exam, wedding) = (student.book(pair.show(30)), puppeteer.book(pair.show(40)))
    festival.recall()
    go_to_day(8)
    expect puppeteer.send(loan, [arjuna]).status() == 201

    today = each(11, 17, 18)
    go_to_day(today)
    expect festival.get().json_at("is_recalling") == "false"
    expect puppeteer.breaks().is_empty() and student.breaks().is_empty()
    expect wedding.reasons() == if today == 18 { ["sent_home"] } else { [] }
    expect exam.reasons().is_empty()

    expect company.receive(loan, [arjuna]).status() == 201
    stages = [loan, onward].map(id => company.stages(id)[0])
    if today == 18 {
      expect stages == ["returned", "canceled"]
    } else {
      expect stages == ["promised", "promised"]
      expect wedding.reasons().is_empty() and exam.reasons().is_empty()
      expect company.send(loan, [arjuna]).status() == 201
    }
  })
}

test "every lender on a chain may record their receipt after the recall has lapsed" {
  with_server(() => {
    pair = lent_pair()
    festival = pair.book_festival(10)
    Pair { company, puppeteer, arjuna, semar, loan, .. } = pair
    onward = pair.lend_to_student(due: 50)
    festival.recall()
    go_to_day(11)
    expect puppeteer.receive(onward, [arjuna, semar]).status() == 201
    expect company.receive(loan, [arjuna, semar]).status() == 201
    for id in [loan, onward] { expect company.stages(id) == ["promised", "returned"] }
    expect company.get("/figures/{arjuna}").int_at("holder_id") == company.id
  })
}

test "a late receipt is final once there's no time for the figure to go down again" {
  with_server(() => {
    // Either way, Arjuna has to leave for good by day 14.
    is_recalled_for_good = each(false, true)
    pair = lent_pair(due: if is_recalled_for_good { 60 } else { 16 })
    festival = pair.book_festival(10)
    if is_recalled_for_good { pair.company.recall(pair.show(16)) }
    festival.recall()

    (today, stage) = each((12, "promised"), (13, "returned"))
    go_to_day(today)
    expect pair.company.receive(pair.loan, [pair.arjuna]).status() == 201
    expect pair.company.stages(pair.loan)[0] == stage
  })
}

test "a late receipt is final if the recall was withdrawn, deleted or moved, or never lent back" {
  with_server(() => {
    change = each(0..4)
    pair = lent_pair()
    festival = pair.book_festival(10, lends_back: change < 3)
    Pair { company, arjuna, loan, .. } = pair
    festival.recall()
    go_to_day(11)
    moved = Show { ..pair.show(30), lends_back: true }
    match change {
      0 => festival.withdraw()
      1 => festival.delete()
      2 => expect festival.put(moved).status() == 200
      else => {}
    }

    expect company.receive(loan, [arjuna]).status() == 201
    expect company.stages(loan)[0] == "returned"
  })
}

test "a recall that would have ended the loan doesn't make a receipt final once it has lapsed" {
  with_server(() => {
    pair = lent_pair()
    festival = pair.book_festival(10)
    Pair { company, puppeteer, student, arjuna, .. } = pair
    onward = pair.lend_to_student(due: 19)
    festival.recall()
    company.recall(Show { ..pair.show(12, travel_days: 3), lends_back: each(false, true) })
    expect student.returns()[0] == ([arjuna], 6, company.id)

    go_to_day(16)
    expect puppeteer.receive(onward, [arjuna]).status() == 201
    expect student.stages(onward)[0] == "promised"
  })
}
