import json
import server/scenarios { day, move_clock }
import ./days { march }
import ./scene { Offer, Person, Show, lent_story, with_server }

with scenarios

// Each group of figures that someone owes, the day of March that it leaves by, and who recalled it.
fn owed_by(borrower: Person) -> List<(List<Int>, Int, Int?)> {
  page = json.decode<Page<Owed>>(borrower.get("/deadlines").body)
  page.items.flat_map(owed => owed.returns).map(due => {
    leave_by = due.deadline.leave_by.number - march(0).number
    (due.figure_ids.map(id => id.value), leave_by, due.recalled_by?.value)
  })
}

test "a recall gives each borrower their deadline, for just the figures that are needed" {
  with_server(() => {
    story = lent_story()
    (company, arjuna, semar) = (story.company, story.arjuna, story.semar)
    id = company.perform(Show { date: 20, figures: [arjuna] }).int_at("id")
    expect owed_by(story.student) == [([arjuna, semar], 25, none)]

    expect story.puppeteer.client.put("/performances/{id}/recall", "").status() == 404
    expect company.client.put("/performances/{id}/recall", "").status() == 204
    expect owed_by(story.student) == [([arjuna], 15, company.id), ([semar], 25, none)]
    expect owed_by(story.friend) == [([arjuna], 14, company.id)]

    moved = Show { date: 22, figures: [arjuna] }
    expect company.client.put("/performances/{id}", moved.body()).status() == 200
    expect owed_by(story.friend) == [([arjuna], 16, company.id)]

    expect story.puppeteer.client.delete("/performances/{id}/recall").status() == 404
    expect company.client.delete("/performances/{id}/recall").status() == 204
    expect owed_by(story.friend) == [([arjuna], 24, none)]
  })
}

test "the earliest recall counts, until its performance is over" {
  with_server(() => {
    story = lent_story()
    story.company.recall(Show { date: 20, figures: [story.arjuna] })
    story.student.recall(Show { date: 10, figures: [story.arjuna] })
    expect owed_by(story.friend) == [([story.arjuna], 9, story.student.id)]

    move_clock(day * 10)
    expect owed_by(story.friend) == [([story.arjuna], 14, story.company.id)]
  })
}

test "a recall spares loans that end in time, or start after its performance" {
  with_server(() => {
    story = lent_story()
    april = Offer { to: story.friend.id, figures: [story.arjuna], starts: 31, due: 50 }
    expect story.company.lend(story.set, april).status() == 201
    story.company.recall(Show { date: 30, figures: story.set.figures })
    expect owed_by(story.friend) == [([story.arjuna], 24, none), ([story.arjuna], 48, none)]
  })
}
