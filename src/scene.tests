// Helpers for the tests that run the real server beside an empty database, on a simulated network
// and clock. Their days are those of March 2027, and every scene starts on day 1, at 16:00 in Java.
import json
import sql
import server/db { Schema }
import server/scenarios { Reply, TestClient, as_user, day, move_clock }
import server/test_db
import ./conditions { Conditions, Kind }
import ./database
import ./days { day_of, march }
import ./main
import ./replies { Group, ShownDues, dues_in, ids_in, problems_in }

const admin_token: Str = "the admin's token for tests"

pub fn with_server(scene: fn()) { with_server_after([], scene) }

pub fn with_server_after(inserts: [Sql], scene: fn()) {
  with_server_from(database.Migrations.steps, inserts, scene)
}

// The database has only had these migrations, and the server runs the rest.
pub fn with_server_from(steps: [db.Step], inserts: [Sql], scene: fn()) {
  token = "ADMIN_TOKEN={admin_token}"
  test_db.run(main.main, steps, settings: [token], inserts: inserts, scene)
}

pub fn go_to_day(next: Int) {
  today = day_of(days.today())
  expect next >= today
  move_clock(day * (next - today))
}

// Writes to the scene's database, behind the server's back.
pub fn run_sql(statement: Sql) {
  with db.Pool = db.new_pool(), db.Db = test_db.of_scene() {
    _ = db.execute(db.unchecked(statement))
  }
}

// How much of their replies the database keeps, for repeats of writes that had an idempotency key.
pub fn bytes_kept() -> Int {
  rows = test_db.rows("""
    select coalesce(octet_length(response), 0) + coalesce(octet_length(body), 0) from acted_once
    """)
  rows.sum(row => row[0]?.to_int() else panic("it's a number"))
}

pub fn with_token(name: Str, token: Str) -> TestClient {
  as_user(name).with_header("authorization", "Bearer {token}")
}

pub fn admin() -> TestClient { with_token("admin", admin_token) }

pub data Person { id: Int, client: TestClient }

pub fn join(name: Str) -> Person {
  id = admin().post("/accounts", json.object().put("name", name).finish()).int_at("id")
  token = admin().post("/accounts/{id}/token", "").text_at("token")
  Person { id, client: with_token(name, token) }
}

// The same person, with this idempotency key on each request.
pub fn Person.with_key(self, key: Str) -> Person {
  Person { id: @id, client: @client.with_header("idempotency-key", key) }
}

pub fn Person.get(self, path: Str) -> Reply { @client.get(path) }
pub fn Person.post(self, path: Str, body: Str = "") -> Reply { @client.post(path, body) }

pub data Chest { id: Int, figures: List<Int> }

pub fn Person.add_set(self, figures: [Str], name: Str = "Kyai Kanyut") -> Chest {
  reply = @post("/sets", json.object().put("name", name).put("figures", figures).finish())
  Chest { id: reply.int_at("id"), figures: ids_in(reply, "figures") }
}

// A loan to ask for. Its days are in March.
pub data Offer {
  to: Int,
  figures: List<Int>? = none,
  starts: Int = 1,
  due: Int = 30,
  travel_days: Int = 2,
  conditions: Conditions? = none,
}

pub fn Offer.body(self) -> Text {
  json.object()
    .put("borrower_id", @to)
    .put("figure_ids", @figures)
    .put("starts_on", march(@starts))
    .put("due_on", march(@due))
    .put("travel_days", @travel_days)
    .put("conditions", @conditions)
    .finish()
}

pub fn Person.lend(self, set: Chest, offer: Offer) -> Reply {
  @post("/sets/{set.id}/loans", offer.body())
}

pub fn Person.lend_onward(self, loan: Int, offer: Offer) -> Reply {
  @post("/loans/{loan}/onward-loans", offer.body())
}

fn Person.record(self, loan: Int, action: Str, figures: [Int]) -> Reply {
  body = json.object().put("action", action).put("figure_ids", figures).finish()
  @post("/loans/{loan}/handovers", body)
}

pub fn Person.send(self, loan: Int, figures: [Int]) -> Reply { @record(loan, "sent", figures) }

pub fn Person.receive(self, loan: Int, figures: [Int]) -> Reply {
  @record(loan, "received", figures)
}

pub fn Person.cancel(self, loan: Int, figures: List<Int>? = none) -> Reply {
  @post("/loans/{loan}/cancel", json.object().put("figure_ids", figures).finish())
}

pub fn Person.sees_open(self, loan: Int) -> Bool {
  @get("/loans/{loan}").json_at("is_open") == "true"
}

pub fn Person.stages(self, loan: Int) -> List<Text> {
  reply = @get("/loans/{loan}")
  body = json.parse(reply.body)
  body.at("figures").items().map(figure => figure.at("stage").text())
}

// The deadlines of a borrower who has just one open loan.
fn Person.dues(self) -> ShownDues {
  loans = dues_in(@get("/deadlines"))
  expect loans.size == 1
  loans[0]
}

// Each group of figures that goes back for good, the day that it leaves by, and who recalled it.
pub fn Person.returns(self) -> List<(List<Int>, Int, Int?)> {
  @dues().returns.map(((figures, (leave_by, _, _), lender)) => (figures, leave_by, lender))
}

pub fn Person.breaks(self) -> List<Group> { @dues().breaks }

// A performance to enter. Its date is in March.
pub data Show {
  title: Text = "Dewa Ruci",
  date: Int,
  travel_days: Int = 0,
  kinds: List<Kind> = [],
  figures: List<Int>,
  lends_back: Bool? = none,  // With none, the field is left out.
}

pub fn Show.body(self) -> Text {
  fields = json.object()
    .put("title", @title)
    .put("date", march(@date))
    .put("travel_days", @travel_days)
    .put("kinds", @kinds)
    .put("figure_ids", @figures)
  lends_back = @lends_back else return fields.finish()
  fields.put("lends_back", lends_back).finish()
}

pub fn Person.perform(self, show: Show) -> Reply { @post("/performances", show.body()) }

// A performance that was accepted.
pub data Booking { performer: Person, id: Int }

pub fn Person.book(self, show: Show) -> Booking {
  reply = @perform(show)
  expect reply.status() == 201 and problems_in(reply).is_empty()
  Booking { performer: self, id: reply.int_at("id") }
}

// Enters a performance, and recalls its figures.
pub fn Person.recall(self, show: Show) { @book(show).recall() }

pub fn Booking.path(self) -> Text { "/performances/{@id}" }
pub fn Booking.get(self) -> Reply { @performer.get(@path()) }
pub fn Booking.plan(self) -> Reply { @performer.get("{@path()}/plan") }
pub fn Booking.clashes(self) -> Reply { @performer.get("{@path()}/clashes") }
pub fn Booking.put(self, show: Show) -> Reply { @performer.client.put(@path(), show.body()) }

// Just the reason for each of its problems.
pub fn Booking.reasons(self) -> List<Text> { problems_in(@get()).map(((_, reason)) => reason) }

pub fn Booking.recall(self) {
  expect @performer.client.put("{@path()}/recall", "").status() == 204
}

pub fn Booking.withdraw(self) {
  expect @performer.client.delete("{@path()}/recall").status() == 204
}

pub fn Booking.delete(self) { expect @performer.client.delete(@path()).status() == 204 }

// The spec's story. A company lends a set to a puppeteer, who lends two figures to a student, who
// lends one to a friend. The loans are due on March 30, 27 and 25, and take 3, 2 and 1 days back.
pub data Story {
  company: Person,
  puppeteer: Person,
  student: Person,
  friend: Person,
  set: Chest,
  arjuna: Int,  // It goes to the friend.
  semar: Int,   // It goes to the student.
  bima: Int,    // It goes to the puppeteer.
  loans: List<Int>,
}

// The people and the set, before any loan is made.
pub fn unlent_story() -> Story {
  (company, puppeteer) = (join("company"), join("puppeteer"))
  (student, friend) = (join("student"), join("friend"))
  set = company.add_set(["Arjuna", "Semar", "Bima"])
  (arjuna, semar, bima) = (set.figures[0], set.figures[1], set.figures[2])
  Story { company, puppeteer, student, friend, set, arjuna, semar, bima, loans: [] }
}

// Makes the loans, but hands nothing over.
pub fn promised_story() -> Story {
  story = unlent_story()
  Story { company, puppeteer, student, friend, set, arjuna, semar, .. } = story

  asked = Conditions { onward_links: 2, forbids: [:outdoors], instructions: ["Keep dry"] }
  whole_set = Offer { to: puppeteer.id, due: 30, travel_days: 3, conditions: asked }
  first = company.lend(set, whole_set).int_at("id")
  a_few = Offer { to: student.id, figures: [arjuna, semar], due: 27, travel_days: 2 }
  second = puppeteer.lend_onward(first, a_few).int_at("id")
  just_one = Offer { to: friend.id, figures: [arjuna], due: 25, travel_days: 1 }
  third = student.lend_onward(second, just_one).int_at("id")

  Story { ..copy story, loans: [first, second, third] }
}

// The same, once each borrower has their figures.
pub fn lent_story() -> Story {
  story = promised_story()
  expect story.puppeteer.receive(story.loans[0], story.set.figures).status() == 201
  expect story.student.receive(story.loans[1], [story.arjuna, story.semar]).status() == 201
  expect story.friend.receive(story.loans[2], [story.arjuna]).status() == 201
  story
}

// A shorter story, in which a company lends just two figures to a puppeteer. The puppeteer's
// student has none yet.
pub data Pair {
  company: Person,
  puppeteer: Person,
  student: Person,
  set: Chest,
  arjuna: Int,
  semar: Int,
  loan: Int,
}

pub fn promised_pair(starts: Int = 1, due: Int = 60, travel_days: Int = 2) -> Pair {
  (company, puppeteer, student) = (join("company"), join("puppeteer"), join("student"))
  set = company.add_set(["Arjuna", "Semar"])
  asked = Conditions { onward_links: 1 }
  offer = Offer { to: puppeteer.id, starts, due, travel_days, conditions: asked }
  loan = company.lend(set, offer).int_at("id")
  Pair { company, puppeteer, student, set, arjuna: set.figures[0], semar: set.figures[1], loan }
}

pub fn lent_pair(starts: Int = 1, due: Int = 60, travel_days: Int = 2) -> Pair {
  pair = promised_pair(starts, due, travel_days)
  expect pair.puppeteer.receive(pair.loan, pair.set.figures).status() == 201
  pair
}

// The student receives both figures, under a loan with 1 travel day.
pub fn Pair.lend_to_student(self, due: Int) -> Int {
  onward =
    @puppeteer.lend_onward(@loan, Offer { to: @student.id, due, travel_days: 1 }).int_at("id")
  expect @student.receive(onward, @set.figures).status() == 201
  onward
}

// The puppeteer promises Arjuna to the student, with 1 travel day.
pub fn Pair.offer_arjuna(self, starts: Int, due: Int) -> Reply {
  offer = Offer { to: @student.id, figures: [@arjuna], starts, due, travel_days: 1 }
  @puppeteer.lend_onward(@loan, offer)
}

// A performance with just Arjuna.
pub fn Pair.show(self, date: Int, travel_days: Int = 0) -> Show {
  Show { date, travel_days, figures: [@arjuna] }
}

// The company books Arjuna, but doesn't recall him yet.
pub fn Pair.book_festival(
  self,
  date: Int,
  travel_days: Int = 0,
  lends_back: Bool = true,
) -> Booking {
  @company.book(Show { ..@show(date, travel_days), lends_back })
}
