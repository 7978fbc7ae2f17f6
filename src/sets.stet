// A set is an owner's chest of figures.
import error
import json { Json }
import sql { Row }
import server/db { Page, Tx }
import server/http { Created }
import server/row
import server/verbs { Verbs }
import ./access { Caller, FigureId, MemberId, SetId }
import ./custody { Link }
import ./inputs { Name, Paging, max_figures }
import ./ledger
import ./repeats { Saved, saved }

pub fn add_routes(edit router: http.Router<MemberId>) {
  router.read("GET /sets", list_sets)
  router.change_then("POST /sets", add_set, show_created)
  router.query("GET /sets/:id", show_set)
  router.change_then("POST /sets/:id/figures", add_figures, show_created)
  router.query("GET /figures/:id", show_figure)
}

const max_sets = 1000  // For each owner.

data PuppetSet is Json, Row { id: SetId, name: Text }
data Figure is Row { id: FigureId, name: Text }
data HeldFigure is Json { id: FigureId, name: Text, holder_id: MemberId }
data SetView is Json { id: SetId, name: Text, figures: List<HeldFigure> }

pub fn own_figure_ids(edit tx: Tx, caller: Caller, id: SetId) -> List<FigureId> {
  set = error.found(tx.find<PuppetSet>(access.own_sets(caller), id))
  tx.all<FigureId>("select id from {access.own_figures(caller)} where set_id = {set.id}")
}

fn list_sets(caller: Caller, paging: Paging) -> Page<PuppetSet> {
  db.page<PuppetSet>(access.own_sets(caller), "id", paging.page())
}

fn show_set(caller: Caller, edit tx: Tx, id: SetId) -> SetView {
  set = error.found(tx.find<PuppetSet>(access.own_sets(caller), id))
  figures = tx.all<Figure>(
    "select id, name from {access.own_figures(caller)} where set_id = {id} order by id"
  )
  chains = ledger.chains(edit tx, caller, figures.map(figure => figure.id))
  held = figures.map(figure => {
    HeldFigure { id: figure.id, name: figure.name, holder_id: chains[figure.id].holder() }
  })

  SetView { id, name: set.name, figures: held }
}

fn show_created(caller: Caller, edit tx: Tx, id: SetId) -> Created<SetView>? {
  Created(show_set(caller, edit tx, id))
}

data FigureView is Json {
  id: FigureId,
  name: Text,
  owner_id: MemberId,
  holder_id: MemberId,
  chain: List<Link>,
}

// Only those who are on a figure's chain now may see where it is.
fn show_figure(caller: Caller, edit tx: Tx, id: FigureId) -> FigureView {
  figure = error.found(tx.find<Figure>(access.figures(caller), id))
  chains = ledger.chains(edit tx, caller, [id])
  chain = chains[id]
  if chain.owner_id != caller.id and chain.links.all(link => link.borrower_id != caller.id) {
    fail error.not_found()
  }

  FigureView {
    id,
    name: figure.name,
    owner_id: chain.owner_id,
    holder_id: chain.holder(),
    chain: chain.links,
  }
}

data NewSet is Json { name: Name, figures: List<Name> = [] }

fn add_set(caller: Caller, edit tx: Tx, new: NewSet) -> Saved<SetId> {
  sets = access.own_sets(caller)
  if row.required(tx.one<Int>("select count(*) from {sets}")) >= max_sets {
    fail error.conflict("An owner may have {max_sets} sets.", code: "over_quota")
  }

  id = row.required(
    tx.execute_one<SetId>(
      "insert into {sets} (owner_id, name) values ({caller.id}, {new.name}) returning id"
    )
  )
  add_figures(caller, edit tx, id, NewFigures { figures: new.figures })
}

data NewFigures is Json { figures: List<Name> }
data FigureRow is Row { set_id: SetId, owner_id: MemberId, name: Text }

// Names may repeat, since a set often has several figures of one character.
fn add_figures(caller: Caller, edit tx: Tx, id: SetId, new: NewFigures) -> Saved<SetId> {
  if own_figure_ids(edit tx, caller, id).size + new.figures.size > max_figures {
    fail error.conflict("A set may have {max_figures} figures.", code: "over_quota")
  }

  rows = new.figures.map(name => FigureRow { set_id: id, owner_id: caller.id, name })
  _ = tx.insert_all(access.own_figures(caller), rows)
  saved(id)
}
