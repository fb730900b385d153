// Plays a generated summer through the server's routes, with several sheets, and compares each
// reply with the model. main.tests starts the server.
import json { Json }
import server/scenarios { Reply, TestClient, kill, start }
import ./lines { Line }
import ./model { Home, Model, Run, Splice }
import ./names { Name, Pair }
import ./plans {
  Choice, Event, Layout, Plan, Small, home_for, house_for, on_old_cables, pair_for, run_for,
  with_bits,
}
import ./sheet { Status }
import ./steps { Action, Check, Step }
import ./wiring { Wire }

// Reports, approvals, cancellations and removals go to the sheet in hand, which `take_up` changes.
// `resend` reports every number in a range, whether or not it's still to do.
pub type Move =
  | work(Event)
  | lay_cable(Small, Small, Small, Small)
  | take_up(Small)
  | approve
  | remove
  | resend(Small, Small)
  | restart

pub type Moves = List<Move> where it.size <= 24

// A sheet that's partly done and usually canceled, and then two reports on any of the sheets so
// far. `Moves` seldom has several of those.
pub data Round { steps_done: Small, fate: Small, late: [(Small, Small); 2] }
pub type Rounds = List<Round> where 1 <= it.size <= 4

// Each round's plan passes, and moves the lines to other pairs of the new cables.
pub fn moves_for(rounds: Rounds) -> List<Move> {
  var moves = List<Move>()
  for shift, round in rounds {
    plan = Plan { choices: [Choice { uses_new: true, shift }; 3], slip: none }
    moves.extend([:work(:plan(plan)), :work(:report_next(round.steps_done))])
    moves.push(if round.fate < 9 { :work(:cancel) } else { :work(:finish) })
    for (sheet, more) in round.late {
      moves.extend([:take_up(sheet), :work(:report_next(more % 3 + 1))])
    }
  }

  moves
}

data Records is Json {
  name: Text,
  exchange: Text,
  cables: List<Run>,
  subscribers: List<Home>,
  joins: List<Splice>,
  faulty_pairs: List<Pair>,
}

data Planned is Json { action: Action, at: Name, a: Wire, b: Wire }
data ShownCommit is Json { steps: List<Step> }

data Shown is Json {
  status: Status,
  commits: List<ShownCommit>,
  remaining: List<Step>,
  outages: List<Line>,
  check: Check,
}

// What the model knows of a sheet.
data Paper {
  path: Text,
  step_count: Int,
  to_do: List<Step>,
  commits: List<List<Step>> = [],
  is_approved: Bool = false,
  is_canceled: Bool = false,
  has_later_approval: Bool = false,
}

fn Paper.is_under_way(self) -> Bool { @is_approved and not @is_canceled and @to_do.size > 0 }

const settlement = "/settlements/a"

type Season {
  planner: TestClient,
  technician: TestClient,
  model: Model,
  papers: List<Paper> = [],
  in_hand: Int = 0,
}

// The settlement starts with every line on the old cables.
pub fn play(
  planner: TestClient,
  technician: TestClient,
  layout: Layout,
  first: Plan,
  moves: [Move],
) {
  var model = layout.to_model()
  expect model.perform(on_old_cables.steps(model)) == []
  records = Records {
    name: "a",
    exchange: "ex",
    cables: model.cables,
    subscribers: model.homes,
    joins: model.splices,
    faulty_pairs: [],
  }

  expect planner.post("/settlements", json.encode(records)).status() == 201
  var season = Season { planner, technician, model }
  season.upload(first)
  for move in moves {
    season.make(move)
    season.compare()
  }
}

fn Season.make(edit self, move: Move) {
  to_do = copy @papers.get(@in_hand)?.to_do else []
  match move {
    :work(:plan(plan)) => @upload(plan)
    :work(:report(bits)) => @report(with_bits(to_do, bits).map(step => step.number))
    :work(:report_next(count)) => @report(to_do.first_items(count).map(step => step.number))
    :work(:finish) => @report(to_do.map(step => step.number))
    :work(:cancel) => @cancel()
    :work(:fault(cable, number)) => @report_fault(pair_for(cable, number))
    :work(:repair(n)) => @repair(@model.faults.get(n % 3) else pair_for(n, n))
    :work(:move_in(who, port, at)) => @move_in(home_for(who, port, at))
    :work(:move_out(who)) => @move_out(house_for(who))
    :lay_cable(name, from, to, pairs) => @lay_cable(run_for(name, from, to, pairs))
    :take_up(n) => if @papers.size > 0 { @in_hand = n % @papers.size }
    :approve => if @papers.size > 0 { @approve(@in_hand) }
    :remove => @remove()
    :resend(from, more) => @report(List.filled_by(more + 1, i => from + i))
    :restart => {
      kill()
      start([])
    }
  }
}

// The planner tries to approve it at once.
fn Season.upload(edit self, plan: Plan) {
  steps = plan.steps(@model)
  planned = steps.map(step => Planned { action: step.action, at: step.at, a: step.a, b: step.b })
  body = json.object().put("title", "Plan").put("steps", planned).finish()
  reply = @technician.post("{settlement}/sheets", body)
  expect reply.status() == if steps.is_empty() { 400 } else { 201 }
  if steps.is_empty() { return }

  paper = Paper {
    path: "{settlement}/sheets/{reply.text_at("id")}",
    step_count: steps.size,
    to_do: steps,
  }

  @expect_shown(reply, paper)
  @papers.push(paper)
  @approve(@papers.size - 1)
}

fn Season.approve(edit self, at: Int) {
  reply = @planner.post("{@papers[at].path}/approve", "")
  if @papers[at].is_canceled { return expect_refusal(reply, "canceled") }
  if @papers[at].is_approved { return expect_refusal(reply, "already_approved") }
  if not @model.passes(@papers[at].to_do) { return expect_refusal(reply, "check_failed") }
  if @papers.any(paper => paper.is_under_way()) {
    return expect_refusal(reply, "another_under_way")
  }

  for edit paper in @papers { paper.has_later_approval = paper.is_approved }
  @papers[at].is_approved = true
  @in_hand = at
  @expect_shown(reply, @papers[at])
}

fn Season.report(edit self, numbers: List<Int>) {
  var paper = @papers.get(@in_hand) else return, outcome = copy @model
  if numbers.is_empty() { return }
  reply = @technician.post("{paper.path}/commits", json.object().put("steps", numbers).finish())
  if paper.is_canceled and (paper.has_later_approval or not paper.is_approved) {
    return expect_refusal(reply, "canceled")
  }

  if not paper.is_approved { return expect_refusal(reply, "not_approved") }
  if numbers.any(n => n < 1 or n > paper.step_count) {
    return expect_refusal(reply, "no_such_step")
  }

  done = paper.to_do.filter(step => numbers.has(step.number))
  if not outcome.perform(done).is_empty() { return expect_refusal(reply, "out_of_order") }

  paper.to_do.retain(step => not done.has(step))
  if not done.is_empty() { paper.commits.push(done) }
  @model = outcome
  @expect_shown(reply, paper)
  @papers[@in_hand] = paper
}

fn Season.cancel(edit self) {
  paper = @papers.get(@in_hand) else return
  reply = @planner.post("{paper.path}/cancel", "")
  if paper.is_canceled { return expect_refusal(reply, "canceled") }
  if paper.to_do.is_empty() { return expect_refusal(reply, "finished") }

  @papers[@in_hand].is_canceled = true
  @expect_shown(reply, @papers[@in_hand])
}

fn Season.remove(edit self) {
  paper = @papers.get(@in_hand) else return
  reply = @technician.delete(paper.path)
  if paper.is_approved { return expect_refusal(reply, "already_approved") }

  expect reply.status() == 204 and @technician.get(paper.path).status() == 404
  _ = @papers.remove(@in_hand)
  @in_hand = 0
}

fn Season.report_fault(edit self, pair: Pair) {
  expect @technician.put("{settlement}/faults/{pair.0}/{pair.1}", "").status() == 204
  @model.faults.push_unique(pair)
}

fn Season.repair(edit self, pair: Pair) {
  expect @planner.delete("{settlement}/faults/{pair.0}/{pair.1}").status() == 204
  @model.faults.retain(other => other != pair)
}

fn Season.lay_cable(edit self, run: Run) {
  reply = @planner.post("{settlement}/cables", json.encode(run))
  if @model.cables.any(other => other.name == run.name) {
    return expect_refusal(reply, "name_taken")
  }

  if run.from == run.to { return expect_refusal(reply, "same_cabinet") }
  expect reply.status() == 201
  @model.cables.push(run)
}

fn Season.move_in(edit self, home: Home) {
  reply = @planner.post("{settlement}/subscribers", json.encode(home))
  expect reply.status() == if @model.move_in(home) { 201 } else { 409 }
}

fn Season.move_out(edit self, name: Name) {
  reply = @planner.delete("{settlement}/subscribers/{name}")
  if not @model.homes.any(home => home.name == name) {
    return expect_refusal(reply, "no_such_subscriber")
  }

  if @papers.any(paper => paper.is_under_way() and not @model.can_spare(name, paper.to_do)) {
    return expect_refusal(reply, "conflict")
  }

  expect reply.status() == 204
  @model.homes.retain(home => home.name != name)
}

fn expect_refusal(reply: Reply, code: Str) { expect reply.text_at("error") == code }

fn Season.expect_shown(self, reply: Reply, paper: Paper) {
  shown = json.decode<Shown>(reply.body)
  expect shown.remaining == paper.to_do and shown.commits.map(each => each.steps) == paper.commits
  expect shown.outages == @model.lines_out() and shown.status == @status_of(paper)

  var outcome = copy @model
  expect shown.check.conflicts.map(conflict => conflict.step) == outcome.perform(paper.to_do)
  expect shown.check.outages == outcome.lines_out()
  expect shown.check.passes == @model.passes(paper.to_do)
}

fn Season.status_of(self, paper: Paper) -> Status {
  if paper.is_canceled { return :canceled }
  if not paper.is_approved { return :proposed }
  if paper.to_do.is_empty() { return :finished }
  if @model.passes(paper.to_do) { :approved } else { :suspended }
}

fn Season.compare(self) {
  records = json.decode<Records>(@technician.get(settlement).body)
  expect records.cables == @model.cables and records.subscribers == @model.homes
  expect records.faulty_pairs == @model.faults and @model.has_just(records.joins)
  expect @technician.get("{settlement}/outages").json_at("outages")
    == json.encode(@model.lines_out())

  listed = @technician.get("{settlement}/sheets")
  expect listed.int_at("sheets.size") == @papers.size
  for i, paper in @papers.reversed() {
    expect listed.text_at("sheets.{i}.status") == @status_of(paper).name
    @expect_shown(@technician.get(paper.path), paper)
  }
}
