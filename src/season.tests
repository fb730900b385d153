// Plays a generated summer through the server's routes, with several sheets, and compares each
// reply with the model. main.tests starts the server.
import json { Json }
import server/scenarios { Reply, TestClient, kill, start }
import ./lines { Line }
import ./model { Home, Model, Run, Splice }
import ./names { Name, Pair }
import ./plans {
  Choice, Event, Layout, Plan, Small, home_for, house_for, on_old_cables, pair_for, run_for,
  with_bits,
}
import ./sheet { Status }
import ./steps { Action, Check, Step }
import ./village { numbered }
import ./wiring { Wire }

// Reports, approvals, amendments, cancellations and removals go to the sheet in hand, which
// `take_up` changes. `resend` reports every number in a range, whether or not it's still to do.
// `resend_dropped` reports some remaining steps, along with all that have been dropped.
// `lay_again` enters the cable that was removed last, as it was or with other cabinets and pairs.
pub type Move =
  | work(Event)
  | lay_cable(Small, Small, Small, Small)
  | take_up(Small)
  | approve
  | remove
  | resend(Small, Small)
  | resend_dropped(Small)
  | restart
  | propose(Revision)
  | approve_amendment
  | withdraw
  | remove_cable(Small)
  | lay_again(Shape?)

pub data Shape { from: Small, to: Small, pairs: Small }

// An amendment that turns what remains into this plan. It may also drop a number, whatever has
// become of that step.
pub data Revision { plan: Plan, also_drops: Small?, is_by_planner: Bool }

pub type Moves = List<Move> where it.size <= 24

// A sheet that's partly done and usually canceled, and then two reports on any of the sheets so
// far. `Moves` seldom has several of those.
pub data Round { steps_done: Small, fate: Small, late: [(Small, Small); 2] }
pub type Rounds = List<Round> where 1 <= it.size <= 4

// Each round's plan passes, and moves the lines to other pairs of the new cables.
pub fn moves_for(rounds: Rounds) -> List<Move> {
  var moves = List<Move>()
  for shift, round in rounds {
    plan = Plan { choices: [Choice { uses_new: true, shift }; 3], slip: none }
    moves.extend([:work(:plan(plan)), :work(:report_next(round.steps_done))])
    moves.push(if round.fate < 9 { :work(:cancel) } else { :work(:finish) })
    for (sheet, more) in round.late {
      moves.extend([:take_up(sheet), :work(:report_next(more % 3 + 1))])
    }
  }

  moves
}

// Some work, an amendment, and something that happens while it waits. Then the planner tries to
// approve it. `Moves` seldom gets one approved.
pub data Detour { steps_done: Small, revision: Revision, meanwhile: Move?, resent: Small }
pub type Detours = List<Detour> where 1 <= it.size <= 4

pub fn moves_with(detours: Detours) -> List<Move> {
  plan = Plan { choices: [Choice { uses_new: true, shift: 0 }; 3], slip: none }
  var moves: List<Move> = [:work(:plan(plan))]
  for detour in detours {
    moves.extend([:work(:report_next(detour.steps_done % 4)), :propose(detour.revision)])
    if detour.meanwhile is some(move) { moves.push(move) }
    moves.extend([:approve_amendment, :withdraw, :resend_dropped(detour.resent % 3)])
  }

  moves.push(:work(:finish))
  moves
}

// A fault and a sheet that's partly done, and perhaps canceled. Then the planner tries to remove
// some cables and enter one again, and the work goes on. `Moves` seldom reuses a cable's name.
pub data Clearance {
  fault: (Small, Small),
  plan: Plan,
  steps_done: Small,
  is_canceled: Bool,
  meanwhile: Move?,
  cables: [Small; 3],
  shape: Shape?,
}

pub type Clearances = List<Clearance> where 1 <= it.size <= 3

pub fn moves_around(clearances: Clearances) -> List<Move> {
  var moves = List<Move>()
  for each in clearances {
    moves.extend([:work(:fault(each.fault.0, each.fault.1)), :work(:plan(each.plan))])
    moves.push(:work(:report_next(each.steps_done)))
    if each.is_canceled { moves.push(:work(:cancel)) }
    if each.meanwhile is some(move) { moves.push(move) }
    for cable in each.cables { moves.push(:remove_cable(cable)) }
    moves.extend([:lay_again(each.shape), :work(:finish)])
  }

  moves
}

data Records is Json {
  name: Text,
  exchange: Text,
  cables: List<Run>,
  subscribers: List<Home>,
  joins: List<Splice>,
  faulty_pairs: List<Pair>,
}

data Planned is Json { action: Action, at: Name, a: Wire, b: Wire }

fn planned(step: Step) -> Planned {
  Planned { action: step.action, at: step.at, a: step.a, b: step.b }
}

data ShownCommit is Json { steps: List<Step> }

data ShownStamp is Json { by: Text }

data ShownAmendment is Json {
  id: Text,
  drop: List<Step>,
  add: List<Step>,
  check: Check?,
  approved: ShownStamp?,
}

data Shown is Json {
  status: Status,
  commits: List<ShownCommit>,
  remaining: List<Step>,
  amendments: List<ShownAmendment>,
  outages: List<Line>,
  check: Check,
}

// What the model knows of an amendment.
data Rider { id: Text, is_by_planner: Bool, drop: List<Step>, add: List<Step> }

fn Rider.leaves(self, to_do: [Step]) -> List<Step> {
  (to_do + @add).filter(step => not @drop.has(step))
}

// What the model knows of a sheet.
data Paper {
  path: Text,
  steps: List<Step>,  // all that it has ever had, in order
  to_do: List<Step>,
  commits: List<List<Step>> = [],
  is_approved: Bool = false,
  is_canceled: Bool = false,
  has_later_approval: Bool = false,
  riders: List<Rider> = [],
  waiting: Rider? = none,
  last_rider_id: Text = "none",  // This one may have gone.
}

fn Paper.is_under_way(self) -> Bool { @is_approved and not @is_canceled and @to_do.size > 0 }

const settlement = "/settlements/a"

type Season {
  planner: TestClient,
  technician: TestClient,
  model: Model,
  papers: List<Paper> = [],
  in_hand: Int = 0,
  last_removed: Run? = none,
}

// The settlement starts with every line on the old cables.
pub fn play(
  planner: TestClient,
  technician: TestClient,
  layout: Layout,
  first: Plan,
  moves: [Move],
) {
  var model = layout.to_model()
  expect model.perform(on_old_cables.steps(model)) == []
  records = Records {
    name: "a",
    exchange: "ex",
    cables: model.cables,
    subscribers: model.homes,
    joins: model.splices,
    faulty_pairs: [],
  }

  expect planner.post("/settlements", json.encode(records)).status() == 201
  var season = Season { planner, technician, model }
  season.upload(first)
  for move in moves {
    season.make(move)
    season.compare()
  }
}

fn Season.make(edit self, move: Move) {
  to_do = copy @papers.get(@in_hand)?.to_do else []
  match move {
    :work(:plan(plan)) => @upload(plan)
    :work(:report(bits)) => @report(with_bits(to_do, bits).map(step => step.number))
    :work(:report_next(count)) => @report(to_do.first_items(count).map(step => step.number))
    :work(:finish) => @report(to_do.map(step => step.number))
    :work(:cancel) => @cancel()
    :work(:fault(cable, number)) => @report_fault(pair_for(cable, number))
    :work(:repair(n)) => @repair(@model.faults.get(n % 3) else pair_for(n, n))
    :work(:move_in(who, port, at)) => @move_in(home_for(who, port, at))
    :work(:move_out(who)) => @move_out(house_for(who))
    :lay_cable(name, from, to, pairs) => @lay_cable(run_for(name, from, to, pairs))
    :remove_cable(n) => @remove_cable(n)
    :lay_again(shape) => @lay_again(shape)
    :take_up(n) => if @papers.size > 0 { @in_hand = n % @papers.size }
    :approve => if @papers.size > 0 { @approve(@in_hand) }
    :remove => @remove()
    :resend(from, more) => @report(List.filled_by(more + 1, i => from + i))
    :propose(revision) => @propose(revision)
    :approve_amendment => @approve_amendment()
    :withdraw => @withdraw()
    :resend_dropped(count) => {
      dropped = @papers.get(@in_hand)?.riders.flat_map(rider => rider.drop) else []
      @report((dropped + to_do.first_items(count)).reversed().map(step => step.number))
    }
    :restart => {
      kill()
      start([])
    }
  }
}

// The planner tries to approve it at once.
fn Season.upload(edit self, plan: Plan) {
  steps = plan.steps(@model)
  body = json.object().put("title", "Plan").put("steps", steps.map(planned)).finish()
  reply = @technician.post("{settlement}/sheets", body)
  expect reply.status() == if steps.is_empty() { 400 } else { 201 }
  if steps.is_empty() { return }

  paper = Paper { path: "{settlement}/sheets/{reply.text_at("id")}", steps, to_do: steps }

  @expect_shown(reply, paper)
  @papers.push(paper)
  @approve(@papers.size - 1)
}

fn Season.approve(edit self, at: Int) {
  reply = @planner.post("{@papers[at].path}/approve", "")
  if @papers[at].is_canceled { return expect_refusal(reply, "canceled") }
  if @papers[at].is_approved { return expect_refusal(reply, "already_approved") }
  if not @model.passes(@papers[at].to_do) { return expect_refusal(reply, "check_failed") }
  if @papers.any(paper => paper.is_under_way()) {
    return expect_refusal(reply, "another_under_way")
  }

  for edit paper in @papers { paper.has_later_approval = paper.is_approved }
  @papers[at].is_approved = true
  @in_hand = at
  @expect_shown(reply, @papers[at])
}

fn Season.report(edit self, numbers: List<Int>) {
  var paper = @papers.get(@in_hand) else return, outcome = copy @model
  if numbers.is_empty() { return }
  reply = @technician.post("{paper.path}/commits", json.object().put("steps", numbers).finish())
  if paper.is_canceled and (paper.has_later_approval or not paper.is_approved) {
    return expect_refusal(reply, "canceled")
  }

  if not paper.is_approved { return expect_refusal(reply, "not_approved") }
  if numbers.any(n => n < 1 or n > paper.steps.size) {
    return expect_refusal(reply, "no_such_step")
  }

  for step in paper.steps {
    if numbers.has(step.number) and paper.riders.any(rider => rider.drop.has(step)) {
      expect reply.text_at("message").contains("step {step.number} ")
      return expect_refusal(reply, "step_dropped")
    }
  }

  done = paper.to_do.filter(step => numbers.has(step.number))
  if not outcome.perform(done).is_empty() { return expect_refusal(reply, "out_of_order") }

  paper.to_do.retain(step => not done.has(step))
  if not done.is_empty() { paper.commits.push(done) }
  if paper.to_do.is_empty() { paper.waiting = none }
  @model = outcome
  @expect_shown(reply, paper)
  @papers[@in_hand] = paper
}

fn Season.cancel(edit self) {
  paper = @papers.get(@in_hand) else return
  reply = @planner.post("{paper.path}/cancel", "")
  if paper.is_canceled { return expect_refusal(reply, "canceled") }
  if paper.to_do.is_empty() { return expect_refusal(reply, "finished") }

  @papers[@in_hand].is_canceled = true
  @papers[@in_hand].waiting = none
  @expect_shown(reply, @papers[@in_hand])
}

fn Season.remove(edit self) {
  paper = @papers.get(@in_hand) else return
  reply = @technician.delete(paper.path)
  if paper.is_approved { return expect_refusal(reply, "already_approved") }

  expect reply.status() == 204 and @technician.get(paper.path).status() == 404
  _ = @papers.remove(@in_hand)
  @in_hand = 0
}

fn Season.propose(edit self, revision: Revision) {
  var paper = @papers.get(@in_hand) else return
  wanted = revision.plan.steps(@model).map(planned)
  var drop = paper.to_do.filter(step => not wanted.has(planned(step))).map(step => step.number)
  if revision.also_drops is some(number) { drop.push(number) }
  add = wanted.filter(step => not paper.to_do.map(planned).has(step))

  body = json.object().put("reason", "Revised").put("drop", drop).put("add", add).finish()
  author = if revision.is_by_planner { @planner } else { @technician }
  reply = author.post("{paper.path}/amendments", body)
  if drop.is_empty() and add.is_empty() {
    expect reply.status() == 400
    return
  }

  if paper.is_canceled { return expect_refusal(reply, "canceled") }
  if not paper.is_approved { return expect_refusal(reply, "not_approved") }
  if paper.to_do.is_empty() { return expect_refusal(reply, "finished") }
  if paper.waiting is not none { return expect_refusal(reply, "amendment_waiting") }
  if drop.any(n => n < 1 or n > paper.steps.size) { return expect_refusal(reply, "no_such_step") }

  id = reply.text_at("amendments.{paper.riders.size}.id")
  expect id != paper.last_rider_id
  paper.last_rider_id = id
  paper.waiting = Rider {
    id,
    is_by_planner: revision.is_by_planner,
    drop: paper.steps.filter(step => drop.has(step.number)),
    add: numbered(add.map(step => (step.action, step.at, step.a, step.b)))
      .map(step => Step { ..step, number: paper.steps.size + step.number }),
  }

  @expect_shown(reply, paper)
  @papers[@in_hand] = paper
}

fn Paper.rider_path(self) -> Text { "{@path}/amendments/{@last_rider_id}" }

fn Paper.expect_none_waits(self, reply: Reply) {
  if @riders.last()?.id == @last_rider_id { return expect_refusal(reply, "already_approved") }
  expect reply.status() == 404
}

fn Season.approve_amendment(edit self) {
  var paper = @papers.get(@in_hand) else return
  reply = @planner.post("{paper.rider_path()}/approve", "")
  rider = paper.waiting else return paper.expect_none_waits(reply)
  if rider.is_by_planner { return expect_refusal(reply, "own_amendment") }
  if not rider.drop.all(step => paper.to_do.has(step))
      or not @model.passes(rider.leaves(paper.to_do)) {
    return expect_refusal(reply, "check_failed")
  }

  paper.to_do = rider.leaves(paper.to_do)
  paper.steps.extend(rider.add)
  paper.riders.push(rider)
  paper.waiting = none
  @expect_shown(reply, paper)
  @papers[@in_hand] = paper
}

// The technician tries first, and then the planner if it's hers.
fn Season.withdraw(edit self) {
  paper = @papers.get(@in_hand) else return
  reply = @technician.delete(paper.rider_path())
  rider = paper.waiting else return paper.expect_none_waits(reply)
  expect reply.status() == if rider.is_by_planner { 403 } else { 204 }
  if rider.is_by_planner { expect @planner.delete(paper.rider_path()).status() == 204 }
  @papers[@in_hand].waiting = none
}

fn Season.report_fault(edit self, pair: Pair) {
  reply = @technician.put("{settlement}/faults/{pair.0}/{pair.1}", "")
  if not @model.has_pair(pair) { return expect_refusal(reply, "no_such_pair") }
  expect reply.status() == 204
  @model.faults.push_unique(pair)
}

fn Season.repair(edit self, pair: Pair) {
  reply = @planner.delete("{settlement}/faults/{pair.0}/{pair.1}")
  if not @model.has_pair(pair) { return expect_refusal(reply, "no_such_pair") }
  expect reply.status() == 204
  @model.faults.retain(other => other != pair)
}

fn Season.lay_cable(edit self, run: Run) {
  reply = @planner.post("{settlement}/cables", json.encode(run))
  if @model.cables.any(other => other.name == run.name) {
    return expect_refusal(reply, "name_taken")
  }

  if run.from == run.to { return expect_refusal(reply, "same_cabinet") }
  expect reply.status() == 201
  @model.cables.push(run)
}

// A number past the last cable gives a name that may not be on record.
fn Season.remove_cable(edit self, n: Small) {
  name = copy @model.cables.get(n)?.name else pair_for(n, n).0
  reply = @planner.delete("{settlement}/cables/{name}")
  run = @model.cables.first_where(each => each.name == name)
    else return expect_refusal(reply, "no_such_cable")

  if @model.first_joined(run) is some((number, at)) {
    expect reply.text_at("message") == "pair {number} is joined at {at}"
    return expect_refusal(reply, "cable_in_use")
  }

  without = @model.without_cable(name)
  for paper in @papers.filter(each => each.is_under_way()) {
    var outcome = copy without
    if not outcome.perform(paper.to_do).is_empty() { return expect_refusal(reply, "conflict") }
  }

  expect reply.status() == 204
  @last_removed = run
  @model = without
}

fn Season.lay_again(edit self, shape: Shape?) {
  run = copy @last_removed else return
  other = shape else return @lay_cable(run)
  @lay_cable(Run { ..run_for(0, other.from, other.to, other.pairs), name: run.name })
}

fn Season.move_in(edit self, home: Home) {
  reply = @planner.post("{settlement}/subscribers", json.encode(home))
  expect reply.status() == if @model.move_in(home) { 201 } else { 409 }
}

fn Season.move_out(edit self, name: Name) {
  reply = @planner.delete("{settlement}/subscribers/{name}")
  if not @model.homes.any(home => home.name == name) {
    return expect_refusal(reply, "no_such_subscriber")
  }

  if @papers.any(paper => paper.is_under_way() and not @model.can_spare(name, paper.to_do)) {
    return expect_refusal(reply, "conflict")
  }

  expect reply.status() == 204
  @model.homes.retain(home => home.name != name)
}

fn expect_refusal(reply: Reply, code: Str) { expect reply.text_at("error") == code }

fn Season.expect_shown(self, reply: Reply, paper: Paper) {
  shown = json.decode<Shown>(reply.body)
  expect shown.remaining == paper.to_do and shown.commits.map(each => each.steps) == paper.commits
  expect shown.outages == @model.lines_out() and shown.status == @status_of(paper)

  @expect_check(shown.check, paper.to_do, [])

  var riders = copy paper.riders
  if paper.waiting is some(rider) { riders.push(rider) }
  expect shown.amendments.map(each => (each.id, each.drop, each.add))
    == riders.map(rider => (rider.id, rider.drop, rider.add))
  for i, each in shown.amendments {
    is_approved = i < paper.riders.size
    expect (each.approved is not none) == is_approved and (each.check is none) == is_approved
    check = each.check else continue
    gone = riders[i].drop.filter(step => not paper.to_do.has(step)).map(step => step.number)
    @expect_check(check, riders[i].leaves(paper.to_do), gone)
  }
}

// `gone` has the numbers of the steps that can't be dropped.
fn Season.expect_check(self, check: Check, steps: [Step], gone: [Int]) {
  var outcome = copy @model
  expect check.conflicts.map(conflict => conflict.step) == gone + outcome.perform(steps)
  expect check.conflicts.filter(each => each.reason == :not_remaining).map(each => each.step)
    == gone
  expect check.outages == outcome.lines_out()
  expect check.passes == (gone.is_empty() and @model.passes(steps))
}

fn Season.status_of(self, paper: Paper) -> Status {
  if paper.is_canceled { return :canceled }
  if not paper.is_approved { return :proposed }
  if paper.to_do.is_empty() { return :finished }
  if @model.passes(paper.to_do) { :approved } else { :suspended }
}

fn Season.compare(self) {
  records = json.decode<Records>(@technician.get(settlement).body)
  expect records.cables == @model.cables and records.subscribers == @model.homes
  expect records.faulty_pairs == @model.faults and @model.has_just(records.joins)
  expect @technician.get("{settlement}/outages").json_at("outages")
    == json.encode(@model.lines_out())

  listed = @technician.get("{settlement}/sheets")
  expect listed.int_at("sheets.size") == @papers.size
  for i, paper in @papers.reversed() {
    expect listed.text_at("sheets.{i}.status") == @status_of(paper).name
    expect listed.json_at("sheets.{i}.amendment_waiting") == "{paper.waiting is not none}"
    @expect_shown(@technician.get(paper.path), paper)
  }
}
