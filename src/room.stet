// Keeps room in memory and on the disk for the work that's reported.
import error
import io
import runtime
import semaphore
import settings
import system
import tasks
import server/http { Request, Response }
import server/marks
import server/saved_state { Author, Edit, EditWith }
import server/slots
import ./entries { entry_count }
import ./state { State, database }

// Writes take turns, so that only one holds its copies of the records at a time, and none adds to
// the journal while it's being rewritten.
pub locked port Turn = semaphore.Semaphore

pub data DataFolder { path: Path }

// Routes call this in place of `database.read`. A large read takes about as much memory as a write.
pub inline fn read<T: Copy + Owned>(
  request: Request,
  f: pure fn(State) -> T fails error.Error allowing marks.Rows,
) -> T {
  if memory_is_short() { return in_line(Turn, () => database.read(request, f)) }
  database.read(request, f)
}

// Routes call this in place of `database.write`.
pub inline fn write(request: Request, by: any Author, change: Edit<State, Response>) -> Response {
  in_line(Turn, () => save(request, by, change))
}

// Like `write`, for a plan: an upload, a proposal or a new settlement. A plan takes several times
// its body's size once it's parsed, so parsing waits for its turn too. `_body` only gives its type.
pub inline fn write_plan<P: http.Input>(
  edit out: http.Stream,
  request: Request,
  by: any Author,
  _body: http.Later<P>,
  change: EditWith<State, P, Response>,
) {
  let_in(() => {
    bytes = out.body()
    text = bytes.utf8() else fail error.bad_request("the body isn't valid UTF-8")

    // The store needs the body in the request, to tell a repeat from another use of the same key.
    whole = request.with_body(text)
    reply = in_line(Turn, () => {
      max_entries = room_for_plans()
      plan = whole.any_sent().read<P>()
      save(whole, by, (state, tx) => {
        response = change(edit state, edit tx, plan)

        // This is inside the change, so that a repeat of a plan that was saved isn't refused.
        if entry_count(state) > max_entries { fail no_room() }
        response
      })
    })

    send_now(edit out, reply)
  })
}

inline fn save(request: Request, by: any Author, change: Edit<State, Response>) -> Response {
  is_short = memory_is_short()
  response = database.write(request, by, (state, tx) => {
    reply = change(edit state, edit tx)

    // The store keeps a reply for a day in case of a repeat, unless it's marked as secret. It only
    // turns down large ones by itself when they've already taken all the room for plans.
    if is_short and reply.bytes() is some(body) and body.size > 2_000 { tx.mark_response_secret() }
    reply
  })

  trim_journal()
  response
}

// How many entries a plan may leave in the records. These take about a quarter of the limit. The
// runtime stops large requests at three quarters, and a report needs five times its settlement's
// size. Entries are counted because the memory in use wavers by megabytes, so that only decides
// when other things, such as idempotency keys, have taken the room.
fn room_for_plans() -> Int {
  if memory_in_use() > memory_limit() / 2 { 0 } else { (memory_limit() >> 20) * 1_000 }
}

fn memory_is_short() -> Bool { memory_in_use() > memory_limit() / 8 + (16 << 20) }

fn memory_limit() -> Int { runtime.read(:memory_limit) else system.no_limit }

// This leaves out what requests hold only while they run.
fn memory_in_use() -> Int { runtime.read(:memory_long_lived) else 0 }

fn no_room() -> error.Error {
  error.with_client_message(
    error.new(507, "the rest of the memory is kept for reports", code: "memory"),
    "there's no room for more plans until drafts are removed, or the server has more memory",
  )
}

fn in_line<R, E>(line: port semaphore.Semaphore, work: fn() -> R fails E) -> R {
  semaphore.with_permit(line, timeout: 30s, work) catch tasks.CancelReason(_) {
    fail error.unavailable("it waited too long for its turn")
  }
}

// A write appends whole rows to the journal, and a settlement's may be 20 MB. The store rewrites
// the journal in the background, but never catches up unless the writes pause. Records take less
// disk than memory, so a journal that's twice their size in memory is mostly out of date.
fn trim_journal() {
  in_memory = runtime.read(:memory_long_lived) else return
  tasks.isolated(() => {
    if journal_size() > 2 * in_memory { database.erase_removed_data() }
  }) catch why {
    // The write is saved, so it still gets its reply.
    Log.line("couldn't rewrite the journal: {why}")
  }
}

// The folder's other files, such as a copy from before an upgrade, wouldn't shrink with a rewrite.
fn journal_size() -> Int {
  files = io.list(settings.Given<DataFolder>.get().path)
  files.filter(file => file.name is "state.0" | "state.1").sum(file => file.stat.size)
}

// ## Plans that are arriving

// Only a few plans are let in at once, and the rest wait with their bodies unread. Otherwise they
// could fill the memory, or keep a report waiting for its turn until its time was up.
pub locked port Arrivals = semaphore.Semaphore

pub fn plans_at_once() -> Size { (memory_limit() / (64 << 20)).clamp(1, 8) }

// A plan's route needs these, so that its handler begins before its body is read. A request that
// waited any earlier would hold one of the few slots that every request needs in order to start.
pub fn plan_options(max_body: http.PositiveSize) -> http.Options {
  http.Options { max_body, stream_body: true }
}

// A plan that waits still holds a long call's slot, which a large report needs too. Each of up to
// four cores has a share of those, and must have some left even if all of the plans are on it.
fn let_in(work: fn() fails error.Error) {
  capacity = http.capacity() else return work()
  line = slots.Limit { name: "plans", max_per_key: capacity.max_long_running / 5 }
  slots.try_run(line, "", () => in_line(Arrivals, work))
    else fail error.unavailable("too many plans are waiting")
}

// `out.send` would wait for the handler to return. This keeps a plan in its place until its reply
// has gone, so that replies that nobody reads can't pile up.
fn send_now(edit out: http.Stream, take reply: Response) {
  body = reply.bytes() else return out.send(reply)
  var head = http.json(reply.status, "")
  if reply.is_repeat { head = head.as_repeat() }
  if out.start_response(head, body.size) { _ = out.write(body) }
}
