// Keeps room in memory and on the disk for the work that's reported.
import error
import io
import runtime
import semaphore
import settings
import system
import tasks
import server/http { Request, Response }
import server/saved_state { Author, Edit }
import ./state { State, database }

// Writes take turns, so that none adds to the journal while it's being rewritten.
pub locked port Turn = semaphore.Semaphore

pub data DataFolder { path: Path }

// Routes call this in place of `database.write`.
pub inline fn write(request: Request, by: any Author, change: Edit<State, Response>) -> Response {
  in_turn(() => save(request, by, change))
}

// Like `write`, for a plan: an upload, a proposal or a new settlement. It's refused inside the
// change, so that a repeat of one that was saved isn't told that it wasn't.
pub inline fn write_plan(
  request: Request,
  by: any Author,
  change: Edit<State, Response>,
) -> Response {
  in_turn(() => {
    is_full = memory_in_use() > room_for_plans()
    save(request, by, (state, tx) => {
      response = change(edit state, edit tx)
      if is_full { fail no_room() }
      response
    })
  })
}

inline fn save(request: Request, by: any Author, change: Edit<State, Response>) -> Response {
  response = database.write(request, by, change)
  trim_journal()
  response
}

// The runtime stops any large request at three quarters of the limit. Plans stop well short of
// that, since a report needs about five times its settlement's size. The 16 MB are the program's.
fn room_for_plans() -> Int { memory_limit() / 4 + (16 << 20) }

fn memory_limit() -> Int { runtime.read(:memory_limit) else system.no_limit }

// This leaves out what requests hold only while they run.
fn memory_in_use() -> Int { runtime.read(:memory_long_lived) else 0 }

fn no_room() -> error.Error {
  error.with_client_message(
    error.new(507, "the rest of the memory is kept for reports", code: "memory"),
    "there's no room for more plans until drafts are removed, or the server has more memory",
  )
}

fn in_turn<R, E>(work: fn() -> R fails E) -> R {
  semaphore.with_permit(Turn, work) catch tasks.CancelReason(_) {
    fail error.unavailable("it waited too long for its turn")
  }
}

// A write appends whole rows to the journal, and a settlement's may be 20 MB. The store rewrites
// the journal in the background, but never catches up unless the writes pause. Records take less
// disk than memory, so a folder that's twice their size in memory is mostly out of date.
fn trim_journal() {
  in_memory = runtime.read(:memory_long_lived) else return
  tasks.isolated(() => {
    on_disk = io.list(settings.Given<DataFolder>.get().path).sum(file => file.stat.size)
    if on_disk > 2 * in_memory { database.erase_removed_data() }
  }) catch why {
    // The write is saved, so it still gets its reply.
    Log.line("couldn't rewrite the journal: {why}")
  }
}
