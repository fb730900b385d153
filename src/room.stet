// Keeps room on the disk for the work that's reported.
import error
import io
import runtime
import semaphore
import settings
import tasks
import server/http { Request, Response }
import server/saved_state { Author, Edit }
import ./state { State, database }

// Writes take turns, so that none adds to the journal while it's being rewritten.
pub locked port Turn = semaphore.Semaphore

pub data DataFolder { path: Path }

// Routes call this in place of `database.write`.
pub inline fn write(request: Request, by: any Author, change: Edit<State, Response>) -> Response {
  in_turn(() => {
    response = database.write(request, by, change)
    trim_journal()
    response
  })
}

fn in_turn<R, E>(work: fn() -> R fails E) -> R {
  semaphore.with_permit(Turn, work) catch tasks.CancelReason(_) {
    fail error.unavailable("it waited too long for its turn")
  }
}

// A write appends whole rows to the journal, and a settlement's may be 20 MB. The store rewrites
// the journal in the background, but never catches up unless the writes pause. Records take less
// disk than memory, so a folder that's twice their size in memory is mostly out of date.
fn trim_journal() {
  in_memory = runtime.read(:memory_long_lived) else return
  tasks.isolated(() => {
    on_disk = io.list(settings.Given<DataFolder>.get().path).sum(file => file.stat.size)
    if on_disk > 2 * in_memory { database.erase_removed_data() }
  }) catch why {
    // The write is saved, so it still gets its reply.
    Log.line("couldn't rewrite the journal: {why}")
  }
}
