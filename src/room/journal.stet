// Keeps the store's journal from outgrowing the records.
part of room

pub data DataFolder { path: Path }

// A write appends whole rows to the journal, and a settlement's may be 20 MB. The store rewrites
// the journal in the background, but never catches up unless the writes pause.
fn trim_journal() {
  in_memory = runtime.read(:memory_long_lived) else return
  tasks.isolated(() => {
    if journal_size() > max_journal_ratio * in_memory { database.erase_removed_data() }
  }) catch why {
    // The write is saved, so it still gets its reply.
    Log.line("couldn't rewrite the journal: {why}")
  }
}

// The folder's other files, such as a copy from before an upgrade, wouldn't shrink with a rewrite.
fn journal_size() -> Int {
  files = io.list(settings.Given<DataFolder>.get().path)
  files.filter(file => file.name is "state.0" | "state.1").sum(file => file.stat.size)
}
