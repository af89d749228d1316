// The operators' desk, which keeps offering each entry until a server says that it's in the log.
import ./protocol { Batch, max_batch_entries }

pub type Desk { pub readonly entries: List<Text> = [], pub readonly confirmed: Size = 0 }

pub fn Desk.new() -> Desk { Desk {} }

pub fn Desk.write(edit self, entry: Str) { @entries.push(entry) }

// Returns the oldest entries that aren't confirmed yet.
pub fn Desk.offer(self) -> Batch? {
  if @confirmed >= @entries.size { return none }
  Batch { after: @confirmed, entries: @entries[@confirmed..].first_items(max_batch_entries) }
}

pub fn Desk.confirm(edit self, entry_count: Size) { @confirmed = max(@confirmed, entry_count) }
