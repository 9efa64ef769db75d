// The build may give a name to another file at any moment. So what's learned by looking a file up
// by its path only counts once the events have caught up, and show that the file kept that path.
import ./folders
import ./ledger { FileId, Ledger }
import ./source { Source }

// The file that was meant, and the path that it was looked up by.
pub data Lookup { id: FileId, path: Text }

// `new_names` are the paths that got a new holder since the lookup, and `book` has had the events.
pub fn Lookup.is_confirmed(self, new_names: Set<Text>, book: Ledger) -> Bool {
  book.path(@id) == @path and not @was_taken_over(new_names)
}

// If the path or a folder above it has just got a new holder, the lookup may have met either one.
pub fn Lookup.was_taken_over(self, new_names: Set<Text>) -> Bool {
  folders.any_at_or_above(@path, name => new_names.has(name))
}

// A name leads to its new file a moment before the event for that is queued. The folder stays
// locked in between, and looking up a name that the kernel hasn't cached waits for that lock. So
// each wait takes a new name, and each Waiter needs a `label` of its own.
pub type Waiter { label: Text, count: Int = 0 }

pub fn Waiter.new(label: Str) -> Waiter { Waiter { label } }

// Call this after a lookup, so that the next events have any change of name that it met.
pub fn Waiter.wait_for_folder(edit self, source: Source, path: Str) {
  @count += 1
  prefix = if path.find_last('/') is some(slash) { path[..slash + 1] } else { "" }
  _ = source.folder.exists("{prefix}.{@label}-{@count}") catch _ {}  // Only the wait matters.
}
