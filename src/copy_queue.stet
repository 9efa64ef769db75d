// The files that wait for their next slice to be copied. Adding one that's waiting changes nothing.
import ./ledger { FileId }

// A file that's removed only leaves `waiting`, so an id that's taken from either line may be stale.
// `remove` tells.
pub type CopyQueue {
  waiting: Set<FileId> = Set(),
  ready: Deque<FileId> = Deque(),
  // Files that may still be open for writing. They're tried again in the next turn.
  postponed: List<FileId> = [],
}

pub fn CopyQueue.new() -> CopyQueue { CopyQueue {} }
pub fn CopyQueue.has(self, id: FileId) -> Bool { @waiting.has(id) }
pub fn CopyQueue.has_ready(self) -> Bool { not @ready.is_empty() }
pub fn CopyQueue.has_postponed(self) -> Bool { not @postponed.is_empty() }

pub fn CopyQueue.add(edit self, id: FileId) {
  if not @has(id) { @ready.push_back(id) }
  @waiting.add(id)
}

pub fn CopyQueue.postpone(edit self, id: FileId) {
  if not @has(id) { @postponed.push(id) }
  @waiting.add(id)
}

// Returns false if the file wasn't waiting.
pub fn CopyQueue.remove(edit self, id: FileId) -> Bool { @waiting.swap_remove(id) }

pub fn CopyQueue.take_ready(edit self, max_count: Size) -> List<FileId> {
  var taken = List<FileId>()
  while taken.size < max_count and @ready.pop_front() is some(id) { taken.push(id) }
  taken
}

pub fn CopyQueue.take_postponed(edit self) -> List<FileId> { replace(edit @postponed, []) }
