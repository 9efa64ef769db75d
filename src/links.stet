// Passes each write and close on to the file's other names. The kernel only reports it under the
// name that it came through, and the ledger takes each name for a file of its own.
//
// A name is *traced* to its inode when the copier opens it, and its changes wait until then. If
// it's gone by then, it may have been a link to any file. So there's a *search* of them all, for
// one whose stamp has changed since its copy began.
import ./ledger { Change, Event, FileId, Ledger }
import ./lookups { Lookup, Waiter }
import ./quiet { Inode, Stamp }
import ./source { Source }

// This keeps each call of `search` short, so that the copier doesn't miss files meanwhile.
const checks_per_turn = 16

pub type Links {
  inodes: Map<FileId, Inode> = Map(),
  names: Map<Inode, Set<FileId>> = Map(),
  untraced: Map<FileId, List<Change>> = Map(),
  // A file is left out from when a change is heard of, until its next copy begins.
  copied: Map<FileId, Copied> = Map(),
  is_search_due: Bool = false,
  to_check: List<FileId> = [],
  // The files that seemed changed in the search's last turn.
  suspects: List<Lookup> = [],
  waiter: Waiter,
  // The files that got a change some time after it happened.
  behind: Set<FileId> = Set(),
}

// A file's stamp when its latest copy began, and when it had got the name that it had then.
type Copied { stamp: Stamp, named_at: Int }

pub fn Links.new() -> Links { Links { waiter: Waiter("twins-search") } }
pub fn Links.has_untraced(self) -> Bool { not @untraced.is_empty() }
pub fn Links.has_suspects(self) -> Bool { not @suspects.is_empty() }
pub fn Links.is_searching(self) -> Bool { not @to_check.is_empty() }
pub fn Links.has_search_to_do(self) -> Bool { @is_search_due or @is_searching() }
pub fn Links.take_behind(edit self) -> Set<FileId> { replace(edit @behind, Set()) }

// Call this just after `book` has had the event.
pub fn Links.follow(edit self, event: Event, edit book: Ledger) {
  :written(path) | :closed(path) = event else return
  id = book.regular_file(path) else return
  change = Change { is_close: event is :closed(_), time: book.time }
  _ = @copied.swap_remove(id)
  if @inodes.has(id) {
    _ = @pass_on(id, change, edit book)
    return
  }

  edit waiting = @untraced.get_or_insert(id, [])
  if change.is_close or waiting.last()?.is_close != false { waiting.push(change) }
}

pub fn Links.trace(edit self, id: FileId, inode: Inode, edit book: Ledger) {
  if @inodes.get(id) is some(earlier) { _ = @names[earlier].swap_remove(id) }
  @inodes[id] = inode
  @names.get_or_insert(inode, Set()).add(id)
  for change in @untraced.swap_remove(id) else [] {
    @behind.extend(@pass_on(id, change, edit book))
  }
}

// Returns the names that got it.
fn Links.pass_on(edit self, from: FileId, change: Change, edit book: Ledger) -> List<FileId> {
  edit names = @names[@inodes[from]]
  names.retain(id => not book.was_gone_before(id, from))  // Its inode may have been used again.
  others = names.keys().filter(id => id != from and book.had_name_at(id, change.time))
  for id in others {
    book.pass_on(id, change)
    _ = @copied.swap_remove(id)
  }

  others
}

// Takes up a file whose need or path has changed.
pub fn Links.attend(edit self, id: FileId, book: Ledger) {
  can_be_opened = book.path(id) is not none and book.need(id) is not :nothing
  if not can_be_opened and @untraced.swap_remove(id) is not none { @is_search_due = true }
}

// A write may have gone to any file.
pub fn Links.suspect_all(edit self) { @is_search_due = true }

pub fn Links.begin_copy(edit self, id: FileId, stamp: Stamp, book: Ledger) {
  @copied[id] = Copied { stamp, named_at: book.named_at(id) }
}

// The copy may have been of another file.
pub fn Links.abandon_copy(edit self, id: FileId) { _ = @copied.swap_remove(id) }

// One search ends before the next begins, so that each reaches every file.
pub fn Links.search_if_due(edit self) {
  if not @is_searching() and replace(edit @is_search_due, false) { @to_check = @copied.keys() }
}

// Checks the next few files. The newest tend to come first.
pub fn Links.search(edit self, source: Source, book: Ledger) {
  var checks = 0
  while checks < checks_per_turn and @to_check.pop() is some(id) {
    path = book.path(id) else {
      _ = @copied.swap_remove(id)
      continue
    }

    checks += 1
    if @may_have_changed(id, source.stamp(path) catch _ { none }, book) {
      @waiter.wait_for_folder(source, path)
      @suspects.push(Lookup { id, path })
    }
  }
}

// Call this once `book` has had the events since `search`.
pub fn Links.confirm_suspects(edit self, new_names: Set<Text>, edit book: Ledger) {
  for suspect in replace(edit @suspects, []) {
    if suspect.is_confirmed(new_names, book) {
      @mark_changed(suspect.id, edit book)
    } else {
      @to_check.push(suspect.id)
    }
  }
}

// `now` is none if there's nothing at the file's path, or it can't be looked at.
fn Links.may_have_changed(self, id: FileId, now: Stamp?, book: Ledger) -> Bool {
  before = @copied.get(id) else return false
  stamp = now else return true
  if book.named_at(id) == before.named_at { return stamp != before.stamp }
  Stamp { ..stamp, changed: before.stamp.changed } != before.stamp  // A rename sets that time.
}

// The copier then finds out whether the bytes have changed, as after a truncation by name.
fn Links.mark_changed(edit self, id: FileId, edit book: Ledger) {
  if @copied.swap_remove(id) is none { return }  // Its own events have come meanwhile.
  book.pass_on(id, Change { is_close: false, time: book.time })
  @behind.add(id)
}
