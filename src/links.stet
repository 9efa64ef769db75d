// Passes each write and close on to the file's other names. The kernel only reports it under the
// name that it came through, and the ledger takes each name for a file of its own.
//
// A name is *traced* to its inode when the copier opens it, and its changes wait until then. If
// it's gone by then, it may have been a link to any file. So there's a *search* of them all, for
// one whose stamp has changed since its copy began.
import ./ledger { Change, Event, FileId, Ledger }
import ./quiet { Inode, Stamp }

pub type Links {
  inodes: Map<FileId, Inode> = Map(),
  names: Map<Inode, Set<FileId>> = Map(),
  untraced: Map<FileId, List<Change>> = Map(),
  // A file is left out from when a change is heard of, until its next copy begins.
  copied: Map<FileId, Copied> = Map(),
  is_search_due: Bool = false,
  to_check: List<FileId> = [],
  // The files that got a change some time after it happened.
  behind: Set<FileId> = Set(),
}

// A file's stamp when its latest copy began, and when it had got the name that it had then.
type Copied { stamp: Stamp, named_at: Int }

pub fn Links.new() -> Links { Links {} }
pub fn Links.has_untraced(self) -> Bool { not @untraced.is_empty() }
pub fn Links.is_searching(self) -> Bool { not @to_check.is_empty() }
pub fn Links.has_search_to_do(self) -> Bool { @is_search_due or @is_searching() }
pub fn Links.take_behind(edit self) -> Set<FileId> { replace(edit @behind, Set()) }

// Call this just after `book` has had the event.
pub fn Links.follow(edit self, event: Event, edit book: Ledger) {
  :written(path) | :closed(path) = event else return
  id = book.regular_file(path) else return
  change = Change { is_close: event is :closed(_), time: book.time }
  _ = @copied.swap_remove(id)
  if @inodes.has(id) {
    _ = @pass_on(id, change, edit book)
    return
  }

  edit waiting = @untraced.get_or_insert(id, [])
  if change.is_close or waiting.last()?.is_close != false { waiting.push(change) }
}

pub fn Links.trace(edit self, id: FileId, inode: Inode, edit book: Ledger) {
  if @inodes.get(id) is some(earlier) { _ = @names[earlier].swap_remove(id) }
  @inodes[id] = inode
  @names.get_or_insert(inode, Set()).add(id)
  for change in @untraced.swap_remove(id) else [] {
    @behind.extend(@pass_on(id, change, edit book))
  }
}

// Returns the names that got it.
fn Links.pass_on(edit self, from: FileId, change: Change, edit book: Ledger) -> List<FileId> {
  edit names = @names[@inodes[from]]
  names.retain(id => not book.was_gone_before(id, from))  // Its inode may have been used again.
  others = names.keys().filter(id => id != from and book.had_name_at(id, change.time))
  for id in others {
    book.pass_on(id, change)
    _ = @copied.swap_remove(id)
  }

  others
}

// Takes up a file whose need or path has changed.
pub fn Links.attend(edit self, id: FileId, book: Ledger) {
  can_be_opened = book.path(id) is not none and book.need(id) is not :nothing
  if not can_be_opened and @untraced.swap_remove(id) is not none { @is_search_due = true }
}

// A write may have gone to any file.
pub fn Links.suspect_all(edit self) { @is_search_due = true }

pub fn Links.begin_copy(edit self, id: FileId, stamp: Stamp, book: Ledger) {
  @copied[id] = Copied { stamp, named_at: book.named_at(id) }
}

// The copy may have been of another file.
pub fn Links.abandon_copy(edit self, id: FileId) { _ = @copied.swap_remove(id) }

// One search ends before the next begins, so that each reaches every file.
pub fn Links.search_if_due(edit self) {
  if not @is_searching() and replace(edit @is_search_due, false) { @to_check = @copied.keys() }
}

// Returns up to `count` files to check, with their paths. The newest tend to come first.
pub fn Links.take_to_check(edit self, count: Size, book: Ledger) -> List<(FileId, Text)> {
  var found = List<(FileId, Text)>()
  while found.size < count and @to_check.pop() is some(id) {
    if book.path(id) is some(path) { found.push((id, path)) } else { _ = @copied.swap_remove(id) }
  }

  found
}

pub fn Links.check_again(edit self, id: FileId) { @to_check.push(id) }

// `now` is none if there's nothing at the file's path, or it can't be looked at.
pub fn Links.may_have_changed(self, id: FileId, now: Stamp?, book: Ledger) -> Bool {
  before = @copied.get(id) else return false
  stamp = now else return true
  if book.named_at(id) == before.named_at { return stamp != before.stamp }
  Stamp { ..stamp, changed: before.stamp.changed } != before.stamp  // A rename sets that time.
}

// The copier then finds out whether the bytes have changed, as after a truncation by name.
pub fn Links.mark_changed(edit self, id: FileId, edit book: Ledger) {
  if @copied.swap_remove(id) is none { return }  // Its own events have come meanwhile.
  book.pass_on(id, Change { is_close: false, time: book.time })
  @behind.add(id)
}
