// Copies a build's files into the store, racing the build.
//
// A file is opened as soon as it appears, so that it can still be read after it's removed. But the
// build may have moved on by the time of any open or read, so nothing that `work` does counts until
// the caller has caught up with the events. It calls `confirm_opens` before it applies them, and
// `confirm_lookups` and `offer_copies` after.
import codec
import io
import sha256
import ./build { Capture }
import ./copy_queue { CopyQueue }
import ./ledger { FileId, Ledger }
import ./links { Links }
import ./lookups { Lookup, Waiter }
import ./quiet { Inode }
import ./source { Source, SourceFile }

// These keep each call of `work` short, so that one large file doesn't make it miss small ones.
const opens_per_turn = 256
const questions_per_turn = 16
const slices_per_turn = 16
const slice_bytes = 256 * 1024

pub type Copier {
  copies: io.Folder,
  max_held: Size,
  to_open: Deque<FileId> = Deque(),
  held: Map<FileId, Held> = Map(),
  queue: CopyQueue = CopyQueue(),
  // Files that were reported as written. If one turns out to have no writer, no close is to come.
  to_ask: Deque<FileId> = Deque(),
  asked: Deque<FileId> = Deque(),
  next_number: Size = 0,
  unconfirmed: Unconfirmed = Unconfirmed {},
  waiter: Waiter,
}

type Held { file: SourceFile, copy_number: Size, progress: Progress? = none }

// With `expects_writer`, nothing is read until the file has no writer.
type Progress { revision: Int, expects_writer: Bool, size: Size = 0, hash: sha256.Sha256 }

fn Progress.new(revision: Int, expects_writer: Bool) -> Progress {
  Progress { revision, expects_writer, hash: sha256.Sha256.new() }
}

// Where a copy stands after a try at its next slice.
type Outcome = has_more | has_writer | finished | stale | unreadable

// What `work` has found, which the next events may yet overturn.
type Unconfirmed {
  opened: List<Opened> = [],
  // The path led to a link, a pipe or the like.
  irregular: List<Lookup> = [],
  // The file couldn't be opened.
  unreadable: List<Answer> = [],
  // The file was reported as written, but nobody has it open for writing.
  writerless: List<Answer> = [],
  copied: List<FinishedCopy> = [],
  // These copies have waited a turn, for a name that may be a link to them to be traced.
  delayed: List<FinishedCopy> = [],
}

type Opened { lookup: Lookup, inode: Inode }

// What the kernel said of a file only holds while it stays at this revision.
type Answer { lookup: Lookup, revision: Int }

type FinishedCopy { id: FileId, revision: Int }

pub fn Copier.new(take copies: io.Folder, max_held: Size) -> Copier {
  Copier { copies, max_held, waiter: Waiter("twins") }
}

pub fn Copier.is_busy(self) -> Bool {
  @queue.has_ready()
    or not @to_ask.is_empty()
    or @unconfirmed != Unconfirmed {}
    or (not @to_open.is_empty() and @has_room())
}

pub fn Copier.has_postponed(self) -> Bool { @queue.has_postponed() or not @asked.is_empty() }
fn Copier.has_room(self) -> Bool { @held.size < @max_held }

// Takes up a file whose need has changed.
pub fn Copier.attend(edit self, id: FileId, book: Ledger) {
  if book.need(id) is :nothing {
    @release(id)
  } else if @held.has(id) {
    @schedule(id, book)
  } else {
    @to_open.push_back(id)
  }
}

// No event says when a writer lets go, so the files that had one take turns to be asked again.
pub fn Copier.ask_one_again(edit self, book: Ledger) {
  while @asked.pop_front() is some(id) {
    if book.need(id) is :handle { return @to_ask.push_back(id) }
  }
}

pub fn Copier.ask_all_again(edit self) {
  while @asked.pop_front() is some(id) { @to_ask.push_back(id) }
}

pub fn Copier.work(edit self, source: Source, edit links: Links, edit book: Ledger) {
  retries = @queue.take_postponed()

  // This comes before the opens, so that it only meets handles that have been confirmed.
  var questions = 0
  while questions < questions_per_turn and @to_ask.pop_front() is some(id) {
    if @ask(id, source, edit book) { questions += 1 }
  }

  for _ in 0..opens_per_turn {
    if not @has_room() { break }
    @open(@to_open.pop_front() else break, source, book)
  }

  for id in @queue.take_ready(slices_per_turn) + retries {
    if @queue.remove(id) { @advance(id, source, edit links, edit book) }
  }
}

// `new_names` are the paths that got a new holder since the last turn. `book` has had none of the
// events since then, so that a write among them reaches the names that have just been opened.
pub fn Copier.confirm_opens(edit self, new_names: Set<Text>, edit links: Links, edit book: Ledger) {
  for opened in replace(edit @unconfirmed.opened, []) {
    id = opened.lookup.id
    if opened.lookup.was_taken_over(new_names) {
      links.abandon_copy(id)
      @release(id)
      @attend(id, book)
    } else {
      links.trace(id, opened.inode, edit book)
    }
  }
}

// By now `book` has had all of those events.
pub fn Copier.confirm_lookups(edit self, new_names: Set<Text>, edit book: Ledger) {
  for lookup in replace(edit @unconfirmed.irregular, []) {
    id = lookup.id
    if lookup.is_confirmed(new_names, book) { book.mark_irregular(id) } else { @attend(id, book) }
  }

  for answer in replace(edit @unconfirmed.unreadable, []) {
    id = answer.lookup.id
    if not answer.lookup.is_confirmed(new_names, book) {
      @attend(id, book)
    } else if book.revision(id) == answer.revision {
      book.mark_unreadable(id)
    }
  }

  // A name that's gone has no writer either, so the answer only counts if the file kept its name.
  for answer in replace(edit @unconfirmed.writerless, []) {
    id = answer.lookup.id
    if answer.lookup.is_confirmed(new_names, book) {
      book.mark_writerless(id, answer.revision)
      if book.need(id) is :copy_now { @attend(id, book) }
    }
  }
}

// This comes last, when `book` has heard of all that could spoil a copy.
pub fn Copier.offer_copies(edit self, links: Links, edit book: Ledger) {
  for finished in replace(edit @unconfirmed.delayed, []) { @offer(finished, edit book) }
  for finished in replace(edit @unconfirmed.copied, []) {
    if links.has_untraced() and @has_other_names(finished.id) {
      @unconfirmed.delayed.push(finished)
    } else {
      @offer(finished, edit book)
    }
  }
}

fn Copier.has_other_names(self, id: FileId) -> Bool {
  held = @held.get(id) else return false
  (held.file.stamp().links > 1) catch _ { true }  // Waiting is the safe side.
}

// Offers the ledger a copy, unless another has been begun since.
fn Copier.offer(edit self, finished: FinishedCopy, edit book: Ledger) {
  FinishedCopy { id, revision } = finished
  held = @held.get(id) else return
  progress = held.progress else return
  if progress.revision != revision or @queue.has(id) { return }
  capture = Capture { number: held.copy_number, digest: codec.hex(progress.hash.digest()) }
  if book.accept(id, revision, capture) { _ = @held.swap_remove(id) }
}

fn Copier.open(edit self, id: FileId, source: Source, book: Ledger) {
  if @held.has(id) or book.need(id) is :nothing { return }
  path = book.path(id) else return
  (inode, file) = open_with_inode(source, path) catch e {
    match e.reason {
      :missing | :not_folder | :is_folder => {}  // An event will say where it went.
      :link | :not_file => {
        @waiter.wait_for_folder(source, path)
        @unconfirmed.irregular.push(Lookup { id, path })
      }
      else => {
        answer = Answer { lookup: Lookup { id, path }, revision: book.revision(id) }
        @unconfirmed.unreadable.push(answer)
      }
    }

    return
  }

  @waiter.wait_for_folder(source, path)
  @held[id] = Held { file, copy_number: @next_number }
  @next_number += 1
  @unconfirmed.opened.push(Opened { lookup: Lookup { id, path }, inode })
  @schedule(id, book)
}

fn open_with_inode(source: Source, path: Str) -> (Inode, SourceFile) {
  file = source.open(path)
  (file.stamp().inode, file)
}

fn Copier.schedule(edit self, id: FileId, book: Ledger) {
  edit held = @held.get(id) else panic("only a file that's held is scheduled")
  if book.need(id) is :handle { return @to_ask.push_back(id) }
  if held.progress?.revision != book.revision(id) {
    held.progress = Progress(book.revision(id), expects_writer: book.need(id) is :copy_soon)
  }

  if book.need(id) is :copy_now { @queue.add(id) } else { @queue.postpone(id) }
}

// Asks the kernel whether a file has a writer. A close is queued before its writer lets go, so
// after a no, the next events have it or it never comes. Returns false if there was no need to ask.
fn Copier.ask(edit self, id: FileId, source: Source, edit book: Ledger) -> Bool {
  :handle = book.need(id) else return false
  held = @held.get(id) else return false
  path = book.path(id) else panic("only a file that has a name waits for its close")
  is_filled = (held.file.stamp().size > 0) catch _ { false }  // Without a size, it stays in doubt.
  if is_filled { book.mark_filled(id) }
  if is_open_for_writing(source, path) == false {
    @waiter.wait_for_folder(source, path)
    @unconfirmed.writerless.push(Answer {
      lookup: Lookup { id, path },
      revision: book.revision(id),
    })
  }

  @asked.push_back(id)
  true
}

// Gives a file its turn, and decides when it gets another.
fn Copier.advance(edit self, id: FileId, source: Source, edit links: Links, edit book: Ledger) {
  match @copy_slice(id, source, edit links, book) {
    :has_more => @queue.add(id)
    :has_writer => @queue.postpone(id)
    :finished => @unconfirmed.copied.push(FinishedCopy { id, revision: book.revision(id) })
    :stale => {}  // The event that says so has the file attended to again.
    :unreadable => book.mark_unreadable(id)
  }
}

fn Copier.copy_slice(
  edit self,
  id: FileId,
  source: Source,
  edit links: Links,
  book: Ledger,
) -> Outcome {
  edit held = @held.get(id) else panic("a file leaves the queue when it's let go")
  edit progress = held.progress else panic("a copy is begun before it's queued")
  if progress.revision != book.revision(id) { return :stale }

  // A writer that opened the file by another name causes no event, not even when it's done.
  if progress.expects_writer and has_writer(source, book.path(id)) { return :has_writer }
  progress.expects_writer = false

  slice = {
    if progress.size == 0 { links.begin_copy(id, held.file.stamp(), book) }
    held.file.read(progress.size, slice_bytes)
  } catch e {
    // A file that has just been cut short is busy.
    return if e.reason is :busy { :stale } else { :unreadable }
  }

  progress.append(slice, @copies, held.copy_number)
  if slice.size == slice_bytes { return :has_more }
  if not has_writer(source, book.path(id)) { return :finished }
  progress = Progress(progress.revision, expects_writer: true)
  :has_writer
}

// Adds a slice to the copy with this number, and to its hash.
fn Progress.append(edit self, slice: [u8], copies: io.Folder, number: Size) {
  target = copies.open_to_write("{number}", durable: false)
  if target.size() > @size { target.resize(@size) }  // It has an abandoned attempt.
  target.write_at(@size, slice)
  target.close()
  @hash.add(slice)
  @size += slice.size
}

// A write can be read before it's reported. But if nobody has the file open for writing after the
// read, every write's event is queued. Where the kernel won't say, the events have to do.
fn has_writer(source: Source, path: Text?) -> Bool {
  path is some(name) and is_open_for_writing(source, name) == true
}

fn is_open_for_writing(source: Source, path: Str) -> Bool? {
  source.folder.is_open_for_writing(path) catch _ { none }
}

// Lets go of a file whose copy wasn't accepted.
fn Copier.release(edit self, id: FileId) {
  held = @held.swap_remove(id) else return
  _ = @queue.remove(id)
  if held.progress is not none { @copies.remove("{held.copy_number}", durable: false) }
}
