// Follows one build's files through the kernel's events. Every version of a file starts out unseen,
// and stays so unless a copy of it is accepted.
//
// The kernel reports a write for setting a file's time or truncating it by name too, and then no
// close follows. So a version is in doubt until a close after a write, or its copy, bears it out.
import ./build { Capture, Fate, Miss, Sighting }
import ./sightings { Sightings }

// Paths are relative to the work folder. The two halves of a move have the same id.
pub type Event =
  | appeared(Text)
  | written(Text)
  | closed(Text)
  | removed(Text)
  | moved_away(Move)
  | moved_here(Move)
  | events_lost

pub data Move { path: Text, id: Int, is_folder: Bool = false }

pub type FileId = Size

type Phase =
  | appeared  // It may be open, or be complete with no close to come, as a hard link is.
  | writing   // A write has been reported, and no close since.
  | closed
  | settled    // It has been copied, or never will be.
  | irregular  // It's a link, a pipe or the like.

// With `handle`, the file is held open, and the kernel is asked whether it still has a writer.
pub type Need = nothing | handle | copy_soon | copy_now

table need_of(phase: Phase, has_name: Bool) -> Need {
  :closed                | _     => :copy_now
  :appeared              | true  => :copy_soon
  :writing               | true  => :handle
  :appeared or :writing  | false => :nothing  // The kernel no longer reports its writes or its close.
  :settled or :irregular | _     => :nothing
}

// Why the latest version would be unseen, if nothing more happened.
table miss_of(phase: Phase, has_name: Bool) -> Miss? {
  :settled or :irregular | _     => none
  _                      | false => :vanished
  :appeared or :writing  | true  => :not_closed
  :closed                | true  => :stopped
}

type File {
  path: Text?,
  versions: List<Size> = [],
  phase: Phase = :appeared,
  // It isn't tried again until its next event. It keeps its phase, so a close still ends a version.
  is_unreadable: Bool = false,
  // Until this is set, a write continues the latest version. So the empty file that mkstemp leaves
  // for another program to fill isn't a version of its own.
  is_complete: Bool = false,
  // The version before the latest is the capture of such an empty file. The two become one version
  // once the file is seen to be filled.
  has_placeholder: Bool = false,
  // This changes whenever what the copier has just seen of the file can no longer be trusted.
  revision: Int = 0,
  written_at: Int = 0,
}

fn File.latest(self) -> Size {
  @versions.last() else panic("a file is added with a version")
}

pub type Ledger {
  files: List<File> = [],
  sightings: Sightings = Sightings(),
  named: Map<Text, FileId> = Map(),
  // The files between the halves of each move, with their paths below what's moving.
  moving: Map<Int, List<(Text, FileId)>> = Map(),
  touched: Set<FileId> = Set(),
  time: Int = 0,
}

pub fn Ledger.new() -> Ledger { Ledger {} }
pub fn Ledger.path(self, id: FileId) -> Text? { @files[id].path }
pub fn Ledger.revision(self, id: FileId) -> Int { @files[id].revision }

pub fn Ledger.need(self, id: FileId) -> Need {
  if @files[id].is_unreadable { return :nothing }
  need_of(@files[id].phase, @files[id].path is not none)
}

// Returns the files whose need or path may have changed since the last call.
pub fn Ledger.take_touched(edit self) -> List<FileId> { replace(edit @touched, Set()).keys() }

// Returns the sightings that have changed since the last call, with their numbers.
pub fn Ledger.take_unsaved(edit self) -> List<(Size, Sighting?)> { @sightings.take_unsaved() }

// `now` is in microseconds. Events that are read together still get times in their order.
pub fn Ledger.apply(edit self, event: Event, now: Int) {
  @time = max(now, @time + 1)
  match event {
    :appeared(path) => _ = @file_at(path)
    :written(path) => @write(@file_at(path, may_be_touch: true))
    :closed(path) => @close(@file_at(path, may_be_touch: true))
    :removed(path) => _ = @detach(path)
    :moved_away(move) => @move_away(move)
    :moved_here(move) => @move_here(move)
    :events_lost => @lose_track()
  }
}

// Takes a copy that was begun at `revision`, unless the file may have changed since then, or the
// copy only shows that it hasn't changed since its last capture.
pub fn Ledger.accept(edit self, id: FileId, revision: Int, capture: Capture) -> Bool {
  if revision != @revision(id) or @need(id) is not :copy_now | :copy_soon { return false }
  edit file = @files[id]
  if not capture.is_empty() or (file.versions.size > 1 and not file.has_placeholder) {
    file.is_complete = true
  }

  if @version_before_doubt(id) is some(earlier) {
    if @sightings.at(earlier).digest() == capture.digest {
      @enter(id, :settled)
      @drop_latest(id)
      return false
    }

    if @files[id].has_placeholder {
      @fill_placeholder(id)
    } else {
      // If the earlier one was missed, it may have held these very bytes.
      @sightings.set_may_be_touch(@files[id].latest(), false)
      if @sightings.at(earlier).is_unseen() { @sightings.set_may_be_touch(earlier, true) }
    }
  }

  @settle(id, :captured(capture))
  true
}

// The file had no writer at `revision`. Unless it has been written since, no close is to come.
pub fn Ledger.mark_writerless(edit self, id: FileId, revision: Int) {
  if revision != @revision(id) or @files[id].phase is not :writing { return }
  @sightings.set_time(@files[id].latest(), @files[id].written_at)
  @enter(id, :closed)
}

// The file that's being written has bytes, so any empty placeholder that was captured is past.
pub fn Ledger.mark_filled(edit self, id: FileId) {
  if not @files[id].has_placeholder { return }
  @fill_placeholder(id)
  @refresh(id)
}

pub fn Ledger.mark_unreadable(edit self, id: FileId) {
  @files[id].is_unreadable = true
  @files[id].revision += 1
  @refresh(id)
}

// The file's name led to a link, a pipe or the like. If it has been copied, that was something
// else.
pub fn Ledger.mark_irregular(edit self, id: FileId) {
  if @files[id].versions.any(number => @sightings.all[number]?.fate is some(:captured(_))) {
    return @mark_unreadable(id)
  }

  @enter(id, :irregular)
  for number in @files[id].versions { @sightings.drop(number) }
}

// If the latest version is in doubt, returns the last one that isn't.
fn Ledger.version_before_doubt(self, id: FileId) -> Size? {
  if not @sightings.at(@files[id].latest()).is_in_doubt() { return none }
  @files[id].versions.last_where(number => not @sightings.at(number).is_in_doubt())
}

fn Ledger.file_at(edit self, path: Str, may_be_touch: Bool = false) -> FileId {
  if @named.get(path) is some(known) { return known }
  id = @files.size
  @files.push(File { path })
  @named[path] = id
  @add_version(id, may_be_touch)
  @enter(id, :appeared)
  id
}

fn Ledger.add_version(edit self, id: FileId, may_be_touch: Bool) {
  path = @path(id) else panic("events only reach a file by its name")
  number = @sightings.add(Sighting { path, time: @time, fate: :unseen(:not_closed), may_be_touch })
  @files[id].versions.push(number)
  @files[id].has_placeholder = false
}

// Prepares to copy a file again, as a version in doubt, so that it gives up no capture.
fn Ledger.look_again(edit self, id: FileId) {
  if @files[id].phase is not :settled { return }
  was_empty = @sightings.at(@files[id].latest()).fate is :captured(capture) and capture.is_empty()
  @add_version(id, may_be_touch: true)
  @files[id].has_placeholder = was_empty and not @files[id].is_complete
}

fn Ledger.drop_latest(edit self, id: FileId) {
  number = @files[id].latest()
  _ = @files[id].versions.pop()
  @files[id].has_placeholder = false
  @sightings.drop(number)
}

// The placeholder takes the latest version's place, and is unseen until it's copied again.
fn Ledger.fill_placeholder(edit self, id: FileId) {
  stand_in = @files[id].versions.pop() else panic("a placeholder has a version after it")
  @files[id].has_placeholder = false
  @sightings.drop(stand_in)
  @sightings.set_fate(@files[id].latest(), :unseen(:not_closed))
}

fn Ledger.write(edit self, id: FileId) {
  @files[id].written_at = @time
  @files[id].revision += 1
  if @files[id].phase is :irregular { return }
  if @files[id].phase is :writing and not @files[id].is_unreadable { return }
  if @files[id].is_complete {
    earlier = @files[id].latest()
    @add_version(id, may_be_touch: true)
    if @need(id) is :copy_now { @sightings.set_fate(earlier, :unseen(:overwritten)) }
    @files[id].is_complete = false
  } else {
    @look_again(id)
  }

  @enter(id, :writing)
}

// After a close with no write the file is copied again, since writes through mmap aren't reported.
// That's a new version only if its bytes have changed.
fn Ledger.close(edit self, id: FileId) {
  if @files[id].phase is :irregular { return }
  if @files[id].phase is :writing {
    if @files[id].has_placeholder { @fill_placeholder(id) }
    @sightings.set_may_be_touch(@files[id].latest(), false)
  } else {
    @look_again(id)
  }

  if not @files[id].is_complete { @sightings.set_time(@files[id].latest(), @time) }
  if @files[id].phase is :writing { @files[id].is_complete = true }
  @enter(id, :closed)
}

fn Ledger.move_away(edit self, move: Move) {
  inside = "{move.path}/"
  paths: List<Text> = if move.is_folder {
    @named.filter_map((path, _) => if path.starts_with(inside) { path } else { none })
  } else {
    [move.path]
  }

  for path in paths {
    if @detach(path) is some(id) {
      @moving.get_or_insert(move.id, []).push((path[move.path.size..], id))
    }
  }
}

fn Ledger.move_here(edit self, move: Move) {
  _ = @detach(move.path)
  if @moving.swap_remove(move.id) is some(moved) {
    for (below, id) in moved { @attach(id, "{move.path}{below}") }
  } else if not move.is_folder {
    id = @file_at(move.path)  // It was written somewhere else, or before the watch.
    @write(id)
    @close(id)
  }
}

fn Ledger.detach(edit self, path: Str) -> FileId? {
  id = try @named.swap_remove(path)
  @files[id].path = none
  if @files[id].phase is :appeared { @files[id].revision += 1 }  // It may still have been open.
  @refresh(id)
  id
}

fn Ledger.attach(edit self, id: FileId, path: Str) {
  _ = @detach(path)
  @named[path] = id
  @files[id].path = path
  for number in @files[id].versions { @sightings.set_path(number, path) }
  @refresh(id)
}

// Any name may now lead to another file, and any file may have been written.
fn Ledger.lose_track(edit self) {
  @named.clear()
  @moving.clear()
  for id in 0..@files.size {
    @files[id].path = none
    if @files[id].phase is :settled | :irregular { continue }
    @settle(id, :unseen(if @files[id].is_unreadable { :unreadable } else { :events_lost }))
  }
}

fn Ledger.settle(edit self, id: FileId, fate: Fate) {
  @enter(id, :settled)
  @sightings.set_fate(@files[id].latest(), fate)
}

fn Ledger.enter(edit self, id: FileId, phase: Phase) {
  @files[id].phase = phase
  @files[id].is_unreadable = false
  @files[id].revision += 1
  @refresh(id)
}

fn Ledger.refresh(edit self, id: FileId) {
  @touched.add(id)
  if miss_of(@files[id].phase, @files[id].path is not none) is some(miss) {
    @sightings.set_fate(
      @files[id].latest(),
      :unseen(if @files[id].is_unreadable { :unreadable } else { miss }),
    )
  }
}
