// Follows one build's files through the kernel's events. Every version of a file starts out unseen,
// and stays so unless a copy of it is accepted.
//
// The kernel reports a write for setting a file's time or truncating it by name too, and then no
// close follows. So a version is in doubt until a close after a write, or its copy, bears it out.
part ledger_terms

import ./build { Capture, Fate, Miss, Sighting }
import ./sightings { Sightings }

// Paths are relative to the work folder. The two halves of a move have the same id.
pub type Event =
  | appeared(Text)
  | written(Text)
  | closed(Text)
  | removed(Text)
  | moved_away(Move)
  | moved_here(Move)
  | events_lost

pub data Move { path: Text, id: Int, is_folder: Bool = false }

pub type FileId = Size

// A write or a close, and when it was heard of.
pub data Change { is_close: Bool, time: Int }

type Phase =
  | appeared  // It may be open, or be complete with no close to come, as a hard link is.
  | writing   // A write has been reported, and no close since.
  | closed
  | settled    // It has been copied, or never will be.
  | irregular  // It's a link, a pipe or the like.

// With `handle`, the file is held open, and the kernel is asked whether it still has a writer.
pub type Need = nothing | handle | copy_soon | copy_now

table need_of(phase: Phase, has_name: Bool) -> Need {
  :closed                | _     => :copy_now
  :appeared              | true  => :copy_soon
  :writing               | true  => :handle
  :appeared or :writing  | false => :nothing  // The kernel no longer reports its writes or its close.
  :settled or :irregular | _     => :nothing
}

// Why the latest version would be unseen, if nothing more happened.
table miss_of(phase: Phase, has_name: Bool) -> Miss? {
  :settled or :irregular | _     => none
  _                      | false => :vanished
  :appeared or :writing  | true  => :not_closed
  :closed                | true  => :stopped
}

type File {
  path: Text?,
  named_at: Int,
  appeared_at: Int,
  lost_name_at: Int = 0,
  versions: List<Size> = [],
  phase: Phase = :settled,
  // It isn't tried again until its next event. It keeps its phase, so a close still ends a version.
  is_unreadable: Bool = false,
  // It has been moved, and hasn't arrived in a watched folder. Writes there aren't reported.
  is_away: Bool = false,
  // Until this is set, a write continues the latest version. So the empty file that mkstemp leaves
  // for another program to fill isn't a version of its own.
  is_complete: Bool = false,
  // The version before the latest is the capture of such an empty file. The two become one version
  // once the file is seen to be filled.
  has_placeholder: Bool = false,
  // This changes whenever what the copier has just seen of the file can no longer be trusted.
  revision: Int = 0,
  written_at: Int = 0,
}

fn File.latest(self) -> Size {
  @versions.last() else panic("a file is added with a version")
}

// An empty capture may be a placeholder that's still to be filled, unless the file was emptied.
fn File.is_completed_by(self, capture: Capture) -> Bool {
  not capture.is_empty() or (@versions.size > 1 and not @has_placeholder)
}

pub type Ledger {
  files: List<File> = [],
  sightings: Sightings = Sightings(),
  named: Map<Text, FileId> = Map(),
  // The files between the halves of each move, with their paths below what's moving.
  moving: Map<Int, List<(Text, FileId)>> = Map(),
  touched: Set<FileId> = Set(),
  pub readonly time: Int = 0,
  // For each sighting, its file and its position among that file's versions.
  places: ProofOnly<List<(FileId, Size)>> = proof_only([]),
}
  claim @places.size == @sightings.all.size
  claim every id, file in @files {
    every at, number in file.versions { @places.get(number) == (id, at) }
  }
  claim every file in @files { is_consistent(file, @sightings.all) }

  // Only `accept` makes a capture, and a version that's unseen stays so. Each method that's left
  // out here says what it does instead.
  claim every method except [
    apply,
    pass_on,
    close,
    mark_filled,
    fill_placeholder,
    accept,
    drop_repeat,
    mark_irregular,
  ] { keeps_fates(old @sightings.all, @sightings.all) }

  // Bytes that were captured are never given up or replaced, and an overwritten version is never
  // captured.
  claim every pub method {
    every number in 0..old @sightings.all.size {
      match fate_at(old @sightings.all, number) {
        some(:captured(capture)) =>
          capture.is_empty() or fate_at(@sightings.all, number) == :captured(capture)
        some(:unseen(:overwritten)) => fate_at(@sightings.all, number) is not some(:captured(_))
        else => true
      }
    }
  }

  // So a copy that has gone stale is refused for good.
  claim every method { keeps_revisions(old @files, @files) }

pub fn Ledger.new() -> Ledger { Ledger {} }
pub fn Ledger.path(self, id: FileId) -> Text? { @files[id].path }
pub fn Ledger.named_at(self, id: FileId) -> Int { @files[id].named_at }
pub fn Ledger.revision(self, id: FileId) -> Int { @files[id].revision }

pub fn Ledger.regular_file(self, path: Str) -> FileId? {
  id = try @named.get(path)
  if @files[id].phase is :irregular { none } else { id }
}

pub fn Ledger.had_name_at(self, id: FileId, time: Int) -> Bool {
  @files[id].appeared_at <= time and (@files[id].path is not none or time < @files[id].lost_name_at)
}

pub fn Ledger.was_gone_before(self, id: FileId, other: FileId) -> Bool {
  @files[id].path is none and @files[id].lost_name_at < @files[other].appeared_at
}

pub fn Ledger.need(self, id: FileId) -> Need {
  // No copy is wanted of a file that's being written, or that has been moved out of sight.
  claim if result is :copy_now | :copy_soon {
    @files.get(id) is some(file) and file.phase is :appeared | :closed and not file.is_away
  }

  if @files[id].is_unreadable or @files[id].is_away { return :nothing }
  need_of(@files[id].phase, @files[id].path is not none)
}

// Returns the files whose need or path may have changed since the last call.
pub fn Ledger.take_touched(edit self) -> List<FileId> { replace(edit @touched, Set()).keys() }

// Returns the sightings that have changed since the last call, with their numbers.
pub fn Ledger.take_unsaved(edit self) -> List<(Size, Sighting?)> { @sightings.take_unsaved() }

// `now` is in microseconds. Events that are read together still get times in their order.
pub fn Ledger.apply(edit self, event: Event, now: Int) {
  claim keeps_fates(old @sightings.all, @sightings.all)
    or (event is :closed(_) and any file in old @files {
      reopens_placeholder(file, old @sightings.all, @sightings.all)
    })

  // A write or a close leaves a version that's unseen, and spoils any copy that's under way.
  claim if event is :written(path) | :closed(path) {
    @named.get(path) is some(id) and awaits_fresh_copy(id, old @files, @files, @sightings.all)
  }

  // A write after a version has ended begins a new one, so no copy can give the old one later
  // bytes.
  claim if event is :written(path) and (old @named).get(path) is some(id) {
    begins_version_if_due(id, old @files, @files, old @sightings.all.size)
  }

  claim if event is :closed(path) and (old @named).get(path) is some(id) {
    ends_version_if_due(id, old @files, @files, @sightings.all)
  }

  claim if event is :events_lost {
    every file in @files { not is_pending(file.phase) }
  }

  @time = max(now, @time + 1)
  match event {
    :appeared(path) => _ = @file_at(path)
    :written(path) => @write(@file_at(path, may_be_touch: true), @time)
    :closed(path) => @close(@file_at(path, may_be_touch: true), @time)
    :removed(path) => _ = @detach(path)
    :moved_away(move) => @move_away(move)
    :moved_here(move) => @move_here(move)
    :events_lost => @lose_track()
  }
}

// Gives a file a change that came through another of its names. It may have lost its own since.
// The change may have waited for that name to be traced, so it keeps the time that it was heard of.
pub fn Ledger.pass_on(edit self, id: FileId, change: Change) {
  require id < @files.size
  claim keeps_fates(old @sightings.all, @sightings.all)
    or (change.is_close
      and reopens_placeholder((old @files)[id], old @sightings.all, @sightings.all))

  // It does all that a write or a close through its own name would.
  claim awaits_fresh_copy(id, old @files, @files, @sightings.all)
  claim if change.is_close {
    ends_version_if_due(id, old @files, @files, @sightings.all)
  } else {
    begins_version_if_due(id, old @files, @files, old @sightings.all.size)
  }

  if change.is_close { @close(id, change.time) } else { @write(id, change.time) }
}

// Takes a copy that was begun at `revision`, unless the file may have changed since then, or the
// copy only shows that it hasn't changed since its last capture.
pub fn Ledger.accept(edit self, id: FileId, revision: Int, capture: Capture) -> Bool {
  require id < @files.size
  spec file_was = (old @files)[id]
  spec latest = from_end(file_was, 0)
  spec before = old @sightings.all
  spec is_awaited = revision == file_was.revision and (old self).need(id) is :copy_now | :copy_soon

  claim if not is_awaited { not result and @sightings.all == before }

  // The copy becomes the capture of the file's latest version, and of no other.
  claim if result {
    fate_at(@sightings.all, from_end(@files[id], 0)) == :captured(capture)
      and if file_was.has_placeholder {
        from_end(@files[id], 0) == from_end(file_was, 1)
          and fills_placeholder(file_was, before, @sightings.all)
      } else {
        @files[id].versions == file_was.versions
          and keeps_fates_but(before, @sightings.all, latest, latest)
      }
  }

  // Or else that version is dropped, but only if the file keeps a capture of the same bytes.
  claim if is_awaited and not result {
    keeps_fates_but(before, @sightings.all, latest, latest)
      and fate_at(@sightings.all, latest) is none
      and any number in @files[id].versions {
        fate_at(@sightings.all, number) is some(:captured(kept)) and kept.digest == capture.digest
      }
  }

  if revision != @revision(id) or @need(id) is not :copy_now | :copy_soon { return false }
  was_closed = @files[id].is_complete
  if @files[id].is_completed_by(capture) { @files[id].is_complete = true }
  if @is_repeat(id, capture) {
    @drop_repeat(id)
    return false
  }

  if @files[id].has_placeholder { @fill_placeholder(id) } else { @settle_doubt(id, was_closed) }
  @enter(id, :settled)
  @sightings.set_fate(@files[id].latest(), :captured(capture))
  true
}

// The file had no writer at `revision`. Unless it has been written since, no close is to come.
pub fn Ledger.mark_writerless(edit self, id: FileId, revision: Int) {
  claim if revision != (old self).revision(id) { identical(self, old self) }

  if revision != @revision(id) or @files[id].phase is not :writing { return }
  @sightings.set_time(@files[id].latest(), @files[id].written_at)
  @enter(id, :closed)
}

// The file that's being written has bytes, so any empty placeholder that was captured is past.
pub fn Ledger.mark_filled(edit self, id: FileId) {
  require id < @files.size
  claim keeps_fates(old @sightings.all, @sightings.all)
    or reopens_placeholder((old @files)[id], old @sightings.all, @sightings.all)

  if not @files[id].has_placeholder { return }
  @fill_placeholder(id)
  @refresh(id)
}

pub fn Ledger.mark_unreadable(edit self, id: FileId) {
  @files[id].is_unreadable = true
  @files[id].revision += 1
  @refresh(id)
}

// The file's name led to a link, a pipe or the like. If it has been copied, that was something
// else.
pub fn Ledger.mark_irregular(edit self, id: FileId) {
  require id < @files.size

  // It only drops this file's versions, and only if none of them was captured.
  claim every number in 0..@sightings.all.size {
    keeps_fate(fate_at(old @sightings.all, number), fate_at(@sightings.all, number))
      or (fate_at(@sightings.all, number) is none
        and (old @files)[id].versions.has(number)
        and every other in (old @files)[id].versions {
          fate_at(old @sightings.all, other) is not some(:captured(_))
        })
  }

  if @files[id].versions.any(number => @sightings.all[number]?.fate is some(:captured(_))) {
    return @mark_unreadable(id)
  }

  @enter(id, :irregular)
  for number in @files[id].versions { @sightings.drop(number) }
}

// Whether the copy only shows that the file hasn't changed since its last capture.
fn Ledger.is_repeat(self, id: FileId, capture: Capture) -> Bool {
  if @files[id].has_placeholder { return capture.is_empty() }
  earlier = @version_before_doubt(id) else return false
  @sightings.at(earlier).digest() == capture.digest
}

// A copy that's no repeat bears out a version in doubt. With no close, it was a change by name.
fn Ledger.settle_doubt(edit self, id: FileId, was_closed: Bool) {
  earlier = @version_before_doubt(id) else return
  @sightings.set_may_be_touch(@files[id].latest(), false)
  if @sightings.at(earlier).is_unseen() {
    @sightings.set_may_be_touch(earlier, true)  // It was missed, so it may have held these bytes.
  } else if not was_closed {
    @sightings.set_by_name(@files[id].latest())
  }
}

// If the latest version is in doubt, returns the last one that isn't.
fn Ledger.version_before_doubt(self, id: FileId) -> Size? {
  if not @sightings.at(@files[id].latest()).is_in_doubt() { return none }
  @files[id].versions.last_where(number => not @sightings.at(number).is_in_doubt())
}

fn Ledger.file_at(edit self, path: Str, may_be_touch: Bool = false) -> FileId {
  claim @named.get(path) == result
  claim if (old @named).has(path) {
    identical(self, old self)
  } else {
    result == old @files.size
      and @files.get(result) is some(file)
      and file.phase is :appeared
      and not file.has_placeholder
  }

  if @named.get(path) is some(known) { return known }
  id = @files.size
  @files.push(File { path, named_at: @time, appeared_at: @time })
  @named[path] = id
  @add_version(id, @time, may_be_touch)
  @enter(id, :appeared)
  id
}

fn Ledger.add_version(edit self, id: FileId, time: Int, may_be_touch: Bool) {
  path = @path(id) else @sightings.at(@files[id].latest()).path
  @places = proof_only(@places + [(id, @files[id].versions.size)])
  number = @sightings.add(Sighting {
    path,
    time,
    fate: :unseen(:not_closed),
    may_be_touch,
    named_at: @files[id].named_at,
  })

  @files[id].versions.push(number)
  @files[id].has_placeholder = false
}

// Prepares to copy a file again, as a version in doubt, so that it gives up no capture.
fn Ledger.look_again(edit self, id: FileId, time: Int) {
  if @files[id].phase is not :settled { return }
  was_empty = @sightings.at(@files[id].latest()).fate is :captured(capture) and capture.is_empty()
  @add_version(id, time, may_be_touch: true)
  @files[id].has_placeholder = was_empty and not @files[id].is_complete
}

// The latest version turned out to be no version.
fn Ledger.drop_repeat(edit self, id: FileId) {
  @enter(id, :settled)
  number = @files[id].latest()
  _ = @files[id].versions.pop()
  @files[id].has_placeholder = false
  @sightings.drop(number)
}

// The placeholder takes the latest version's place, and is unseen until it's copied again.
fn Ledger.fill_placeholder(edit self, id: FileId) {
  require id < @files.size and @files[id].has_placeholder
  claim reopens_placeholder((old @files)[id], old @sightings.all, @sightings.all)

  stand_in = @files[id].versions.pop() else panic("a placeholder has a version after it")
  @files[id].has_placeholder = false
  @sightings.drop(stand_in)
  @sightings.set_fate(@files[id].latest(), :unseen(:not_closed))
}

fn Ledger.write(edit self, id: FileId, time: Int) {
  require id < @files.size
  claim identical(@named, old @named)
  claim awaits_fresh_copy(id, old @files, @files, @sightings.all)
  claim begins_version_if_due(id, old @files, @files, old @sightings.all.size)
  claim if @files[id].has_placeholder {
    (old @files)[id].has_placeholder or (old @files)[id].phase is :settled
  }

  @files[id].written_at = time
  @files[id].revision += 1
  if @files[id].phase is :irregular { return }
  if @files[id].phase is :writing and not @files[id].is_unreadable { return }
  if @files[id].is_complete {
    earlier = @files[id].latest()
    @add_version(id, time, may_be_touch: true)
    if @need(id) is :copy_now { @sightings.set_fate(earlier, :unseen(:overwritten)) }
    @files[id].is_complete = false
  } else {
    @look_again(id, time)
  }

  @enter(id, :writing)
}

// After a close with no write the file is copied again, since writes through mmap aren't reported.
// That's a new version only if its bytes have changed.
fn Ledger.close(edit self, id: FileId, time: Int) {
  require id < @files.size
  claim keeps_fates(old @sightings.all, @sightings.all)
    or ((old @files)[id].has_placeholder
      and reopens_placeholder((old @files)[id], old @sightings.all, @sightings.all))

  claim identical(@named, old @named)
  claim awaits_fresh_copy(id, old @files, @files, @sightings.all)
  claim ends_version_if_due(id, old @files, @files, @sightings.all)

  if @files[id].phase is :irregular { return }
  if @files[id].phase is :writing {
    if @files[id].has_placeholder { @fill_placeholder(id) }
    @sightings.set_may_be_touch(@files[id].latest(), false)
  } else {
    @look_again(id, time)
  }

  if not @files[id].is_complete { @sightings.set_time(@files[id].latest(), time) }
  if @files[id].phase is :writing { @files[id].is_complete = true }
  @enter(id, :closed)
}

fn Ledger.move_away(edit self, move: Move) {
  inside = "{move.path}/"
  paths: List<Text> = if move.is_folder {
    @named.filter_map((path, _) => if path.starts_with(inside) { path } else { none })
  } else {
    [move.path]
  }

  for path in paths {
    if @detach(path) is some(id) {
      @files[id].is_away = true
      for number in @files[id].versions { @sightings.set_moved_out(number) }
      @moving.get_or_insert(move.id, []).push((path[move.path.size..], id))
    }
  }
}

fn Ledger.move_here(edit self, move: Move) {
  _ = @detach(move.path)
  if @moving.swap_remove(move.id) is some(moved) {
    for (below, id) in moved { @attach(id, "{move.path}{below}") }
  } else if not move.is_folder {
    id = @file_at(move.path)  // It was written somewhere else, or before the watch.
    @write(id, @time)
    @close(id, @time)
  }
}

fn Ledger.detach(edit self, path: Str) -> FileId? {
  claim not @named.has(path)

  id = try @named.swap_remove(path)
  @files[id].path = none
  @files[id].lost_name_at = @time
  if @files[id].phase is :appeared { @files[id].revision += 1 }  // It may still have been open.
  @refresh(id)
  id
}

fn Ledger.attach(edit self, id: FileId, path: Str) {
  _ = @detach(path)
  @named[path] = id
  @files[id].path = path
  @files[id].named_at = @time
  @files[id].is_away = false
  for number in @files[id].versions { @sightings.set_path(number, path, @time) }
  @refresh(id)
}

// Any name may now lead to another file, and any file may have been written.
fn Ledger.lose_track(edit self) {
  claim every file in @files { not is_pending(file.phase) }

  @named.clear()
  @moving.clear()
  for id in 0..@files.size {
    @files[id].path = none
    if @files[id].phase is :settled | :irregular { continue }
    miss: Miss = if @files[id].is_unreadable { :unreadable } else { :events_lost }
    @enter(id, :settled)
    @sightings.set_fate(@files[id].latest(), :unseen(miss))
  }
}

fn Ledger.enter(edit self, id: FileId, phase: Phase) {
  proved require if is_pending(phase) {
    @files.get(id) is some(file) and is_open(fate_at(@sightings.all, from_end(file, 0)))
  }

  @files[id].phase = phase
  @files[id].is_unreadable = false
  @files[id].revision += 1
  @refresh(id)
}

fn Ledger.refresh(edit self, id: FileId) {
  @touched.add(id)
  if miss_of(@files[id].phase, @files[id].path is not none) is some(miss) {
    @sightings.set_fate(
      @files[id].latest(),
      :unseen(if @files[id].is_unreadable { :unreadable } else { miss }),
    )
  }
}
