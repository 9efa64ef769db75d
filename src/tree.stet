// Watches a work folder and all the folders below it, with inotify.
//
// A copy can only be trusted once every event from before it has been read. So this watches one
// more folder, in the store, and renames a file there: the *fence*. The kernel queues events in
// order, so when that rename is reported, so is everything before it. A `TreeWatch` has no way to
// do that.
import io
import system
import unix
import ./build { BlindSpot }
import ./ledger { Event, Move }
import ./source { Source }

pub type Tree {
  pub readonly source: Source,
  watcher: unix.Watcher,
  fence: Fence,
  // For each watch, what comes before a name in its folder: nothing, or a path and a slash.
  prefixes: Map<Int, Text> = Map(),
  // The watches between the halves of each move, with their prefixes below what's moving.
  moving: Map<Int, List<(Int, Text)>> = Map(),
  // A survey is ahead of the events, so the name that it followed may have passed to another
  // folder. Its watches are unconfirmed until the events have caught up with it, and none has said
  // so.
  unconfirmed: Map<Int, Listing> = Map(),
  last_watch: Int = -1,  // Linux numbers watches in order.
  // Paths that led to a folder whose move there is still to be read. They're surveyed again after
  // it.
  overtaken: List<Text> = [],
  recent: RecentMoves = RecentMoves {},
  unhandled: List<unix.Change> = [],
  news: News = News {},
}

type Fence { folder: io.Folder, watch: Int, number: Int = 0 }

// The moves since the last fence. `from` has the path that each left. If a name's last change was a
// move, `partners` has the move's other name, which is none if that's outside the work folder.
type RecentMoves { from: Map<Int, Text> = Map(), partners: Map<Text, Text?> = Map() }

// `new_names` has each path that got a new holder, be that a file or a folder.
pub data News {
  events: List<Event> = [],
  blind_spots: List<BlindSpot> = [],
  new_names: Set<Text> = Set(),
}

// The fence's number when a watch began, and the files that its folder had.
type Listing { fence: Int, files: List<Text> = [] }

// What was in the folders from `top` down when their watches began.
type Survey { top: Text, files: List<Found> = [], was_used: Bool = false }
type Found { path: Text, modified: system.FileTime }

pub fn Tree.start(take source: Source, fence_path: Path) -> Tree {
  watcher = match Watch.open() {
    :ok(opened) => opened
    :failed(reason) => fail io.error(source.top, reason)
  }

  fence_folder = io.Folder.open_or_create(fence_path)
  fence_folder.save("0", "", durable: false)
  fence = Fence { folder: fence_folder, watch: add_watch(watcher, fence_path) }
  _ = add_watch(watcher, source.top)  // Unlike a folder below it, this one has to be watched.
  var tree = Tree { source, watcher, fence }
  _ = tree.watch_below("")
  tree.unconfirmed.clear()
  tree
}

fn add_watch(watcher: unix.Watcher, path: Path) -> Int {
  match Watch.add(watcher, path) {
    :ok(id) => id
    :failed(reason) => fail io.error(path, reason)
  }
}

// Waits for something to happen. Returns false, and loses nothing, if it's canceled or times out.
pub fn Tree.wait(edit self) -> Bool {
  match Watch.read(@watcher) {
    :ok(changes) => @unhandled.append(changes)
    :timed_out | :canceled => return false
    :failed(reason) => fail io.error(@source.top, reason)
    :malformed => fail io.error(@source.top, :other)
  }

  true
}

// Returns all that happened before this call, and hasn't been returned yet.
pub fn Tree.catch_up(edit self) -> News {
  @read_to_fence()
  while not @overtaken.is_empty() {
    waiting = replace(edit @overtaken, [])
    @read_to_fence()
    for path in waiting { @add_folder(path, may_put_off: false) }
  }

  if not @unconfirmed.is_empty() { @read_to_fence() }

  // What has been left undone since the call is for the next one, so `wait` mustn't hold that up.
  var news = replace(edit @news, News {})
  @news.events = news.withdraw(@unconfirmed.values())
  if not @unconfirmed.is_empty() or not @overtaken.is_empty() { @fence.advance() }
  news
}

// Takes out the events that these listings caused, and returns them.
fn News.withdraw(edit self, listings: [Listing]) -> List<Event> {
  var files = Set.of(listings.flat_map(listing => listing.files))
  var withdrawn = List<Event>(), kept = List<Event>()
  while not files.is_empty() and @events.pop() is some(event) {
    is_listed = event is :appeared(path) and files.swap_remove(path)
    if is_listed { withdrawn.push(event) } else { kept.push(event) }
  }

  @events.append(kept.reversed())
  withdrawn.reversed()
}

fn Tree.read_to_fence(edit self) {
  @fence.advance()
  var is_behind = true
  while is_behind {
    if @unhandled.is_empty() and not @wait() { fail io.error(@source.top, :canceled) }
    for change in replace(edit @unhandled, []) {
      if change.id == @fence.watch { @recent = RecentMoves {} }
      if change.kind is :events_lost {
        @start_over()
        is_behind = true
      } else if @fence.is_reached(change) {
        @unconfirmed.retain((_, listing) => listing.fence == @fence.number)
        is_behind = false
      } else if @prefixes.get(change.id) is some(prefix) {
        _ = @unconfirmed.swap_remove(change.id)  // Its own events come after its survey.
        @handle(change, "{prefix}{system.decode_file_name(change.name)}")
      }
    }
  }
}

// The kernel doesn't report the removal of a folder that's open, so this has to be asked.
pub fn Tree.is_gone(self) -> Bool {
  not (io.stat(@source.top) is some(now)
    and @source.folder.stat() is some(held)
    and now.is_same_file(held))
}

fn Fence.advance(edit self) {
  @folder.rename("{@number}", "{@number + 1}", durable: false)
  @number += 1
}

fn Fence.is_reached(self, change: unix.Change) -> Bool {
  change.id == @watch and change.kind is :moved_here and change.name.to_int() == @number
}

fn Tree.start_over(edit self) {
  @news.events.push(:events_lost)
  @news.blind_spots.push(:events_lost)
  @prefixes.clear()
  @unconfirmed.clear()
  @moving.clear()
  _ = @watch_below("")
  @fence.advance()  // Its event may be among those that were lost.
}

fn Tree.handle(edit self, change: unix.Change, path: Str) {
  if change.name.is_empty() {
    if path.is_empty() and change.kind is :watch_ended { @news.blind_spots.push(:work_folder_gone) }
    return
  }

  if change.kind is :created | :removed { _ = @recent.partners.swap_remove(path) }
  if change.kind is :created | :moved_here { @news.new_names.add(path) }
  if change.is_folder and change.kind is :removed | :moved_away | :moved_here {
    @take_back_surveys(path)
  }

  move = Move { path, id: change.move_id, is_folder: change.is_folder }
  match change.kind {
    :created if change.is_folder => @add_folder(path)
    :created => @news.events.push(:appeared(path))
    // Setting a folder's time is reported as a write.
    :written | :closed_after_write if change.is_folder => {}
    :written => @news.events.push(:written(path))
    :closed_after_write => @news.events.push(:closed(path))
    :removed => @news.events.push(:removed(path))
    :moved_away => @move_away(move)
    :moved_here => @move_here(move)
    :metadata_changed | :watch_ended | :events_lost | :unreadable => {}
  }
}

// The folder at `path` has lost that name, so an unconfirmed survey may have met its successor.
fn Tree.take_back_surveys(edit self, path: Str) {
  inside = "{path}/"
  spoiled = @unconfirmed.keys()
    .filter(id => @prefixes.get(id) is some(prefix) and prefix.starts_with(inside))
  if spoiled.is_empty() { return }
  @news.blind_spots.push(:late_folder(path))
  for id in spoiled { _ = @prefixes.swap_remove(id) }
  _ = @news.withdraw(spoiled.filter_map(id => @unconfirmed.swap_remove(id)))
}

fn Tree.move_away(edit self, move: Move) {
  @news.events.push(:moved_away(move))
  @recent.from[move.id] = move.path
  if not move.is_folder { return }

  // If it was swapped with a folder outside, that one has the name now, though it came first.
  if @recent.partners.get(move.path) is some(none) { @overtaken.push(move.path) }
  inside = "{move.path}/"
  moved = @prefixes.filter_map((id, prefix) => (id, copy try prefix.strip_prefix(inside)))
  for (id, _) in moved { _ = @prefixes.swap_remove(id) }
  @moving[move.id] = moved
}

fn Tree.move_here(edit self, move: Move) {
  @news.events.push(:moved_here(move))
  @watch_for_swap(move)
  if not move.is_folder { return }
  for (id, below) in @moving.swap_remove(move.id) else [] { @prefixes[id] = "{move.path}/{below}" }
  @add_folder(move.path)
}

// RENAME_EXCHANGE is reported as a move and its reverse, after which each name would be taken for
// the wrong file.
fn Tree.watch_for_swap(edit self, arrival: Move) {
  to = arrival.path
  left = @recent.from.swap_remove(arrival.id)
  if left is some(from) {
    if @recent.partners.get(from) == some(to) and @recent.partners.get(to) == some(from) {
      @news.blind_spots.push(:swapped_names(to, from))
      if arrival.is_folder { @overtaken.push(from) }
    }

    @recent.partners[from] = to
  }

  @recent.partners[to] = left
}

// A file that comes and goes before its folder is watched causes no event, so the best that can
// be done is to name the folder.
fn Tree.add_folder(edit self, path: Str, may_put_off: Bool = true) {
  survey = @watch_below(path, may_put_off)
  if survey.was_used { @news.blind_spots.push(:late_folder(path)) }
  for file in survey.files.sorted_by(each => each.modified) {
    @news.events.push(:appeared(file.path))
  }
}

fn Tree.watch_below(edit self, top: Str, may_put_off: Bool = false) -> Survey {
  var survey = Survey { top }, waiting: List<Text> = [top]
  while waiting.pop() is some(path) {
    subfolders = @watch_one(path, may_put_off, edit survey) catch e {
      @news.blind_spots.push(match e.reason {
        :missing | :not_folder | :link => :late_folder(path)
        :too_many => :unwatched_folder(path, "there are too many (see fs.inotify.max_user_watches)")
        else => :unwatched_folder(path, "{e.reason}")
      })

      continue
    }

    waiting.append(subfolders)
  }

  survey
}

// Watches a folder before listing it, so that nothing arrives in between. Returns its subfolders.
fn Tree.watch_one(edit self, path: Str, may_put_off: Bool, edit survey: Survey) -> List<Text> {
  prefix = if path.is_empty() { "" } else { "{path}/" }
  place = @source.top.inside(path) else @source.top

  // A watch follows links, which moves their access times. So this fails at one before and after.
  _ = @open_folder(path)
  var id = add_watch(@watcher, place)
  was_watched = id <= @last_watch
  @last_watch = max(@last_watch, id)
  opened = @open_folder(path)

  // If it's watched under another name, it has taken this one from a folder that was missed.
  known = copy @prefixes.get(id)
  if known is not none and known != prefix {
    @news.blind_spots.push(:late_folder(path))

    // The events that come before its move have to keep its old name.
    if may_put_off {
      @overtaken.push(path)
      return []
    }
  }

  if known != prefix {
    // Each renewal queues an event, so renewing the whole tree could overflow the queue again.
    if was_watched and not survey.top.is_empty() { id = @renew_watch(id, place) }
    @prefixes[id] = prefix
    @unconfirmed[id] = Listing { fence: @fence.number }
  }

  entries =
    @source.list_names(path).filter_map(name => io.Entry { name, stat: try opened.stat(name) })
  files = entries
    .filter(entry => entry.stat.kind is :file)
    .map(entry => Found { path: "{prefix}{entry.name}", modified: entry.stat.modified })
  subfolders = entries.filter(entry => entry.stat.kind is :folder).map(entry => entry.name)

  // A folder that was only renamed has events for its files, and the listing may be ahead of them.
  if known != prefix {
    @unconfirmed[id].files = files.map(file => file.path)
    survey.files.append(files)
    if not files.is_empty() or may_have_lost_entry(opened, subfolders) { survey.was_used = true }
  }

  subfolders.map(name => "{prefix}{name}")
}

fn Tree.open_folder(self, path: Str) -> io.Folder {
  if path.is_empty() { io.Folder.open_to_read(@source.top) } else { @source.folder.subfolder(path) }
}

// Gives a folder's watch a new id, since its unread events may be from when it had another name.
fn Tree.renew_watch(edit self, id: Int, place: Path) -> Int {
  _ = @prefixes.swap_remove(id)
  _ = Watch.remove(@watcher, id)  // This only fails if the watch has ended by itself.
  renewed = add_watch(@watcher, place)
  @last_watch = max(@last_watch, renewed)
  renewed
}

// A folder whose last change made it or a subfolder, as `mkdir -p` does, shows no sign of other
// use. One whose time is before its birth has had it set, which wipes out the signs.
fn may_have_lost_entry(folder: io.Folder, subfolders: [Text]) -> Bool {
  changed = folder.stat()?.modified else return true
  born = birth_of(folder) else return true
  if changed <= born { return changed < born }
  not subfolders.any(name => {
    (birth_of(folder.subfolder(name)) catch _ { none }) is some(made) and made >= changed
  })
}

// Returns none if the disk doesn't keep birth times.
fn birth_of(folder: io.Folder) -> system.FileTime? {
  :ok(identity) = FileInfo.id_of(folder.handle) else return none
  system.FileTime.from_nanos(try identity.created)
}
