// Records one build in its half of the store: the event loop around the tree, the ledger and the
// copier.
import io
import tasks
import ./build { Origin }
import ./copier { Copier }
import ./journal { Entry }
import ./ledger { Ledger }
import ./links { Links }
import ./source { Source }
import ./store
import ./tree { Tree }

// `started` is the same for both builds, so that their times can be compared. `max_held` is how
// many of the build's files may be open at once.
pub data Plan { saved_in: Path, origin: Origin, started: MonotonicTime, max_held: Size }

pub type Recorder {
  plan: Plan,
  watched: Tree,
  book: Ledger,
  links: Links,
  copies: Copier,
  log: io.File,
}

// A writer lets go of a file a little after its close is reported, and no event says when.
const first_retry = 1ms
const slowest_retry = 1s

// A search of all the files rests between its turns, so that it leaves the processor to the builds.
const search_pause = 1ms

fn Plan.fence(self) -> Path { "{@saved_in}/fence" }

// Nothing that happens after this returns is missed, though it's only handled by `run`.
pub fn Recorder.start(take source: Source, plan: Plan) -> Recorder {
  folder = io.Folder.open_or_create(plan.saved_in)
  log = folder.create_new(store.journal_name, replacing: none)
  log.add(journal.encode([:began(plan.origin)]))
  watched = Tree.start(source, plan.fence())
  Recorder {
    plan,
    watched,
    book: Ledger(),
    links: Links(),
    copies: Copier(folder, plan.max_held),
    log,
  }
}

// Records until the task is canceled. Only the waits are cut short by that, and never a copy.
pub fn Recorder.run(edit self) {
  var retry = first_retry
  while tasks.yield_now() {
    if not @is_busy() {
      limit = if @links.has_search_to_do() {
        search_pause
      } else if @copies.has_postponed() {
        retry
      } else {
        forever
      }

      has_news = tasks.limit_waits(limit, () => @watched.wait())
      retry = if has_news { first_retry } else { min(retry * 2, slowest_retry) }
    }

    tasks.uncanceled(forever, () => @turn(takes_new_work: true))
  }

  tasks.uncanceled(forever, () => @finish())
}

// There's work for the next turn, even if no event comes.
fn Recorder.is_busy(self) -> Bool { @copies.is_busy() or @links.has_suspects() }

fn Recorder.turn(edit self, takes_new_work: Bool) {
  @catch_up(takes_new_work)
  if takes_new_work {
    @copies.ask_one_again(@book)
    @links.search_if_due()
  }

  @work()
}

fn Recorder.catch_up(edit self, takes_new_work: Bool) {
  news = @watched.catch_up()
  now = (Clock.monotonic() - @plan.started).micros()
  @copies.confirm_opens(news.new_names, edit @links, edit @book)
  for event in news.events {
    @book.apply(event, now)
    @links.follow(event, edit @book)
  }

  @copies.confirm_lookups(news.new_names, edit @book)
  @links.confirm_suspects(news.new_names, edit @book)
  @copies.offer_copies(@links, edit @book)
  if not news.blind_spots.is_empty() { @links.suspect_all() }
  behind = @links.take_behind()  // What happened to these isn't new.
  for id in @book.take_touched() {
    @links.attend(id, @book)
    if takes_new_work or behind.has(id) or @book.need(id) is :nothing { @copies.attend(id, @book) }
  }

  @save(news.blind_spots.map(spot => Entry.blind_spot(spot)))
}

fn Recorder.work(edit self) {
  @copies.work(@watched.source, edit @links, edit @book)
  @links.search(@watched.source, @book)
  @save(@book.take_unsaved().map(((number, sighting)) => Entry.sighting(number, sighting)))
}

// Copies what has closed by now. It takes up nothing later, so that it ends even if the build
// doesn't.
fn Recorder.finish(edit self) {
  @turn(takes_new_work: true)
  @drain()
  @copies.ask_all_again()
  if @links.has_untraced() { @links.suspect_all() }
  @links.search_if_due()
  @drain()  // Whatever was postponed gets one more try.
  if @watched.is_gone() { @save([:blind_spot(:work_folder_gone)]) }
  @save([:finished])
  io.remove_tree(@plan.fence(), durable: false)
}

fn Recorder.drain(edit self) {
  @turn(takes_new_work: false)
  while @is_busy() or @links.is_searching() { @turn(takes_new_work: false) }
}

fn Recorder.save(self, entries: [Entry]) {
  if not entries.is_empty() { @log.add(journal.encode(entries)) }
}
