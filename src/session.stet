// One watch of two builds, from checking the folders to the signal that ends it.
import io
import sockets
import tasks
import unix
import ./build { Origin, Side }
import ./recorder { Plan, Recorder }
import ./source { Source }
import ./store { Store }

pub table Refusal      | message: Str {
  work_folders_overlap | "the two work folders have to be apart"
  store_overlaps       | "the store has to be outside both work folders"
  store_in_use         | "the store has to be a new or empty folder"
}

// Returns once a signal has come, and all that closed before it has been copied.
pub fn watch(a: Path, b: Path, saved: Store) {
  if overlap(a, b) { fail Refusal.work_folders_overlap }
  if overlap(saved.top, a) or overlap(saved.top, b) { fail Refusal.store_overlaps }

  started = Clock.monotonic()
  plans = [(Side.a, a), (Side.b, b)].map(((side, work)) => {
    Plan { saved_in: saved.folder(side), origin: origin_of(work), started, max_held: max_held() }
  })

  // It's private because a copy doesn't keep its file's permissions.
  io.make_private_folders(saved.top)
  if not io.list_names(saved.top).is_empty() { fail Refusal.store_in_use }
  for plan in plans { io.make_private_folders(plan.saved_in) }

  var recorders = [Recorder.start(Source.at(a), plans[0]), Recorder.start(Source.at(b), plans[1])]
  var failure: io.Error? = none
  _ = sockets.until_signal([:int, :term, :hup], forever, () => {
    Log.line("twins: watching. Start both builds, and press Ctrl-C when they're done.")

    // Failing from here after the signal would end the program by that signal, with no exit code.
    tasks.each(edit recorders, (_, edit recording) => recording.run()) catch e { failure = e }
  })

  if failure is some(e) { fail e }
}

fn overlap(one: Path, other: Path) -> Bool { io.is_within(one, other) or io.is_within(other, one) }

// A build that's entered through a link may embed that spelling of its folder, or the real one.
fn origin_of(work: Path) -> Origin {
  _ = io.Folder.open_to_read(work)  // This fails unless it's a folder.
  var folders: List<Text> = [io.real_path(work)]
  given = "{work.display()}".trim_suffix("/")
  if given.starts_with("/") { folders.push_unique(given) }
  Origin { folders, watched_at: Clock.now() }
}

// Each build gets a third of the descriptors, which leaves enough for everything else.
fn max_held() -> Size {
  :ok(soft_limit, _) = Process.resource_limit(:files) else panic("Linux always reports this limit")
  soft_limit / 3
}
