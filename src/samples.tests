// What several modules' tests share.
import ./pieces { Clues }

pub fn clues() -> Clues {
  Clues {
    watched_at: Moment.from_seconds(1_799_386_811),
    work_folders: [copy "/srv/one".bytes, copy "/srv/second".bytes],
    temporary_names: Set.of([copy "ccA1b2C3.s".bytes, copy "ccZ9y8X7.s".bytes]),
  }
}
