// Another name that a work folder goes by, as inside a container. It's only looked for in files.
import system
import ./arguments { BadOption }

// `path` has no final slash.
pub type Alias { pub readonly path: List<u8> }

pub fn Alias.parse(value: Str) -> Alias {
  path = value.trim_suffix("/")
  if not value.starts_with("/") { fail refusal(value, "it has to begin with /") }
  names = path.strip_prefix("/") else fail refusal(value, "it has to have a name")
  if arguments.names_in(names) is none {
    fail refusal(value, "a name in it can't be empty, . or ..")
  }

  Alias { path: system.raw_name_bytes(path) }
}

fn refusal(value: Str, reason: Str) -> BadOption {
  BadOption { message: "--alias {value}: {reason}" }
}
