// Reads files and lists folders with O_NOATIME, which Stet has no call for. quiet.c answers the
// port, in a sandbox where it can't write. Paths are relative to `top`, and no link is followed.
import grants

// An open file or folder.
pub foreign type Handle

// Linux only lets a file's owner keep its access time, and the sandbox has none of root's rights.
// Either gives `not_allowed`.
pub type Refusal =
  | missing
  | not_folder
  | is_folder
  | link
  | not_file
  | not_allowed
  | too_many
  | other

pub data Inode { device: Int, number: Int }
pub data Time { seconds: Int, nanos: Int }

// What tells whether a file has changed. `changed` can't be set back, but a new link sets it too.
pub data Stamp { inode: Inode, links: Int, size: Int, modified: Time, changed: Time }

pub port Quiet {
  // `path` is the granted folder's, since a grant can't spell a name that isn't UTF-8.
  open_top(grant: grants.Readable, path: [u8]) readonly -> Handle fails Refusal
  list(top: Handle, path: [u8]) readonly -> List<List<u8>> fails Refusal
  open(top: Handle, path: [u8]) readonly -> Handle fails Refusal
  stamp(file: Handle) readonly -> Stamp fails Refusal
  read(file: Handle, at: Size, max_bytes: Size) readonly -> List<u8> fails Refusal
}
