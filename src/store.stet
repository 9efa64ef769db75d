// The folder that a watch fills. It has a/ and b/, each with a journal and the numbered copies.
import codec
import io
import sha256
import ./build { Build, Capture, Side }
import ./journal

pub data Store { top: Path }
pub data Damaged { message: Text }

pub const journal_name = "journal"

pub fn Store.folder(self, side: Side) -> Path { "{@top}/{side.name}" }

pub fn Store.load(self, side: Side) -> Build {
  path: Path = "{@folder(side)}/{journal_name}"
  journal.decode(io.read(path)) catch journal.BadLine(line) {
    fail Damaged { message: "{path.display()}: line {line.number} is damaged" }
  }
}

// Copies aren't synced, since the build wouldn't wait for that. So a power cut can damage one.
pub fn Store.contents(self, side: Side, capture: Capture) -> List<u8> {
  path: Path = "{@folder(side)}/{capture.number}"
  bytes = io.read(path)
  if codec.hex(sha256.sha256(bytes)) != capture.digest {
    fail Damaged { message: "{path.display()}: this copy has changed since it was made" }
  }

  bytes
}
