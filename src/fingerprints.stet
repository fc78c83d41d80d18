// A fingerprint is a line of text that tells a batch's file from others, once its copy is gone.
import codec
import io
import sha256 { Sha256 }

const prefix = "sha256 "

pub fn of_bytes(batch: io.File) -> Text {
  var hash = Sha256.new()
  batch.read_with(chunk => hash.add(chunk))
  "{prefix}{codec.hex(hash.digest())}"
}

// An earlier release may have left a line with a file's size and time, which doesn't count.
pub fn among(lines: [u8]) -> List<Text> {
  lines.utf8_lossy().lines().filter(line => line.starts_with(prefix)).map(line => copy line)
}
