// A fingerprint is a line of text that tells a batch's file from others, once its copy is gone.
import codec
import io
import sha256 { Sha256 }

pub fn of_bytes(batch: io.File) -> Text {
  var hash = Sha256.new()
  batch.read_with(chunk => hash.add(chunk))
  "sha256 {codec.hex(hash.digest())}"
}

// This stands in for `of_bytes` if a file has to be trusted, and can't be read.
pub fn of_stat(stat: io.Stat) -> Text { "size {stat.size}, modified {stat.modified}" }

pub fn has_match(lines: [u8], batch: io.File) -> Bool {
  lines.split('\n').has(of_bytes(batch).bytes) or lines.split('\n').has(of_stat(batch.stat()).bytes)
}
