// An old state folder has no hashes of what it has sent, so its first start makes up for them.
import io
import tasks
import ./hashes
import ./ledger { Ledger }
import ./names { Number }
import ./queue
import ./spool { Spool }
import ./store { Store }

// The files that the first start trusted, but couldn't read. Only that run takes them for delivered
// ones.
pub type Trust { unhashed: Map<Number, List<io.Stat>> }

pub fn Trust.of_nothing() -> Trust { Trust { unhashed: Map() } }

// Notes a hash for each batch that was sent. Where its copy is gone, the files that have its number
// now are taken for it.
pub fn Trust.of_spool(source: Spool, state: Store, record: Ledger) -> Trust {
  proved require not record.has_hashes

  folder = source.open()
  var found = Map<Number, List<Text>>(), unhashed = Map<Number, List<io.Stat>>()
  for listed in source.list(folder).files {
    number = listed.number
    if not record.was_sent(number) { continue }
    var name = copy listed.name
    if source.is_gone(name) { name = source.naming.rotation_of(name) else continue }
    stat = folder.stat(name) else continue
    hash = hashes.of_bytes(folder.open(name)) catch e {
      if tasks.is_canceled() { fail e }
      Log.line("batch {number} can't be hashed yet, so only this run trusts its file: {e}")
      unhashed.get_or_insert(number, []).push(stat)
      continue
    }

    found.get_or_insert(number, []).push_unique(hash)
  }

  hashes.note_all(state, found)
  for number in queue.numbers(state) {
    if not record.was_sent(number) { continue }
    hashes.note_copy(state, number)
    _ = unhashed.swap_remove(number)
  }

  Trust { unhashed }
}

// Notes the hash of a file that can now be read, if it's one of those.
pub fn Trust.catch_up(self, number: Number, batch: io.File, stat: io.Stat, state: Store) {
  // It makes a hash to match only for a file that the first start has trusted.
  claim before hashes.note_another(_, _, _) { @unhashed.has(number) }

  if @unhashed.get(number) is some(stats) and stats.has(stat) {
    hashes.note_another(state, number, batch)
  }
}
