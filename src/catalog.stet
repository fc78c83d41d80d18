// What this run knows of each file in the spool. It forgets a file once a listing lacks it.
import io
import ./names { Number }
import ./spool { BatchFile, Listing }

// Where a file stands. Each try at it begins by making it one of the last three, and it stays so
// unless that try is finished.
table Standing     | needs_retry: Bool | is_discarded: Bool {
  finished         | false             | false
  // It holds discarded bytes, so it doesn't count as a batch.
  discarded        | false             | true
  unread           | true              | false
  // It's been found to hold discarded bytes, but they aren't in aside/ yet.
  unread_discarded | true              | true
  // Its number has been delivered, and it may be the very file that was sent.
  maybe_sent       | true              | false
}

type Entry {
  name: Text,
  standing: Standing = :finished,
  // The file as it was when it was last dealt with, however later tries have gone.
  examined: io.Stat? = none,
  // It's a rotated file that the start found beside a final name, which gets its chance first.
  is_outranked: Bool = false,
}

// All that's known of one number's files. With a rotated ending, a file can come back under a
// second name, so the last two fields last for as long as any file has the number.
type Family {
  entries: List<Entry> = [],
  // The files that have been dealt with, under whichever name.
  seen: List<io.Stat> = [],
  // A file with a final name couldn't be read, so `seen` may lack it.
  has_missed: Bool = false,
}

// The count saves going through every entry at each turn of the event loop.
pub type Catalog { families: Map<Number, Family>, retries: Size }

pub fn Catalog.new() -> Catalog { Catalog { families: Map(), retries: 0 } }

pub fn Catalog.keep_only(edit self, listing: Listing) {
  @families.retain((number, _) => listing.numbers.has(number))
  @retries = 0
  for _, edit family in @families {
    family.entries.retain(entry => listing.names.has(entry.name))
    @retries += family.entries.count(entry => entry.standing.needs_retry)
  }
}

fn Catalog.find(self, file: BatchFile) -> read Entry? {
  (try @families.get(file.number)).entries.first_where(entry => entry.name == file.name)
}

fn Catalog.change(edit self, file: BatchFile, update: fn(edit Entry)) {
  edit entries = @families.get_or_insert(file.number, Family {}).entries
  at = entries.find_where(entry => entry.name == file.name) else entries.size
  if at == entries.size { entries.push(Entry { name: file.name }) }
  if entries[at].standing.needs_retry { @retries -= 1 }
  update(edit entries[at])
  if entries[at].standing.needs_retry { @retries += 1 }
}

fn Catalog.standing(self, file: BatchFile) -> Standing { @find(file)?.standing else :finished }

pub fn Catalog.has_retries(self) -> Bool { @retries > 0 }

// A scan asks this of every file, and usually the count saves looking it up.
pub fn Catalog.needs_retry(self, file: BatchFile) -> Bool {
  @has_retries() and @standing(file).needs_retry
}

pub fn Catalog.is_discarded(self, file: BatchFile) -> Bool { @standing(file).is_discarded }
pub fn Catalog.may_be_sent(self, file: BatchFile) -> Bool { @standing(file) is :maybe_sent }
pub fn Catalog.examined(self, file: BatchFile) -> io.Stat? { @find(file)?.examined }

// The file may have been replaced since it was found to hold discarded bytes.
pub fn Catalog.begin_try(edit self, file: BatchFile) {
  @change(file, entry => if entry.standing is not :maybe_sent { entry.standing = :unread })
}

pub fn Catalog.note_maybe_sent(edit self, file: BatchFile) {
  @change(file, entry => entry.standing = :maybe_sent)
}

pub fn Catalog.note_discarded(edit self, file: BatchFile) {
  @change(file, entry => entry.standing = :unread_discarded)
}

pub fn Catalog.note_examined(edit self, file: BatchFile, stat: io.Stat) {
  @change(file, entry => entry.examined = stat)
}

// The file has been dealt with, or else it isn't worth another try.
pub fn Catalog.finish_try(edit self, file: BatchFile) {
  @change(file, entry => {
    entry.standing = if entry.standing.is_discarded { :discarded } else { :finished }
  })
}

// Any file with this number that has yet to be read may be the batch that was just delivered.
pub fn Catalog.note_delivery(edit self, number: Number) {
  edit family = @families.get(number) else return
  for edit entry in family.entries {
    if entry.standing.needs_retry { entry.standing = :maybe_sent }
  }
}

pub fn Catalog.is_outranked(self, file: BatchFile) -> Bool { @find(file)?.is_outranked == true }

pub fn Catalog.has_outranked(self, number: Number) -> Bool {
  @families.get(number) is some(family) and family.entries.any(entry => entry.is_outranked)
}

pub fn Catalog.set_outranked(edit self, file: BatchFile, is_so: Bool) {
  @change(file, entry => entry.is_outranked = is_so)
}

pub fn Catalog.has_seen(self, number: Number, stat: io.Stat) -> Bool {
  @families.get(number) is some(family) and family.seen.has(stat)
}

pub fn Catalog.note_seen(edit self, number: Number, stat: io.Stat) {
  @families.get_or_insert(number, Family {}).seen.push_unique(stat)
}

pub fn Catalog.has_missed(self, number: Number) -> Bool {
  @families.get(number)?.has_missed == true
}

pub fn Catalog.note_missed(edit self, number: Number) {
  @families.get_or_insert(number, Family {}).has_missed = true
}
