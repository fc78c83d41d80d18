fn file_named(name: Str) -> BatchFile { BatchFile { number: Int(name[0] - '0'), name } }

fn listing_of(listed: [Text]) -> Listing {
  files = listed.map(name => file_named(name))
  Listing {
    files,
    names: Set.of(files.map(file => file.name)),
    numbers: Set.of(files.map(file => file.number)),
  }
}

test "a file is forgotten with its name, and what's known of its number with the last such file" {
  var known = Catalog.new()
  known.begin_try(file_named("1"))
  known.note_missed(1)
  known.keep_only(listing_of(["1"]))
  expect known.needs_retry(file_named("1"))
  known.keep_only(listing_of(["1.old"]))
  expect not known.needs_retry(file_named("1")) and known.has_missed(1)
  known.keep_only(listing_of(["2"]))
  expect not known.has_missed(1)
}

const sample_names: List<Text> = ["1", "1.old", "2"]

type Pick = Int where 0 <= it <= 2
type Step = begin | maybe_sent | discarded | finish | deliver | remove

test "the count of retries is that of the files that need one" (steps: List<(Step, Pick)>) {
  var known = Catalog.new()
  for (step, pick) in steps {
    file = file_named(sample_names[pick])
    match step {
      :begin => known.begin_try(file)
      :maybe_sent => known.note_maybe_sent(file)
      :discarded => known.note_discarded(file)
      :finish => known.finish_try(file)
      :deliver => known.note_delivery(file.number)
      :remove => known.keep_only(listing_of(sample_names.filter(name => name != file.name)))
    }

    expect known.retries == sample_names.count(name => known.standing(file_named(name)).needs_retry)
  }
}
