// The timetable in example/, for tests to share.
import ./gtfs { Feed }
import ./timetable { Timetable }

const files = embed "../example/"

pub fn feed() -> Feed {
  Map.of(files, ((name, bytes)) => (copy name, bytes.utf8_lossy()))
}

// The example, with one text in one file replaced.
pub fn feed_with(file: Str, original: Str, replacement: Str) -> Feed {
  var changed = feed()
  text = changed.get(file) else panic("the example has no such file")
  if not text.contains(original) { panic("the file has no such text") }
  changed[file] = text.replace(original, replacement)
  changed
}

pub fn example() -> Timetable { gtfs.parse(feed()) }
