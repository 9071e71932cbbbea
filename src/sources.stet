// A file's text, as the checker reads it.

// It has lost its byte order mark, and its lines all end in line feeds. So neither comments nor
// line numbers can depend on which line endings the file had.
pub type Source { pub readonly text: Text }

pub fn Source.new(contents: Str) -> Source {
  var text = contents.trim_prefix("\u{feff}").replace("\r\n", "\n")
  for ending in ["\r", "\u{85}", "\u{2028}", "\u{2029}"] { text = text.replace(ending, "\n") }
  Source { text }
}
