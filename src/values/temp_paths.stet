// Finds the paths that go through a temporary folder.
import /src/chars { Delimiters, starts_char }

// A path is written with slashes or with backslashes.
data Spelling { delimiters: Delimiters, temp_folders: List<Str> }

const punctuation = ascii_set(" \t\r\n\"'`()[]\{}<>,;:=|?#&!*")

const with_backslashes = Spelling {
  delimiters: Delimiters { ascii: punctuation, has_unspaced_letters: true },
  temp_folders: [`\temp\`, `\_temp\`, `\tmp\`],
}

// Here a backslash begins an escape such as \n, so it ends the path.
const with_slashes = Spelling {
  delimiters: Delimiters {
    ascii: ascii_set_where(c => punctuation.has(c) or c == '\\'),
    has_unspaced_letters: true,
  },
  temp_folders: "/tmp/ /_temp/ /var/folders/ /dev/shm/ /appdata/local/temp/ /windows/temp/".words()
    .list(),
}

// If a temporary path starts here, returns the position after it.
pub fn end(text: [u8], at: Size) -> Size? {
  with_backslashes.temp_path_end(text, at) else with_slashes.temp_path_end(text, at)
}

fn Spelling.temp_path_end(self, text: [u8], at: Size) -> Size? {
  if not @can_start(text, at) { return none }

  word = text[at..@delimiters.find_from(text, at)].trim_end_chars(".")
  if not word.has('/') and not word.has('\\') { return none }

  path = concat(["/", word.lower_ascii()])  // With a slash, tmp/x counts too.
  if @temp_folders.any(folder => path.contains(folder)) { at + word.size } else { none }
}

fn Spelling.can_start(self, text: [u8], at: Size) -> Bool {
  if not starts_char(text[at]) { return false }
  previous = text[..at].find_last_where(starts_char) else return true
  @delimiters.is_at(text, previous)
}
