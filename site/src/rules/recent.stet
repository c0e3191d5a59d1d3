// A text for each of the yards that were played most recently. The unfinished walks are kept in one
// such list, and the plans in another. route.stet writes and reads the texts.
import json { Json }
import ./choice { Edition }

// A saved list may have been edited, so these have to cope with anything.
must not panic

const most_kept = 50

// Browsers already hold entries under these two names.
pub data Entry { edition_key: Text, text: Text }

Entry is Json {
  is_saved = true
  edition_key as "yard"
  text as "route"
}

// The one that was changed longest ago comes first.
pub data Recent { entries: List<Entry> = [] }
Recent is Json

// Each entry is saved as a line of its own, so that damage to one loses no other.
pub fn to_lines(recent: Recent) -> Text {
  recent.entries.map(entry => json.encode(entry)).join("\n")
}

pub fn from_lines(text: Str) -> Recent? {
  Recent { entries: text.lines().filter_map(line => json.try_decode<Entry>(line)) }
}

pub fn Recent.text_for(self, edition: Edition) -> Text? {
  claim if result is some(text) {
    any entry in @entries { entry.edition_key == edition.key() and entry.text == text }
  } else {
    every entry in @entries { entry.edition_key != edition.key() }
  }

  key = edition.key()
  @entries.last_where(entry => entry.edition_key == key)?.text
}

pub fn Recent.forget(edit self, edition: Edition) {
  claim @entries == (old @entries).filter(entry => entry.edition_key != edition.key())

  key = edition.key()
  @entries.retain(entry => entry.edition_key != key)
}

pub fn Recent.keep(edit self, edition: Edition, text: Str) {
  spec others = (old @entries).filter(entry => entry.edition_key != edition.key())
  claim @text_for(edition) == text

  // It becomes the newest of at most 50, and only the oldest make way for it.
  claim @entries.size == min(others.size + 1, 50)
    and @entries[@entries.size - 1].edition_key == edition.key()
  claim @entries[..@entries.size - 1] == others[others.size + 1 - @entries.size..]

  @forget(edition)
  @entries.push(Entry { edition_key: edition.key(), text })
  if @entries.size > most_kept { @entries.remove_range(0, @entries.size - most_kept) }
}
