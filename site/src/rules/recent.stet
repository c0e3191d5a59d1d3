// A text for each of the yards that were played most recently. The unfinished walks are kept in one
// such list, and the plans in another. route.stet writes and reads the texts.
import json { Json }
import ./edition_key { EditionKey }

// A saved list may have been edited, so these have to cope with anything.
must not panic

const most_kept = 50

// Browsers already hold entries under these two names.
pub data Entry { key: EditionKey, text: Text }

Entry is Json {
  is_saved = true
  key as "yard"
  text as "route"
}

// The one that was changed longest ago comes first.
pub data Recent { entries: List<Entry> = [] }
Recent is Json

// Each entry is saved as a line of its own, so that damage to one loses no other.
pub fn to_lines(recent: Recent) -> Text {
  recent.entries.map(entry => json.encode(entry)).join("\n")
}

pub fn from_lines(text: Str) -> Recent? {
  Recent { entries: text.lines().filter_map(line => json.try_decode<Entry>(line)) }
}

pub fn Recent.text_for(self, key: EditionKey) -> Text? {
  claim if result is some(text) {
    any entry in @entries { entry.key == key and entry.text == text }
  } else {
    every entry in @entries { entry.key != key }
  }

  @entries.last_where(entry => entry.key == key)?.text
}

pub fn Recent.forget(edit self, key: EditionKey) {
  claim @entries == (old @entries).filter(entry => entry.key != key)

  @entries.retain(entry => entry.key != key)
}

pub fn Recent.keep(edit self, key: EditionKey, text: Str) {
  spec others = (old @entries).filter(entry => entry.key != key)
  claim @text_for(key) == text

  // It becomes the newest of at most 50, and only the oldest make way for it.
  claim @entries.size == min(others.size + 1, 50) and @entries[@entries.size - 1].key == key
  claim @entries[..@entries.size - 1] == others[others.size + 1 - @entries.size..]

  @forget(key)
  @entries.push(Entry { key, text })
  if @entries.size > most_kept { @entries.remove_range(0, @entries.size - most_kept) }
}
