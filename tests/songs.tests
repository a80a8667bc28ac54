// What the tests of patches share.
import json { Json }
import reconcile { Patch, make_patch }

pub data Song { key: Text, contents: Int }

// A letter is the key, and a digit after it is the contents, which are otherwise 0.
pub fn song(word: Str) -> Song { Song { key: word[..1], contents: word[1..].to_int() else 0 } }

pub fn songs(words: Str) -> List<Song> { words.words().map(song) }

pub fn differs(a: Song, b: Song) -> Bool { a.contents != b.contents }

pub data Message { patch: Patch<Song, Text> }
pub Message is Json

// The patch from one list to another, sent as JSON and read back.
pub fn sent_patch(from: Str, to: Str) -> Patch<Song, Text> {
  patch = make_patch(songs(from), songs(to), item => item.key, differs)
  json.decode<Message>(json.encode(Message { patch })).patch
}
