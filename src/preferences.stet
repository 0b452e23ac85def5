// What a reader likes to be sent.
import json { Json }
import unicode
import ./catalog { Id, Name, Recording }

pub type Narrators = List<Name> where it.size <= 50, "must be at most 50"

pub type Newspapers = List<Id>
  where it.size <= 20 and Set.of(it).size == it.size, "must be at most 20, with none twice"

pub data Preferences is Json {
  preferred_narrators: Narrators = [],  // the best first
  avoided_narrators: Narrators = [],
  newspapers: Newspapers = [],
  newspapers_only: Bool = false,  // Having no books isn't a reason to alert a librarian.
}

// Returns the recording by the best-liked narrator, or else the first by one who isn't avoided.
pub fn Preferences.choose(self, recordings: [Recording]) -> Recording? {
  preferred = @preferred_narrators.map(name => unicode.name_key(name))
  avoided = @avoided_narrators.map(name => unicode.name_key(name))
  recordings
    .filter(recording => not avoided.has(unicode.name_key(recording.narrator)))
    .min_by(recording => preferred.find(unicode.name_key(recording.narrator)) else preferred.size)
}
