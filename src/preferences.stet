// What a reader likes to be sent.
import json { Json }
import unicode
import ./catalog { Id, Name, Recording }

pub type Narrators = List<Name> where it.size <= 50, "must be at most 50"

pub type Newspapers = List<Id>
  where it.size <= 20 and Set.of(it).size == it.size, "must be at most 20, with none twice"

pub data Preferences is Json {
  preferred_narrators: Narrators = [],  // the best first
  avoided_narrators: Narrators = [],
  newspapers: Newspapers = [],
  newspapers_only: Bool = false,  // Having no books isn't a reason to alert a librarian.
  reserve: Bool = true,  // They want enough left to hear if they give up a book or a series.
}

// The narrators' names in the form that they're compared in, which is slow to work out.
pub type Taste { preferred: List<Text>, avoided: Set<Text> }

pub fn Preferences.taste(self) -> Taste {
  claim every key: Text {
    result.avoided.has(key) == any name in @avoided_narrators { unicode.name_key(name) == key }
  }

  Taste {
    preferred: @preferred_narrators.map(name => unicode.name_key(name)),
    avoided: Set.of(@avoided_narrators.map(name => unicode.name_key(name))),
  }
}

pub fn Taste.avoids(self, recording: Recording) -> Bool {
  @avoided.has(unicode.name_key(recording.narrator))
}

// Returns none for a narrator who is avoided. A lower rank is better.
fn Taste.rank(self, narrator: Str) -> Int? {
  key = unicode.name_key(narrator)
  if @avoided.has(key) { none } else { @preferred.find(key) else @preferred.size }
}

// Returns the recording by the best-liked narrator, or else the first by one who isn't avoided.
pub fn Taste.choose(self, recordings: [Recording]) -> Recording? {
  claim if result is some(chosen) { recordings.has(chosen) }
  claim if result is some(chosen) { not @avoided.has(unicode.name_key(chosen.narrator)) }
  claim if result is none {
    every recording in recordings { @avoided.has(unicode.name_key(recording.narrator)) }
  }

  var best: Recording? = none, best_rank = @preferred.size + 1
  for done, recording in recordings {
    invariant if best is none {
      best_rank == @preferred.size + 1
        and every earlier in recordings[..done] { @avoided.has(unicode.name_key(earlier.narrator)) }
    }

    if @rank(recording.narrator) is some(rank) and rank < best_rank {
      best = recording
      best_rank = rank
    }
  }

  best
}
