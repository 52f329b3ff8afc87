import ./scope { Names }

// The values that some rates or some sales have in each field.
pub data Vocabulary {
  tracks: Set<Text> = Set(),
  albums: Set<Text> = Set(),
  territories: Set<Text> = Set(),
  formats: Set<Text> = Set(),
}

pub fn Vocabulary.add(edit self, names: Names) {
  claim @has_all(names)
  claim every other: Names {
    if (old self).has_all(other) { @has_all(other) }
  }

  if names.track is some(track) { @tracks.add(track) }
  if names.album is some(album) { @albums.add(album) }
  if names.territory is some(territory) { @territories.add(territory) }
  if names.format is some(format) { @formats.add(format) }
}

pub fn Vocabulary.has_all(self, names: Names) -> Bool {
  is_known(names.track, @tracks)
    and is_known(names.album, @albums)
    and is_known(names.territory, @territories)
    and is_known(names.format, @formats)
}

// Returns `names` without the values that aren't in the vocabulary.
pub fn Vocabulary.known_part(self, names: Names) -> Names {
  Names {
    track: if is_known(names.track, @tracks) { names.track } else { none },
    album: if is_known(names.album, @albums) { names.album } else { none },
    territory: if is_known(names.territory, @territories) { names.territory } else { none },
    format: if is_known(names.format, @formats) { names.format } else { none },
  }
}

fn is_known(name: Text?, known: Set<Text>) -> Bool {
  if name is some(value) { known.has(value) } else { true }
}
