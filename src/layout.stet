// What a store keeps on disk. It's a folder with a manifest and numbered data files. A data file
// never changes once it's committed, and only those that the manifest names are part of the store.
import bytes { Bytes }
import ./rates { Rate }

// A data file that holds a T. The checksum also tells it from another file put in its place.
pub data FileOf<T> { number: Int, checksum: u64 }

pub data Manifest { next_file_number: Int = 1, rates: FileOf<RateFile>? = none }

pub data RateFile { rates: List<Rate> }

pub Manifest is Bytes { is_saved = true }
pub RateFile is Bytes { is_saved = true }

pub fn Manifest.file_numbers(self) -> Set<Int> {
  var numbers = Set<Int>()
  if @rates is some(file) { numbers.add(file.number) }
  numbers
}
