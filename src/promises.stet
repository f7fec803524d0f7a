// What a promised song means to the search. It has to open every fill, so it decides which position
// each item can take, which mixes are worth trying, and which songs can be varied.
import ./stock { Item, Mark }

// Where in a fill an item may be played. With no promise, every item may go `anywhere`. With one,
// the promised song's items go `first`, and all the others go `later`.
pub table Position | can_open: Bool {
  anywhere         | true
  first            | true
  later            | false
}

// What one gap has to open with.
pub type Opening {
  pub readonly song_id: Int?,  // The song that's been promised, if one has.
  marks: Set<Mark>,            // Those that it has in every edit.
}

// `marks` has those of each item in the library.
pub fn Opening.of(song_id: Int?, library: [Item], marks: [List<Mark>]) -> Opening {
  claim result.song_id == song_id

  promised = song_id else return Opening { song_id, marks: Set() }
  var common: List<Mark>? = none
  for index, item in library {
    if item.track.song_id != promised { continue }
    common = (common else marks[index]).filter(mark => marks[index].has(mark))
  }

  Opening { song_id, marks: Set.of(common else []) }
}

// Returns none if the item could never follow the promised song, since they share a performer.
pub fn Opening.position_of(self, item: Item, marks: [Mark]) -> Position? {
  claim if result is some(position) and position.can_open and @song_id is some(promised) {
    item.track.song_id == promised
  }

  promised = @song_id else return :anywhere
  if item.track.song_id == promised { return :first }
  if marks.any(mark => @marks.has(mark)) { none } else { :later }
}

// How many of each fill's first songs are promised, and so can't be varied.
pub fn Opening.fixed_songs(self) -> Size {
  if @song_id is none { 0 } else { 1 }
}
