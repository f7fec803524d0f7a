// What a promised song means to the search. It has to open every fill, so it decides which position
// each item can take, which mixes are worth trying, and which songs can be varied.
import ./stock { Item, Tag }

// Where in a fill an item may be played. With no promise, every item may go `anywhere`. With one,
// the promised song's items go `first`, and all the others go `later`.
pub table Position | can_open: Bool {
  anywhere         | true
  first            | true
  later            | false
}

// What one gap has to open with.
pub type Opening {
  pub readonly song_id: Int?,  // The song that's been promised, if one has.
  tags: Set<Tag>,              // Those that it has in every edit.
}

// `tags` has those of each item in the library.
pub fn Opening.of(song_id: Int?, library: [Item], tags: [List<Tag>]) -> Opening {
  claim result.song_id == song_id

  promised = song_id else return Opening { song_id, tags: Set() }
  var common: List<Tag>? = none
  for index, item in library {
    if item.track.song_id != promised { continue }
    common = (common else tags[index]).filter(tag => tags[index].has(tag))
  }

  Opening { song_id, tags: Set.of(common else []) }
}

// Returns none if the item could never follow the promised song, since they share a performer.
pub fn Opening.position_of(self, item: Item, tags: [Tag]) -> Position? {
  claim if result is some(position) and position.can_open and @song_id is some(promised) {
    item.track.song_id == promised
  }

  promised = @song_id else return :anywhere
  if item.track.song_id == promised { return :first }
  if tags.any(tag => @tags.has(tag)) { none } else { :later }
}

// How many of each fill's first songs are promised, and so can't be varied.
pub fn Opening.fixed_songs(self) -> Size {
  if @song_id is none { 0 } else { 1 }
}
