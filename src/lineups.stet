// Rules out a mix whose lengths only add up if a song or a performer comes twice, as when one
// artist has all of the long songs. A Finder would try each start time to learn that, in each of
// thousands of mixes. A lineup has no start times, so its lengths can be added up as sets.
import bitset { BitSet }
import ./mixes { Mix }
import ./seconds { Length }
import ./stock { Stock, Tag }

// One song of a lineup: any item on the shelf that has none of these tags.
type Place { shelf: Size, without: List<Tag> = [] }

// Effort is counted as a Finder's is. Once it's spent, no more mixes are ruled out.
const effort_to_try = 300
const effort_per_tag = 5
const effort_to_remember = 20_000  // This is high in order to limit the memory too.

// Each Sieve is for one Stock.
pub type Sieve {
  effort_left: Int,
  items_with: Map<Tag, Int>,  // How many have each tag.
  known_totals: Map<List<Place>, BitSet> = Map(),
}

pub fn Sieve.new(stock: Stock, effort: Size) -> Sieve {
  var items_with = Map<Tag, Int>()
  for tags in stock.tags {
    for tag in tags { items_with.increment(tag) }
  }

  Sieve { effort_left: effort, items_with }
}

// If this is true, the mix has no fill. If it's false, it may still have none.
pub fn Sieve.rules_out(edit self, stock: Stock, mix: Mix) -> Bool {
  total = stock.gap.seconds + (mix.shelves.size - 1) * stock.gap.overlap
  var untried: List<List<Place>> = [mix.shelves.map(shelf => Place { shelf })]
  while untried.pop() is some(places) {
    if @effort_left <= 0 { return false }
    @effort_left -= effort_to_try

    items = @lineup(stock, places, total) else continue

    // The commonest tag is the likeliest to spoil the other lineups too.
    tag = repeated_tags(stock, items).max_by(each => @items_with[each]) else return false

    // In a fill, one place at most has it.
    for keeper in 0..places.size { untried.push(reserve(places, tag, keeper)) }
  }

  true
}

fn repeated_tags(stock: Stock, items: [Size]) -> List<Tag> {
  var repeated = List<Tag>()
  for at, item in items {
    for tag in stock.tags[item] {
      if items[..at].any(earlier => stock.tags[earlier].has(tag)) { repeated.push(tag) }
    }
  }

  repeated
}

// Denies the tag to each place but the keeper.
fn reserve(places: [Place], tag: Tag, keeper: Size) -> List<Place> {
  List.filled_by(places.size, at => {
    place = places[at]
    if at == keeper {
      place
    } else {
      Place { shelf: place.shelf, without: (place.without + [tag]).sorted() }
    }
  })
}

// Returns an item for each place, with lengths that add up to `total`. They may share tags.
fn Sieve.lineup(edit self, stock: Stock, places: [Place], total: Int) -> List<Size>? {
  if places is [place] {
    items = try stock.shelves[place.shelf].items_by_length.get(try Length.of(total))
    return [try @first_for(stock, place, items)]
  }

  (left, right) = (places[..places.size / 2], places[places.size / 2..])
  (left_totals, right_totals) = (@totals(stock, left), @totals(stock, right))
  for part in left_totals.iter_from(total - try right_totals.last()) {
    @effort_left -= 1
    if right_totals.has(total - part) {
      // allow(may-not-terminate): each level has fewer places, and there are at most four.
      ours = @lineup(stock, left, part) else panic("each total has a lineup")
      theirs = @lineup(stock, right, total - part) else panic("each total has a lineup")
      return ours + theirs
    }
  }

  none
}

fn Sieve.first_for(edit self, stock: Stock, place: Place, items: [Size]) -> Size? {
  for item in items {
    @effort_left -= effort_per_tag * stock.tags[item].size
    if not stock.tags[item].any(tag => place.without.has(tag)) { return item }
  }

  none
}

// Returns what the places' lengths could add up to.
fn Sieve.totals(edit self, stock: Stock, places: [Place]) -> BitSet {
  if @known_totals.get(places) is some(known) { return known }

  var totals = BitSet()
  if places is [place] {
    for length, items in stock.shelves[place.shelf].items_by_length {
      if @first_for(stock, place, items) is not none { totals.add(length) }
    }
  } else {
    // allow(may-not-terminate): each level has fewer places, and there are at most four.
    lengths = @totals(stock, places[..1]).list().map(length => Length(length))
    others = @totals(stock, places[1..])
    @effort_left -= lengths.size * others.key().size
    totals = mixes.sums(others, lengths, mixes.longest_total(stock.gap))
  }

  @effort_left -= effort_to_remember
  @known_totals[places] = totals
  totals
}
