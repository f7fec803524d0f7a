// Finds the best fills for a gap. It takes the mixes from best to worst, and lists each one's fills
// until it has enough. It only takes a step that's known to lead to a fill, so it never wanders
// through the billions of sequences that a real library has.
import ./endings { Finder, OutOfEffort, Pick, Rest }
import ./rules { Cut, Fill, Gap }
import ./stock { Item, Mark, Stock }
import ./targets { Kind, Standing }

pub data Suggestion { fill: Fill, kinds: List<Kind>, shortfall: Int }

// If it isn't complete, the search gave up early. What it had found is still the best there is, but
// there may be more.
pub data Outcome { suggestions: List<Suggestion>, is_complete: Bool }

// This takes a Finder a few seconds.
const usual_effort = 500_000_000
const effort_for_variety = 10_000_000

// Finds up to `wanted` fills, each of a different set of songs. The smallest shortfall comes first,
// and then the fewest songs.
pub fn best(
  library: [Item],
  gap: Gap,
  standing: Standing,
  wanted: Size,
  effort: Size = usual_effort,
) -> Outcome {
  stock = Stock.of(library, gap)
  var search = Search { wanted, finder: Finder(effort) }, is_complete = true
  for mix in ranked_mixes(stock, standing) {
    search.add_varied_fills(stock, mix)
    if search.has_enough() { break }
    search.list_fills(stock, Rest { mix, starts: 0 }, []) catch OutOfEffort(_) {
      is_complete = search.has_enough()
      break
    }
  }

  suggestions = search.found.map((_, picks) => {
    cuts = picks.map(pick => Cut { track: library[pick.item].track, seconds: pick.seconds })
    fill = rules.approve(cuts, gap) else panic("the search proposed a fill that breaks a rule")
    kinds = picks.map(pick => library[pick.item].kind)
    Suggestion { fill, kinds, shortfall: standing.shortfall(kinds) }
  })

  Outcome { suggestions, is_complete }
}

// The mixes begin with the empty one and go up in size, so a lower index breaks a tie.
fn ranked_mixes(stock: Stock, standing: Standing) -> List<Size> {
  var ranked = List<(Int, Size)>()
  for index in 1..stock.mixes.size {
    mix = stock.mixes[index]
    if not stock.has_artists_for(mix) { continue }
    kinds = mix.shelves.map(shelf => stock.shelves[shelf].kind)
    ranked.push((standing.shortfall(kinds), index))
  }

  ranked.sorted().map(entry => entry.1)
}

type Search {
  wanted: Size,
  finder: Finder,
  variety_finder: Finder = Finder(effort_for_variety),
  found: Map<List<Mark>, List<Pick>> = Map(),  // By their songs' marks, in the order found.
  listed: Set<(Rest, List<Mark>)> = Set(),
}

fn Search.has_enough(self) -> Bool { @found.size >= @wanted }

// A mix's fills all rank the same. Those with songs that haven't been offered yet go first, so that
// a producer who doesn't want one song isn't shown it in every fill. Avoiding many songs is slow,
// so this has a small allowance of its own. `list_fills` finds whatever it leaves.
fn Search.add_varied_fills(edit self, stock: Stock, mix: Size) {
  while not @has_enough() {
    offered = @found.keys().flat_map(songs => songs)
    ending = @variety_finder.ending(stock, Rest { mix, starts: 0 }, offered) catch OutOfEffort(_) {
      return
    }

    @add(stock, ending else return)
  }
}

// Adds the fills that begin with `picks` and go on with `rest`.
fn Search.list_fills(edit self, stock: Stock, rest: Rest, picks: [Pick]) {
  if stock.mixes[rest.mix].shelves.is_empty() { return @add(stock, picks) }

  // Other orders and fades of the same songs often get to the same point.
  taken = picks.flat_map(pick => stock.marks[pick.item]).sorted()
  if not @listed.add((rest, taken)) { return }

  @finder.pay_to_visit(stock, rest)
  for step in endings.steps(stock, rest) {
    if @finder.ending(stock, step.then, taken) is none { continue }
    for item in step.items {
      if @has_enough() { return }
      if @finder.ending_after(stock, rest, step, item, taken) is none { continue }

      // allow(may-not-terminate): each level has one song fewer to find, and there are at most four.
      @list_fills(stock, step.then, picks + [Pick { item, seconds: step.seconds }])
    }
  }
}

fn Search.add(edit self, stock: Stock, picks: [Pick]) {
  songs = picks.map(pick => stock.song_mark(pick.item)).sorted()
  if not @found.has(songs) { @found[songs] = picks }
}
