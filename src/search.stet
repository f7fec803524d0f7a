// Finds the best fills for a gap. It takes the mixes from best to worst, and lists each one's fills
// until it has enough. It only takes a step that's known to lead to a fill, so it never wanders
// through the billions of sequences that a real library has.
import ./rules { Cut, Fill, Gap }
import ./seconds { Length }
import ./stock { Item, Mark, Stock }
import ./targets { Kind, Standing }

pub data Suggestion { fill: Fill, kinds: List<Kind>, shortfall: Int }

// If it isn't complete, the search gave up early. What it had found is still the best there is, but
// there may be more.
pub data Outcome { suggestions: List<Suggestion>, is_complete: Bool }

// Effort is counted, and not timed, so that a question always gets the same answer. Looking at one
// length costs 1, and all of this takes a few seconds.
const usual_effort = 500_000_000
const effort_to_look_up = 20
const effort_to_remember = 1000  // This is high in order to limit the memory too.

// Finds up to `wanted` fills, each of a different set of songs. The smallest shortfall comes first,
// and then the fewest songs.
pub fn best(
  library: [Item],
  gap: Gap,
  standing: Standing,
  wanted: Size,
  effort: Size = usual_effort,
) -> Outcome {
  stock = Stock.of(library, gap)
  var search = Search { wanted, effort_left: effort }, is_complete = true
  for mix in ranked_mixes(stock, standing) {
    if search.has_enough() { break }
    search.list_fills(stock, Rest { mix, starts: 0 }, []) catch OutOfEffort(_) {
      is_complete = search.has_enough()
      break
    }
  }

  suggestions = search.found.map((_, picks) => {
    cuts = picks.map(pick => Cut { track: library[pick.item].track, seconds: pick.seconds })
    fill = rules.approve(cuts, gap) else panic("the search proposed a fill that breaks a rule")
    kinds = picks.map(pick => library[pick.item].kind)
    Suggestion { fill, kinds, shortfall: standing.shortfall(kinds) }
  })

  Outcome { suggestions, is_complete }
}

// The mixes begin with the empty one and go up in size, so a lower index breaks a tie.
fn ranked_mixes(stock: Stock, standing: Standing) -> List<Size> {
  var ranked = List<(Int, Size)>()
  for index in 1..stock.mixes.size {
    mix = stock.mixes[index]
    if not stock.has_artists_for(mix) { continue }
    kinds = mix.shelves.map(shelf => stock.shelves[shelf].kind)
    ranked.push((standing.shortfall(kinds), index))
  }

  ranked.sorted().map(entry => entry.1)
}

type Pick { item: Size, seconds: Length }

// What's left to do: play this mix from `starts` until the bulletin.
type Rest { mix: Size, starts: Int }

// A way to begin a Rest: play one of `items` for `seconds`, which leaves `then`.
type Step { items: [Size], seconds: Length, then: Rest }

// Returns the steps after which the other songs' lengths could add up to the time that's left.
fn steps(stock: Stock, rest: Rest) -> List<Step> {
  (gap, mix) = (stock.gap, stock.mixes[rest.mix])
  total = gap.seconds - rest.starts + (mix.shelves.size - 1) * gap.overlap
  neighbors = (if rest.starts > 0 { 1 } else { 0 }) + (if mix.shelves.size > 1 { 1 } else { 0 })

  var found = List<Step>()
  for split in mix.splits {
    totals = stock.mixes[split.rest].totals
    for seconds, items in stock.shelves[split.shelf].items_by_length {
      if seconds > neighbors * gap.overlap and totals.has(total - seconds) {
        then = Rest { mix: split.rest, starts: rest.starts + seconds - gap.overlap }
        found.push(Step { items, seconds, then })
      }
    }
  }

  found
}

type Search {
  wanted: Size,
  effort_left: Size,
  found: Map<List<Mark>, List<Pick>> = Map(),  // By their songs' marks, in the order found.
  listed: Set<(Rest, List<Mark>)> = Set(),
  endings: Map<(Rest, List<Mark>), List<Pick>?> = Map(),  // What `find_ending` has answered.
}

fn Search.has_enough(self) -> Bool { @found.size >= @wanted }

type OutOfEffort {}

fn Search.spend(edit self, effort: Size) {
  @effort_left = Size.of(@effort_left - effort) else fail OutOfEffort {}
}

// Pays for a call of `steps`, and for remembering what came of it.
fn Search.pay_to_visit(edit self, stock: Stock, rest: Rest) {
  @spend(effort_to_remember)
  for split in stock.mixes[rest.mix].splits {
    @spend(stock.shelves[split.shelf].items_by_length.size)
  }
}

// Adds the fills that begin with `picks` and go on with `rest`.
fn Search.list_fills(edit self, stock: Stock, rest: Rest, picks: [Pick]) {
  if stock.mixes[rest.mix].shelves.is_empty() { return @add(stock, picks) }

  // Other orders and fades of the same songs often get to the same point.
  taken = picks.flat_map(pick => stock.marks[pick.item]).sorted()
  if not @listed.add((rest, taken)) { return }

  @pay_to_visit(stock, rest)
  for step in steps(stock, rest) {
    if @ending(stock, step.then, taken) is none { continue }
    for item in step.items {
      if @has_enough() { return }
      if @ending_after(stock, rest, step, item, taken) is none { continue }
      @list_fills(stock, step.then, picks + [Pick { item, seconds: step.seconds }])
    }
  }
}

fn Search.add(edit self, stock: Stock, picks: [Pick]) {
  songs = picks.map(pick => stock.song_mark(pick.item)).sorted()
  if not @found.has(songs) { @found[songs] = picks }
}

// Returns a way to play `rest` without any of the `taken` marks, or none if there isn't one.
//
// There are too many values of `taken` to remember an answer for each. But an ending that was found
// for a few of them seldom has the others, so this only rules out a mark once it gets in the way.
fn Search.ending(edit self, stock: Stock, rest: Rest, taken: [Mark]) -> List<Pick>? {
  if stock.mixes[rest.mix].shelves.is_empty() { return List<Pick>() }

  var avoided = List<Mark>()
  loop {
    @spend(effort_to_look_up)
    key = (rest, copy avoided)
    if not @endings.has(key) {
      answer = @find_ending(stock, rest, avoided)
      @endings[key] = answer
    }

    picks = try (@endings.get(key) else panic("it was just added"))
    clash = first_clash(stock, picks, taken) else return picks
    avoided.push(clash)
    avoided.sort()
  }
}

fn first_clash(stock: Stock, picks: [Pick], taken: [Mark]) -> Mark? {
  for pick in picks {
    for mark in stock.marks[pick.item] {
      if taken.has(mark) { return mark }
    }
  }

  none
}

fn Search.find_ending(edit self, stock: Stock, rest: Rest, taken: [Mark]) -> List<Pick>? {
  @pay_to_visit(stock, rest)
  for step in steps(stock, rest) {
    if @ending(stock, step.then, taken) is none { continue }
    for item in step.items {
      ending = @ending_after(stock, rest, step, item, taken) else continue
      return [Pick { item, seconds: step.seconds }] + ending
    }
  }

  none
}

// Returns what could follow if `rest` began with this item, or none if it can't begin that way.
fn Search.ending_after(
  edit self,
  stock: Stock,
  rest: Rest,
  step: Step,
  item: Size,
  taken: [Mark],
) -> List<Pick>? {
  @spend(effort_to_look_up)
  marks = stock.marks[item]
  if marks.any(mark => taken.has(mark)) { return none }
  if not stock.is_clear(item, rest.starts, rest.starts + step.seconds) { return none }
  @ending(stock, step.then, taken + marks)
}
