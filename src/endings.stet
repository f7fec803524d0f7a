// Finds one way to play a mix from some point in the gap until the bulletin, or shows that there's
// none. It remembers its answers, so the search can ask before every step that it takes.
part proofs/endings

import ./rules { Slot }
import ./seconds { Length }
import ./stock {
  Stock, Tag, has_permitted_cut, tags_tell_tracks_apart, may_open, spans_keep_spacing,
}

pub data Pick { item: Size, starts: Int, seconds: Length }

// What's left to do: play this mix from `starts` until the bulletin.
pub data Rest { mix: Size, starts: Int }

// A way to begin a Rest: play one of `items` for `seconds`, which leaves `then`.
pub data Step { items: [Size], seconds: Length, then: Rest }

// Returns the steps after which the other songs' lengths could add up to the time that's left.
pub fn steps(stock: Stock, rest: Rest) -> List<Step> {
  claim every step in result { is_step(stock, rest, step) }

  (gap, mix) = (stock.gap, stock.mixes[rest.mix])
  total = gap.seconds - rest.starts + (mix.shelves.size - 1) * gap.overlap
  neighbors = (if rest.starts > 0 { 1 } else { 0 }) + (if mix.shelves.size > 1 { 1 } else { 0 })

  var found = List<Step>()
  for split in mix.splits {
    invariant every step in found { is_step(stock, rest, step) }

    shelf = stock.shelves[split.shelf]
    if rest.starts == 0 and not shelf.label.position.can_open { continue }
    totals = stock.mixes[split.rest].totals
    for seconds, items in shelf.items_by_length {
      invariant every step in found { is_step(stock, rest, step) }

      if seconds > neighbors * gap.overlap and totals.has(total - seconds) {
        then = Rest { mix: split.rest, starts: rest.starts + seconds - gap.overlap }
        found.push(Step { items, seconds, then })
      }
    }
  }

  found
}

// Effort is counted, and not timed, so that a question always gets the same answer. Looking at one
// length costs 1.
const effort_to_look_up = 20
const effort_to_remember = 1000  // This is high in order to limit the memory too.

// Each Finder is for one Stock.
pub type Finder {
  effort_left: Size,
  endings: Map<(Rest, List<Tag>), List<Pick>?> = Map(),  // What `find_ending` has answered.
}

pub fn Finder.new(effort: Size) -> Finder {
  claim every stock: Stock { result.is_for(stock) }

  Finder { effort_left: effort }
}

pub type OutOfEffort {}

fn Finder.spend(edit self, effort: Size) {
  @effort_left = Size.of(@effort_left - effort) else fail OutOfEffort {}
}

// Pays for a call of `steps`, and for remembering what came of it.
pub fn Finder.pay_to_visit(edit self, stock: Stock, rest: Rest) {
  @spend(effort_to_remember)
  for split in stock.mixes[rest.mix].splits {
    @spend(stock.shelves[split.shelf].items_by_length.size)
  }
}

// Returns a way to play `rest` without any of the `taken` tags, or none if there isn't one.
//
// There are too many values of `taken` to remember an answer for each. But an ending that was found
// for a few of them seldom has the others, so this only rules out a tag once it gets in the way.
pub fn Finder.ending(edit self, stock: Stock, rest: Rest, taken: [Tag]) -> List<Pick>? {
  proved require @is_for(stock)
  claim @is_for(stock)
  claim if succeeds and result is some(found) {
    is_ending(stock, rest, found) and avoids(stock, found, taken)
  }

  if stock.mixes[rest.mix].shelves.is_empty() { return List<Pick>() }

  var avoided = List<Tag>()
  loop {
    invariant @is_for(stock)

    @spend(effort_to_look_up)
    key = (rest, copy avoided)
    if not @endings.has(key) {
      // allow(may-not-terminate): each level has one song fewer to find, and there are at most four.
      answer = @find_ending(stock, rest, avoided)
      @endings[key] = answer
    }

    picks = try (@endings.get(key) else panic("it was just added"))
    clash = first_clash(stock, picks, taken) else return picks
    avoided.push(clash)
    avoided.sort()
  }
}

fn first_clash(stock: Stock, picks: [Pick], taken: [Tag]) -> Tag? {
  claim if result is none { avoids(stock, picks, taken) }

  for pick in picks {
    for tag in stock.tags[pick.item] {
      if taken.has(tag) { return tag }
    }
  }

  none
}

fn Finder.find_ending(edit self, stock: Stock, rest: Rest, taken: [Tag]) -> List<Pick>? {
  proved require @is_for(stock)
  claim @is_for(stock)
  claim if succeeds and result is some(found) {
    is_ending(stock, rest, found) and avoids(stock, found, taken)
  }

  @pay_to_visit(stock, rest)
  for step in steps(stock, rest) {
    if @ending(stock, step.then, taken) is none { continue }
    for item in step.items {
      ending = @ending_after(stock, rest, step, item, taken) else continue
      pick = Pick { item, starts: rest.starts, seconds: step.seconds }
      return [pick] + ending
    }
  }

  none
}

// Returns what could follow if `rest` began with this item, or none if it can't begin that way.
pub fn Finder.ending_after(
  edit self,
  stock: Stock,
  rest: Rest,
  step: Step,
  item: Size,
  taken: [Tag],
) -> List<Pick>? {
  proved require @is_for(stock)
  claim @is_for(stock)
  claim if succeeds and result is some(found) {
    is_free(stock, item, taken)
      and stock.avoids_spans(item, rest.starts, rest.starts + step.seconds)
      and is_ending(stock, step.then, found)
      and avoids(stock, found, taken)
      and avoids(stock, found, stock.tags[item])
  }

  @spend(effort_to_look_up)
  tags = stock.tags[item]
  if tags.any(tag => taken.has(tag)) { return none }
  if not stock.is_clear(item, rest.starts, rest.starts + step.seconds) { return none }
  @ending(stock, step.then, taken + tags)
}
