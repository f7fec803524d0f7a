// Finds the best fills for a gap. A real library has billions of sequences, so the search only
// takes a step that's known to lead to a fill. It goes like this:
//
// 1. stock.stet puts the library on shelves. A shelf's items are all alike to the targets.
// 2. mixes.stet lists each way to take up to four songs from those shelves. All of a mix's fills
//    have the same shortfall, so this file ranks the mixes, and takes them from best to worst.
// 3. lineups.stet cheaply rules out a mix that would need a song or a performer twice.
// 4. endings.stet finds a way to play what's left of a mix until the bulletin. This file asks it
//    before each step, and lists the mix's fills until it has enough.
// 5. rules.stet approves each fill.
//
// A promised song enters in step 1, where promises.stet gives each item a position, and so gives
// that song a shelf to itself. After that, a mix has to use that shelf once
// (`Stock.has_opening_for`), no other shelf can start the gap (`endings.steps`), and only the songs
// after it are varied (`Search.songs_to_vary`).
import ./endings { Finder, OutOfEffort, Pick, Rest, is_beginning, is_fill }
import ./lineups { Sieve }
import ./rules { Cut, Fill, Gap, Slot }
import ./stock { Item, Stock, Tag }
import ./targets { Kind, Standing }

pub data Suggestion { fill: Fill, kinds: List<Kind>, shortfall: Int }

// If it isn't complete, the search gave up early. What it had found is still the best there is, but
// there may be more.
pub data Outcome { suggestions: List<Suggestion>, is_complete: Bool }

// Together, these take a few seconds.
const usual_effort = 500_000_000
const effort_for_variety = 10_000_000
const effort_for_sieve = 1_000_000_000

// Finds up to `wanted` fills, each of a different set of songs. The smallest shortfall comes first,
// and then the fewest songs. If `opens_with` is a song's id, they all begin with that song.
pub fn best(
  library: [Item],
  gap: Gap,
  standing: Standing,
  wanted: Size,
  opens_with: Int? = none,
  effort: Size = usual_effort,
) -> Outcome {
  claim every suggestion in result.suggestions {
    is_sound_suggestion(suggestion, library, gap, standing)
  }

  claim if opens_with is some(song_id) {
    every suggestion in result.suggestions { begins_with(suggestion, song_id) }
  }

  stock = Stock.of(library, gap, opens_with)
  var search = Search { wanted, finder: Finder(effort) }, is_complete = true
  var sieve = Sieve(stock, effort_for_sieve)
  for mix in ranked_mixes(stock, standing) {
    if sieve.rules_out(stock, stock.mixes[mix]) { continue }
    search.add_varied_fills(stock, mix)
    if search.has_enough() { break }
    search.list_fills(stock, Rest { mix, starts: 0 }, []) catch OutOfEffort(_) {
      is_complete = search.has_enough()
      break
    }
  }

  suggestions = search.found.values().map(picks => suggest(picks, library, stock, standing))
  Outcome { suggestions, is_complete }
}

// Whether it keeps the rules with the library's own tracks, and has their kinds and their
// shortfall.
pub spec fn is_sound_suggestion(
  suggestion: Suggestion,
  library: [Item],
  gap: Gap,
  standing: Standing,
) -> Bool {
  (slots, kinds) = (suggestion.fill.slots, suggestion.kinds)
  rules.keeps_rules(slots, gap)
    and targets.is_shortfall(suggestion.shortfall, standing, kinds)
    and kinds.size == slots.size
    and every at, slot in slots {
      any item in library { item.track == slot.track and item.kind == kinds[at] }
    }
}

pub spec fn begins_with(suggestion: Suggestion, song_id: Int) -> Bool {
  suggestion.fill.slots.first() is some(slot) and slot.track.song_id == song_id
}

fn suggest(picks: [Pick], library: [Item], stock: Stock, standing: Standing) -> Suggestion {
  proved require stock.library == library, is_fill(stock, picks)
  claim is_sound_suggestion(result, library, stock.gap, standing)
  claim if stock.opening.song_id is some(song_id) { begins_with(result, song_id) }

  cuts = picks.map(pick => Cut { track: library[pick.item].track, seconds: pick.seconds })
  spec slots = picks.map(pick => Slot {
    track: library[pick.item].track,
    starts: pick.starts,
    seconds: pick.seconds,
  })

  proof endings.a_fill_keeps_the_rules(stock, picks, slots)

  fill = rules.approve(cuts, stock.gap) else never_refused()
  kinds = picks.map(pick => library[pick.item].kind)
  Suggestion { fill, kinds, shortfall: standing.shortfall(kinds) }
}

// A refusal would leave the producer with no answer, so a caller has to prove that it can't get
// here.
fn never_refused() -> never {
  proved require false

  panic("the search proposed a fill that breaks a rule")
}

// The mixes begin with the empty one and go up in size, so a lower index breaks a tie.
fn ranked_mixes(stock: Stock, standing: Standing) -> List<Size> {
  claim every index in result { 0 < index < stock.mixes.size }

  var ranked = List<(Int, Size)>()
  for index in 1..stock.mixes.size {
    mix = stock.mixes[index]
    if not stock.has_opening_for(mix) or not stock.has_artists_for(mix) { continue }
    kinds = mix.shelves.map(shelf => stock.shelves[shelf].label.kind)
    ranked.push((standing.shortfall(kinds), index))
  }

  ranked.sorted().map(entry => entry.1)
}

type Search {
  wanted: Size,
  finder: Finder,
  variety_finder: Finder = Finder(effort_for_variety),
  found: Map<List<Tag>, List<Pick>> = Map(),  // By their songs' tags, in the order found.
  listed: Set<(Rest, List<Tag>)> = Set(),
}

spec fn Search.is_for(self, stock: Stock) -> Bool {
  @finder.is_for(stock)
    and @variety_finder.is_for(stock)
    and every _, picks in @found { is_fill(stock, picks) }
}

fn Search.has_enough(self) -> Bool { @found.size >= @wanted }

// A mix's fills all rank the same. Those with songs that haven't been offered yet go first, so that
// a producer who doesn't want one song isn't shown it in every fill. Avoiding many songs is slow,
// so this has a small allowance of its own. `list_fills` finds whatever it leaves.
fn Search.add_varied_fills(edit self, stock: Stock, mix: Size) {
  proved require @is_for(stock), 0 < mix < stock.mixes.size
  claim @is_for(stock)

  while not @has_enough() {
    offered = @songs_to_vary(stock)
    ending = @variety_finder.ending(stock, Rest { mix, starts: 0 }, offered) catch OutOfEffort(_) {
      return
    }

    // A promised song by itself has nothing to vary, so it would be found again and again.
    count = @found.size
    @add(stock, ending else return)
    if @found.size == count { return }
  }
}

// Returns the songs that have been offered, apart from a promised one, which is in every fill.
fn Search.songs_to_vary(self, stock: Stock) -> List<Tag> {
  var songs = List<Tag>()
  for _, picks in @found {
    for pick in picks[stock.opening.fixed_songs()..] { songs.push(stock.song_tag(pick.item)) }
  }

  songs
}

// Adds the fills that begin with `picks` and go on with `rest`.
fn Search.list_fills(edit self, stock: Stock, rest: Rest, picks: [Pick]) {
  proved require @is_for(stock), is_beginning(stock, picks, rest)
  claim @is_for(stock)

  if stock.mixes[rest.mix].shelves.is_empty() { return @add(stock, picks) }

  // Other orders and fades of the same songs often get to the same point.
  taken = picks.flat_map(pick => stock.tags[pick.item]).sorted()
  prove every earlier in picks {
    every tag in stock.tags[earlier.item] { taken.has(tag) }
  }

  if not @listed.add((rest, taken)) { return }

  @finder.pay_to_visit(stock, rest)
  for step in endings.steps(stock, rest) {
    if @finder.ending(stock, step.then, taken) is none { continue }
    for item in step.items {
      if @has_enough() { return }
      if @finder.ending_after(stock, rest, step, item, taken) is none { continue }

      pick = Pick { item, starts: rest.starts, seconds: step.seconds }
      proof endings.append(stock, rest, step, picks, pick)

      // allow(may-not-terminate): each level has one song fewer to find, and there are at most four.
      @list_fills(stock, step.then, picks + [pick])
    }
  }
}

fn Search.add(edit self, stock: Stock, picks: [Pick]) {
  proved require @is_for(stock), is_fill(stock, picks)
  claim @is_for(stock)

  songs = picks.map(pick => stock.song_tag(pick.item)).sorted()
  if not @found.has(songs) { @found[songs] = picks }
}
