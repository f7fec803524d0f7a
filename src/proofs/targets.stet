// Compares two fills' misses, which are fractions with different denominators.
part of targets

proof fn misses_no_more(targets: [Target], played: Int, ours: [Kind], theirs: [Kind]) {
  require played >= 0, every target in targets { does_as_well(target, played, ours, theirs) }
  claim targets.sum(target => scaled_miss(target, played + ours.size, ours))
      * (played + theirs.size)
    <= targets.sum(target => scaled_miss(target, played + theirs.size, theirs))
      * (played + ours.size)

  last = targets.last() else return
  misses_no_more(targets[..targets.size - 1], played, ours, theirs)
  prove scaled_miss(last, played + ours.size, ours) * (played + theirs.size)
    <= scaled_miss(last, played + theirs.size, theirs) * (played + ours.size)
}

proof fn rounding_keeps_order(
  a: Int,
  a_songs: Int,
  a_rounded: Int,
  b: Int,
  b_songs: Int,
  b_rounded: Int,
) {
  require a_songs > 0, b_songs > 0, a * b_songs <= b * a_songs
  require (a_rounded - 1) * a_songs < 100 * a, 100 * b <= b_rounded * b_songs
  claim a_rounded <= b_rounded
}
