// Shows that counting the plays' kinds is the same as counting the plays.
part of search_input

proof fn kinds_count_as_plays(kinds: [Kind], plays: [PlayRow], subject: Subject, policy: Policy) {
  require kinds.size == plays.size,
    every at, kind in kinds { is_kind_of(kind, plays[at].credits, policy) }
  require if subject is :language(wanted) {
    policy.language_percents.value.any((name, _) => name == wanted)
  }

  claim targets.count_toward(subject, kinds)
    == plays.count(play => counts_toward(play.credits, subject))

  if not kinds.is_empty() {
    kinds_count_as_plays(kinds[..kinds.size - 1], plays[..plays.size - 1], subject, policy)
  }
}
