// How well a fill meets the station's targets. Each is a minimum share of the songs played.
part proofs/targets

pub type Percent = Int where 0 <= it <= 100

// All that the targets can tell about a song. It has no language unless that has a target.
pub data Kind { is_local: Bool, language: Text? }

pub type Subject = local | language(Text)

// `played` is how many of the recent plays count toward it.
pub data Target { subject: Subject, percent: Percent, played: Size }

// Where the station stands before the gap.
pub data Standing { played: Size, targets: List<Target> }

pub fn Subject.includes(self, kind: Kind) -> Bool {
  match self {
    :local => kind.is_local
    :language(language) => kind.language == some(language)
  }
}

pub fn Standing.of(wanted: [(Subject, Percent)], recent: [Kind]) -> Standing {
  claim stands_for(result, wanted, recent)

  targets = wanted.map(((subject, percent)) => {
    Target { subject, percent, played: recent.count(kind => subject.includes(kind)) }
  })

  Standing { played: recent.size, targets }
}

// How many songs count toward the target once these have been played too.
pub fn Target.count_after(self, kinds: [Kind]) -> Int {
  claim result == @played + count_toward(@subject, kinds)

  @played + kinds.count(kind => @subject.includes(kind))
}

// Adds up how far each share would be below its target once these songs have been played, in
// hundredths of a percentage point. Beating one target doesn't make up for missing another.
pub fn Standing.shortfall(self, kinds: [Kind]) -> Int {
  require not kinds.is_empty()
  claim result >= 0
  claim is_shortfall(result, self, kinds)

  // However small a miss is, rounding doesn't hide it.
  claim (result == 0) == every target in @targets {
    100 * target.count_after(kinds) >= target.percent * (@played + kinds.size)
  }

  songs = @played + kinds.size
  missing = @targets.sum(target => max(target.percent * songs - 100 * target.count_after(kinds), 0))
  (100 * missing).ceil_div(songs)
}

// ## The specification
// The spec functions call none of the code above.

pub spec fn count_toward(subject: Subject, kinds: [Kind]) -> Int {
  match subject {
    :local => kinds.count(kind => kind.is_local)
    :language(name) => kinds.count(kind => kind.language is some(sung) and sung == name)
  }
}

pub spec fn stands_for(standing: Standing, wanted: [(Subject, Percent)], recent: [Kind]) -> Bool {
  standing.played == recent.size
    and standing.targets.size == wanted.size
    and every at, target in standing.targets {
      (target.subject, target.percent) == wanted[at]
        and target.played == count_toward(target.subject, recent)
    }
}

// The percentage points by which the target would be missed, times the number of songs, which keeps
// it whole.
spec fn scaled_miss(target: Target, songs: Int, kinds: [Kind]) -> Int {
  reached = 100 * (target.played + count_toward(target.subject, kinds))
  if reached >= target.percent * songs { 0 } else { target.percent * songs - reached }
}

// Whether this is the sum of the targets' misses, rounded up to a hundredth of a point.
pub spec fn is_shortfall(hundredths: Int, standing: Standing, kinds: [Kind]) -> Bool {
  songs = standing.played + kinds.size
  missed = standing.targets.sum(target => scaled_miss(target, songs, kinds))
  (hundredths - 1) * songs < 100 * missed <= hundredths * songs
}

// Whether `ours` would meet the target, or else leave its share at least as high as `theirs` would.
spec fn does_as_well(target: Target, played: Int, ours: [Kind], theirs: [Kind]) -> Bool {
  our_count = target.played + count_toward(target.subject, ours)
  their_count = target.played + count_toward(target.subject, theirs)
  100 * our_count >= target.percent * (played + ours.size)
    or our_count * (played + theirs.size) >= their_count * (played + ours.size)
}

// A fill that does as well as another for every target never has the larger shortfall, even if they
// have different numbers of songs.
pub proof fn doing_better_never_costs(standing: Standing, ours: [Kind], theirs: [Kind]) {
  require not ours.is_empty(), not theirs.is_empty()
  require every target in standing.targets { does_as_well(target, standing.played, ours, theirs) }
  claim standing.shortfall(ours) <= standing.shortfall(theirs)

  misses_no_more(standing.targets, standing.played, ours, theirs)
  (our_songs, their_songs) = (standing.played + ours.size, standing.played + theirs.size)
  rounding_keeps_order(
    standing.targets.sum(target => scaled_miss(target, our_songs, ours)),
    our_songs,
    standing.shortfall(ours),
    standing.targets.sum(target => scaled_miss(target, their_songs, theirs)),
    their_songs,
    standing.shortfall(theirs),
  )
}
