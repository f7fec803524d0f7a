// How well a fill meets the station's targets. Each is a minimum share of the songs played.

pub type Percent = Int where 0 <= it <= 100

// All that the targets can tell about a song. It has no language unless that has a target.
pub data Kind { is_local: Bool, language: Text? }

pub type Subject = local | language(Text)

// `played` is how many of the recent plays count toward it.
pub data Target { subject: Subject, percent: Percent, played: Size }

// Where the station stands before the gap.
pub data Standing { played: Size, targets: List<Target> }

pub fn Subject.includes(self, kind: Kind) -> Bool {
  match self {
    :local => kind.is_local
    :language(language) => kind.language == some(language)
  }
}

pub fn Standing.of(wanted: [(Subject, Percent)], recent: [Kind]) -> Standing {
  targets = wanted.map(((subject, percent)) => {
    Target { subject, percent, played: recent.count(kind => subject.includes(kind)) }
  })

  Standing { played: recent.size, targets }
}

// How many songs count toward the target once these have been played too.
pub fn Target.count_after(self, kinds: [Kind]) -> Int {
  @played + kinds.count(kind => @subject.includes(kind))
}

// Adds up how far each share would be below its target once these songs have been played, in
// hundredths of a percentage point. Beating one target doesn't make up for missing another.
pub fn Standing.shortfall(self, kinds: [Kind]) -> Int {
  require not kinds.is_empty()
  claim result >= 0

  // However small a miss is, rounding doesn't hide it.
  claim (result == 0) == every target in @targets {
    100 * target.count_after(kinds) >= target.percent * (@played + kinds.size)
  }

  songs = @played + kinds.size
  missing = @targets.sum(target => max(target.percent * songs - 100 * target.count_after(kinds), 0))
  (100 * missing).ceil_div(songs)
}
