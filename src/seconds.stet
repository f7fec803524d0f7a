// The station counts time in whole seconds.

pub const max_length = 7200

// How long an edit, a play or a gap lasts.
pub type Length = Int where 1 <= it <= max_length

// How long one song plays over the end of the one before.
pub type Overlap = Int where 0 <= it <= 60

// A time of day and its date, as the API reads it.
pub type Time = Moment where is_time(it), "must be a whole second in the years 1970 to 8999"

pub const start_of_year_9000 = 221_845_392_000

fn is_time(moment: Moment) -> Bool {
  0 <= moment.seconds() < start_of_year_9000 and moment.micros() % 1_000_000 == 0
}
