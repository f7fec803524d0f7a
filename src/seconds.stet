// The station counts time in whole seconds.

// How long an edit, a play or a gap lasts.
pub type Length = Int where 1 <= it <= 7200
