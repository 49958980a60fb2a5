// How effort is counted, and how it's shown.
import ./geometry { pace }

// Effort is counted so that a trodden pace is exactly half as hard as a fresh one.
pub const fresh_pace = 2 * pace

// This is for each hop over shunned prints, and for each near miss.
pub const upset_effort = 20 * fresh_pace

// This is far more than any walk adds up to, so a barred step is never part of the easiest way
// while there's another.
pub const barred = 1_000_000_000

// All of a length counts once, and the part that's fresh counts again.
pub fn effort_for(length: Int, fresh_length: Int, upsets: Int) -> Int {
  length + fresh_length + upsets * upset_effort
}

// An effort, as the number of fresh paces that it feels like.
pub fn in_paces(effort: Int) -> Text { (F64(effort) / F64(fresh_pace)).to_fixed(1) }
