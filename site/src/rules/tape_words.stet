// What the tape's labels and the desk say about a price.
import ./efforts { in_paces }
import ./ground { Mark }
import ./pricing { Bar, Comparison, Price }

pub table reason(bar: Bar) -> Str {
  :fountain       => "the fountain is in the way"
  :kiosk          => "the kiosk is in the way"
  :van            => "the van is in the way"
  :along_prints   => "it treads in shunned prints"
  :turn_in_prints => "it turns in shunned prints"
  :turn_at_wall   => "it turns against a wall"
}

// Such as "2 hops" and "1 near miss".
pub fn tallies(marks: [Mark]) -> List<Text> {
  hops = marks.count(mark => mark.upset == :hop)
  misses = marks.count(mark => mark.upset == :near_miss)
  var counts = List<Text>()
  if hops > 0 { counts.push(hops.with_noun("hop", "hops")) }
  if misses > 0 { counts.push(misses.with_noun("near miss", "near misses")) }
  counts
}

pub fn account_of(price: Price) -> Text {
  match price {
    :barred(bar) => "no total, since {reason(bar)}."
    :paid(effort, marks) if marks.is_empty() => "{in_paces(effort)} paces."
    :paid(effort, marks) => "{in_paces(effort)} paces, with {tallies(marks).join(" and ")}."
  }
}

// `rival` is "straight" or "kept".
pub fn ruling(comparison: Comparison, rival: Str) -> Text {
  match comparison {
    :first => "The tape's way is easier."
    :second => "The {rival} way is easier."
    :tie => "The tape's way ties with the {rival} way."
    :only_first => "The {rival} way can't be walked."
    :only_second => "The tape's way can't be walked."
    :neither => "Neither way can be walked."
  }
}
