// What's written on the pictures in the shoebox: a title on the front, and an ending on the back.
import ./evening { Crossing, Evening }
import ./town { Shop }

// These are about the weather and the hour, so they give nothing away, whichever nights are
// invented.
pub const titles: List<Text> = [
  "Lamplighting",
  "Mittens",
  "A Sky Like Wool",
  "Sleet by Nine",
  "Icicles",
  "The Shortest Day",
  "Hoarfrost",
  "Powder",
  "Chimney Smoke",
  "A Thin Moon",
  "The Hush",
  "Wet Socks",
  "Bells in the Fog",
  "Five Below",
  "Flurries",
  "The Blue Hour",
  "Steamed Windows",
  "Galoshes",
  "Sugar on the Roofs",
  "Cold Hands",
  "A Ring Round the Moon",
  "Drizzle",
  "Candlemas",
  "Frost Ferns",
  "Goose Down",
  "Dripping Eaves",
  "Chilblains",
  "The Glass Is Falling",
  "Singing Gutters",
  "Snowdrops",
  "The Bottom of the Box",
]

table errand(shop: Shop) -> Str {
  :noodles   => "for a bowl of broth"
  :pharmacy  => "for cough drops"
  :dance     => "in time for the tango"
  :metro     => "to ask about trains"
  :laundry   => "to sit by the dryers"
  :bakery    => "for something warm"
  :barber    => "for a trim"
  :records   => "to hear side two"
  :cinema    => "for the second feature"
  :hotel     => "to thaw out in the lobby"
  :florist   => "for a pot of hyacinths"
  :baths     => "for a long soak"
  :pawnshop  => "to visit a clock"
  :cafe      => "for hot chocolate"
  :books     => "to finish a chapter"
  :toys      => "to watch the train set"
  :arcade    => "with a pocketful of pennies"
  :fish      => "for chips"
  :jazz      => "for the late set"
  :garage    => "to borrow a shovel"
  :tailor    => "about a lost button"
  :diner     => "for pie"
  :radios    => "to hear the forecast"
  :billiards => "to watch the final"
}

fn doors_of(crossing: Crossing) -> Text {
  "from the {crossing.from.title} to the {crossing.to.title}"
}

// It's made from the answer, so it stays true if the shoebox is filled again.
pub fn ending_for(answer: Evening) -> Text {
  [first, _, .., last] = answer.crossings else panic("an invented night has four people or more")
  middle = answer.crossings[1..answer.crossings.size - 1]
  between = middle.map(it => "{it.walker.title} {doors_of(it)}").join(", then ")
  "{first.walker.title} broke the snow, {doors_of(first)}, {errand(first.to)}. "
    + "Next came {between}. "
    + "{last.walker.title} was last, {doors_of(last)}, {errand(last.to)}."
}
