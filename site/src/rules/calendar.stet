// The story for each night's number. The written nights come first, and then those in the shoebox,
// which src/fill_shoebox.stet invented.
import json { Json }
import ./captions { ending_for, titles }
import ./evening { Evening }
import ./facts { Fact }
import ./night { Remark, Story }
import ./stories { written }
import ./town { Shop, Square, fountain_court, lantern_square, old_market }

pub const last_night = 40
pub type NightNumber = Int where 1 <= it <= last_night

pub table Theme | opening: Str {
  crowd         | "Four people, with no quirks among them. Peel their trails apart."
  child         | "Pip is out again, in search of snow that nobody has used."
  van           | "That van has been back. Find the gap that it left."
  quarrel       | "This picture is from the days when Otto still went round Felix."
}

// The shoebox has one of these on each line.
pub data Snapshot { theme: Theme, answer: Evening, remarks: List<(Shop, Fact)> }
pub Snapshot is Json

const shoebox: Str = embed "shoebox.jsonl"

pub fn square_for(number: Int) -> Square {
  [lantern_square, fountain_court, old_market][number % 3]
}

pub fn story_for(number: NightNumber) -> Story {
  if number <= written.size { return written[number - 1] }

  line = shoebox.lines()[number - written.size - 1]
  snapshot = json.try_decode<Snapshot>(line) else panic("the shoebox is damaged")
  Story {
    title: titles[number - written.size - 1],
    opening: "Another picture from the winter's shoebox. {snapshot.theme.opening}",
    ending: ending_for(snapshot.answer),
    square: square_for(number),
    answer: snapshot.answer,
    remarks: snapshot.remarks.map(((shop, fact)) => Remark(shop, fact, chatter(fact))),
  }
}

pub fn chatter(fact: Fact) -> Text {
  match fact {
    :left(who, shop) => "I saw {who.title} come out of the {shop.title}, collar up."
    :entered(who, shop) => "{who.title}? Into the {shop.title}, stamping off the snow."
    :never_used(who, shop) => "{who.title} never touched the {shop.title} door. I'd swear to it."
    :nobody_left(shop) => "Not a soul came out of the {shop.title}."
    :nobody_entered(shop) => "A bad night for the {shop.title}. Nobody went in."
    :was_first(who) => "There wasn't a mark on the snow when {who.title} set off."
    :was_last(who) => "After {who.title}, nothing but the rain."
    :earlier(a, b) => "{a.title} was indoors again before {b.title} ever set out."
    :just_before(a, b) => "{a.title}, and then {b.title}, with nobody in between."
    :same_end(a, b) => "{a.title} and {b.title} ended up under the same roof."
  }
}
