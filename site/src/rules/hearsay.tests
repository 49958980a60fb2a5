// Works out a fact from a shopkeeper's own words alone, and compares it with the one that's printed
// above them. If a new remark can't be read, teach `phrases` its turn of speech.
import ./calendar { chatter, last_night, story_for }
import ./facts { Fact }
import ./people { Person }
import ./town { Shop }

type Topic = going_out | going_in | either_way | first | last | order | next | together

table phrases(topic: Topic) -> List<Str> {
  :going_out  => ["out of", "off she went", "left", "leave", "gone out", "walks out", "outgoing", "come up", "came up from"]
  :going_in   => ["came in", "come in", "went in", "into the", "customer", "down those stairs", "went down"]
  :either_way => ["touched the", "through my door", "in or out"]
  :first      => ["wasn't a mark on the snow"]
  :last       => ["the last across", "nothing but the rain"]
  :order      => ["before", "preceded", "side two"]
  :next       => ["next", "nobody in between"]
  :together   => ["same door", "one door", "same roof", "one roof", "one place"]
}

const denials: List<Str> = ["nobody", "no one", "not", "never", "none", "nil"]

fn names_for(who: Person) -> List<Str> {
  match who {
    :dov => ["Dov", "postman"]
    :celeste => ["Celeste", "fortune teller"]
    :pip => ["Pip", "little one"]
    else => [who.title]
  }
}

// Lower case, with no punctuation or 's, and a space on each side of every word.
fn plain(words: Str) -> Text {
  var text = words.lower_ascii()
  for mark in [".", ",", "?", "!", ":", "'s"] { text = text.replace(mark, "") }

  " {text} "
}

// Those who are spoken of, in the order that they come up.
fn people_in(said: Str) -> List<Person> {
  var named = List<Person>()
  for at in 0..said.size {
    rest = said.bytes[at..]
    named.append(
      Person.all.filter(who => names_for(who).any(name => rest.starts_with(plain(name))))
    )
  }

  named
}

// A shopkeeper who names no shop is talking about their own.
fn facts_in(words: Str, own_shop: Shop) -> List<Fact> {
  said = plain(words).replace(" in or out of ", " in or out ")
  shop = Shop.all.first_where(it => said.contains(" the {it.title.lower_ascii()}")) else own_shop
  is_denied = denials.any(denial => said.contains(plain(denial)))
  topics = Topic.all.filter(topic => phrases(topic).any(phrase => said.contains(plain(phrase))))
  topics.filter_map(topic => fact_about(topic, people_in(said), is_denied, shop))
}

fn fact_about(topic: Topic, named: [Person], is_denied: Bool, shop: Shop) -> Fact? {
  match (topic, named, is_denied) {
    (:going_out, [who], false) => :left(who, shop)
    (:going_out, [], true) => :nobody_left(shop)
    (:going_in, [who], false) => :entered(who, shop)
    (:going_in, [], true) => :nobody_entered(shop)
    (:either_way, [who], true) => :never_used(who, shop)
    (:first, [who], false) => :was_first(who)
    (:last, [who], false) => :was_last(who)
    (:order, [a, b], false) => :earlier(a, b)
    (:next, [a, b], _) => :just_before(a, b)
    (:together, [a, b], false) => :same_end(a, b)
    else => none
  }
}

test "on every night, each shopkeeper's words come to just the fact that's printed" {
  for remark in story_for(each(1..=last_night)).remarks {
    expect facts_in(remark.words, remark.shop) == [remark.fact]
  }
}

test "whatever fact an invented night needs, its words say that" (fact: Fact, speaker: Shop) {
  expect facts_in(chatter(fact), speaker) == [fact]
}

test "a slip in the words changes what's read" {
  expect facts_in("Otto went by before Ada did.", :metro) == [:earlier(:otto, :ada)]
  expect facts_in("Nobody has come in.", :metro) == [:nobody_entered(:metro)]
  expect facts_in("Nobody has come in, and nobody has left.", :metro).size == 2
  expect facts_in("Ada never came in.", :metro) == []
  expect facts_in("Plenty have come in.", :metro) == []
}
