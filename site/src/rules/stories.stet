// The nine written nights. stories.tests checks that each has just one answer.
import ./evening { Crossing, Evening, Van }
import ./night { Remark, Story }
import ./town { fountain_court, lantern_square, old_market }

pub const written: List<Story> = [
  first_snow,
  bend_on_a_bend,
  table_for_two,
  untouched,
  last_waltz,
  brothers,
  the_van,
  late_show,
  the_thaw,
]

const first_snow = Story {
  title: "First Snow",
  opening: "Two people crossed tonight. One had the whole white square to choose from, and walked straight. The other found a trail waiting.",
  ending: "Bruno ploughed straight over to fetch his dress shirt. Ada, twelve hours on her feet, borrowed his trail for as long as it was going her way.",
  square: lantern_square,
  answer: Evening {
    crossings: [Crossing(:bruno, :metro, :laundry), Crossing(:ada, :noodles, :records)],
  },
  remarks: [
    Remark(
      :noodles,
      :left(:ada, :noodles),
      "Ada finished her broth and off she went, without her scarf.",
    ),
    Remark(
      :laundry,
      :nobody_left(:laundry),
      "Once they're in with the warm dryers, they stay. Not a soul has left.",
    ),
  ],
}

const bend_on_a_bend = Story {
  title: "A Bend on a Bend",
  opening: "Three trails, each leaning on the one before. Find the straight one, and peel the others off it.",
  ending: "Celeste had foreseen the snow and wore boots. Ada followed her for the last cinnamon bun, and Bruno, freshly shorn, followed Ada toward soup.",
  square: lantern_square,
  answer: Evening {
    crossings: [
      Crossing(:celeste, :metro, :dance),
      Crossing(:ada, :pharmacy, :bakery),
      Crossing(:bruno, :barber, :noodles),
    ],
  },
  remarks: [
    Remark(:noodles, :entered(:bruno, :noodles), "Bruno came in with snow down his trombone."),
    Remark(
      :metro,
      :nobody_entered(:metro),
      "The points are frozen. I've let nobody down those stairs.",
    ),
    Remark(:bakery, :nobody_left(:bakery), "Leave? With the ovens on? Nobody left."),
    Remark(
      :records,
      :earlier(:celeste, :ada),
      "I saw Celeste go by during side one. Ada was side two.",
    ),
  ],
}

const table_for_two = Story {
  title: "A Table for Two",
  opening: "Four people crossed, and two of them shared a door. Count the rows of prints: everyone who joins a track has to leave it somewhere.",
  ending: "Dov broke the trail with the last parcel of his round. Bruno came last of all, by way of everyone else's prints, with a ring just out of pawn. Celeste pretended to be surprised.",
  square: fountain_court,
  answer: Evening {
    crossings: [
      Crossing(:dov, :baths, :toys),
      Crossing(:ada, :books, :cinema),
      Crossing(:celeste, :hotel, :cafe),
      Crossing(:bruno, :pawnshop, :cafe),
    ],
  },
  remarks: [
    Remark(
      :florist,
      :just_before(:ada, :celeste),
      "Ada went over, and the very next was Celeste. I notice hats.",
    ),
    Remark(
      :cafe,
      :same_end(:bruno, :celeste),
      "Bruno and Celeste ended up under one roof. Whose? I am discreet.",
    ),
    Remark(
      :books,
      :nobody_entered(:books),
      "Not one customer since it snowed. It's been heavenly.",
    ),
    Remark(
      :toys,
      :nobody_left(:toys),
      "I've had the train set running, so naturally nobody has gone out.",
    ),
  ],
}

const untouched = Story {
  title: "Untouched",
  opening: "Pip is seven, and snow that somebody else has used is no good at all. Look for a bend that leads onto nothing.",
  ending: "Pip went the long way so as to hop just one trail, and arrived with a library book and a line of prints that were entirely her own.",
  square: fountain_court,
  answer: Evening {
    crossings: [
      Crossing(:dov, :cinema, :books),
      Crossing(:celeste, :toys, :baths),
      Crossing(:pip, :hotel, :books),
    ],
  },
  remarks: [
    Remark(:baths, :nobody_left(:baths), "Out into that, with wet hair? I let nobody leave."),
    Remark(
      :pawnshop,
      :earlier(:dov, :celeste),
      "The postman was out there before the fortune teller. That's free.",
    ),
    Remark(
      :books,
      :nobody_left(:books),
      "People have come in, dripping. None of them has gone away.",
    ),
  ],
}

const last_waltz = Story {
  title: "The Last Waltz",
  opening: "Five people, and every door in use. Pip won't walk in anyone's prints, but nothing stops the others from walking in hers.",
  ending: "Bruno and Celeste made the last waltz with a minute to spare. Pip kept her trail spotless, and must never learn that Ada used six paces of it.",
  square: lantern_square,
  answer: Evening {
    crossings: [
      Crossing(:dov, :bakery, :noodles),
      Crossing(:bruno, :bakery, :dance),
      Crossing(:celeste, :barber, :dance),
      Crossing(:pip, :laundry, :metro),
      Crossing(:ada, :records, :pharmacy),
    ],
  },
  remarks: [
    Remark(:pharmacy, :nobody_left(:pharmacy), "Nobody has left. These things can't be hurried."),
    Remark(
      :dance,
      :same_end(:bruno, :celeste),
      "Where Celeste goes, darling, Bruno goes. Tonight as well.",
    ),
    Remark(:metro, :nobody_left(:metro), "No trains in, so no one's come up."),
    Remark(
      :laundry,
      :earlier(:pip, :ada),
      "The little one was safely over before Ada set foot outside.",
    ),
    Remark(
      :bakery,
      :nobody_entered(:bakery),
      "I turned the sign to Closed when it snowed. Nobody came in.",
    ),
    Remark(
      :barber,
      :never_used(:celeste, :bakery),
      "Celeste, at the bakery? Never. The cards said no bread.",
    ),
  ],
}

const brothers = Story {
  title: "The Brothers",
  opening: "Otto hasn't spoken to Felix since the business with the toy tram, forty years ago. He'll take anyone's trail, until he finds his brother's prints in it.",
  ending: "Otto was making good time in Bruno's trail when he saw whose boots came next. He stepped out into the deep snow, and went round.",
  square: old_market,
  answer: Evening {
    crossings: [
      Crossing(:dov, :billiards, :fish),
      Crossing(:felix, :radios, :fish),
      Crossing(:bruno, :diner, :jazz),
      Crossing(:otto, :jazz, :billiards),
    ],
  },
  remarks: [
    Remark(
      :jazz,
      :left(:otto, :jazz),
      "Otto walked out when we played Brother, Can You Spare a Dime.",
    ),
    Remark(
      :tailor,
      :same_end(:dov, :felix),
      "Dov and Felix went in at the same door, both in dreadful coats.",
    ),
    Remark(:diner, :nobody_entered(:diner), "Nobody's come in, hon. Want some pie?"),
  ],
}

const the_van = Story {
  title: "What Wasn't There",
  opening: "A van stood in the market all evening, and the wind has since filled in its ruts. All that's left is the shape of people going round it.",
  ending: "It was a piano van, outside the Jazz Club, where it's forbidden to park. Four people walked round it, and not one of them got the number.",
  square: old_market,
  answer: Evening {
    crossings: [
      Crossing(:celeste, :tailor, :arcade),
      Crossing(:bruno, :jazz, :diner),
      Crossing(:dov, :radios, :jazz),
      Crossing(:ada, :garage, :tailor),
    ],
    van: Van { column: 13, row: 4 },
  },
  remarks: [
    Remark(
      :arcade,
      :left(:celeste, :tailor),
      "Celeste came out of the tailor's in a new cape. Cost me a life.",
    ),
    Remark(:fish, :was_last(:ada), "Ada was the last one over. She always is, poor love."),
    Remark(:jazz, :left(:bruno, :jazz), "Bruno slipped out between sets. Van? What van?"),
    Remark(:tailor, :entered(:ada, :tailor), "Ada came in to have a button seen to."),
    Remark(:radios, :nobody_entered(:radios), "Incoming: nil. Over."),
  ],
}

const late_show = Story {
  title: "The Late Show",
  opening: "Pip and Otto are both out, and both swerving. Only one of them would ever follow a trail. Remember that the fountain bends people too.",
  ending: "The film was about two brothers. Otto left before the end, went a long way round Felix's prints, and asked Mr Tock if they still made that tram.",
  square: fountain_court,
  answer: Evening {
    crossings: [
      Crossing(:celeste, :baths, :florist),
      Crossing(:felix, :hotel, :cafe),
      Crossing(:ada, :cafe, :cinema),
      Crossing(:otto, :cinema, :toys),
      Crossing(:pip, :books, :cinema),
    ],
  },
  remarks: [
    Remark(:hotel, :nobody_entered(:hotel), "We have had no arrivals this evening."),
    Remark(
      :florist,
      :nobody_left(:florist),
      "Nobody's gone out. The draught would kill the orchids.",
    ),
    Remark(
      :pawnshop,
      :same_end(:ada, :pip),
      "Ada's minding Pip tonight. They were to meet indoors, and they did.",
    ),
    Remark(:toys, :nobody_left(:toys), "No one has left. Someone's taking a long time to choose."),
  ],
}

const the_thaw = Story {
  title: "The Thaw",
  opening: "The last snow of the winter, with everyone in it: the child, the brothers, and that van again. By morning it will all be water.",
  ending: "Otto went round his brother's prints one last time, and left a small parcel with Mrs Lin. The rain took every trail by dawn, so nobody can say which way Felix came to fetch it. They say he ran.",
  square: lantern_square,
  answer: Evening {
    crossings: [
      Crossing(:bruno, :noodles, :records),
      Crossing(:felix, :metro, :records),
      Crossing(:otto, :laundry, :noodles),
      Crossing(:pip, :metro, :pharmacy),
      Crossing(:ada, :bakery, :pharmacy),
      Crossing(:celeste, :dance, :metro),
    ],
    van: Van { column: 8, row: 6 },
  },
  remarks: [
    Remark(
      :pharmacy,
      :nobody_left(:pharmacy),
      "Nobody has left. There's a grazed knee being seen to.",
    ),
    Remark(:dance, :nobody_entered(:dance), "Not one arrival. The band is playing to the chairs."),
    Remark(:metro, :was_last(:celeste), "Celeste was the last across. Said she knew she would be."),
    Remark(
      :laundry,
      :nobody_entered(:laundry),
      "Nobody's come in. Who washes, with rain on the way?",
    ),
    Remark(:bakery, :same_end(:ada, :pip), "Ada went in at whichever door Pip did."),
    Remark(
      :barber,
      :same_end(:bruno, :felix),
      "Bruno and Felix finished up in the same place, arguing about tubas.",
    ),
  ],
}
