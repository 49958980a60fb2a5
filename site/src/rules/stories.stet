// The nine written nights. stories.tests checks that each has just one answer.
import ./evening { Crossing, Evening, Van }
import ./night { Remark, Story }
import ./town { fountain_court, lantern_square, old_market }

pub const written: List<Story> = [
  first_snow,
  bend_on_a_bend,
  table_for_two,
  untouched,
  last_waltz,
  brothers,
  the_van,
  late_show,
  the_thaw,
]

const first_snow = Story {
  title: "First Snow",
  opening: "The snow has stopped, the rain is starting, and you have one picture of the square before its tracks melt. Two people crossed. Who went where, and who went first?",
  ending: "Bruno ploughed straight over to fetch his dress shirt. Ada, twelve hours on her feet, borrowed his trail for as long as it was going her way.",
  square: lantern_square,
  answer: Evening {
    crossings: [Crossing(:bruno, :metro, :laundry), Crossing(:ada, :noodles, :records)],
  },
  remarks: [
    Remark(
      :noodles,
      :left(:ada, :noodles),
      "Ada finished her broth and off she went, without her scarf.",
    ),
    Remark(
      :laundry,
      :nobody_left(:laundry),
      "Once they're in with the warm dryers, they stay. Not a soul has left.",
    ),
  ],
}

const bend_on_a_bend = Story {
  title: "A Bend on a Bend",
  opening: "Three trails, each leaning on the one before. Find the straight one, and peel the others off it.",
  ending: "Celeste had foreseen the snow and wore boots. Ada followed her for the last cinnamon bun, and Bruno, freshly shorn, followed Ada toward soup.",
  square: lantern_square,
  answer: Evening {
    crossings: [
      Crossing(:celeste, :metro, :dance),
      Crossing(:ada, :pharmacy, :bakery),
      Crossing(:bruno, :barber, :noodles),
    ],
  },
  remarks: [
    Remark(:noodles, :entered(:bruno, :noodles), "Bruno came in with snow down his trombone."),
    Remark(
      :metro,
      :nobody_entered(:metro),
      "The points are frozen. I've let nobody down those stairs.",
    ),
    Remark(:bakery, :nobody_left(:bakery), "Leave? With the ovens on? Nobody left."),
    Remark(
      :records,
      :earlier(:celeste, :ada),
      "I saw Celeste go by during side one. Ada was side two.",
    ),
  ],
}

const table_for_two = Story {
  title: "A Table for Two",
  opening: "Four people crossed, and two of them shared a door. Count the rows of prints: everyone who joins a track has to leave it somewhere.",
  ending: "Dov broke the trail with the last parcel of his round. Bruno came last of all, by way of everyone else's prints, with a ring just out of pawn. Celeste pretended to be surprised.",
  square: fountain_court,
  answer: Evening {
    crossings: [
      Crossing(:dov, :baths, :toys),
      Crossing(:ada, :books, :cinema),
      Crossing(:celeste, :hotel, :cafe),
      Crossing(:bruno, :pawnshop, :cafe),
    ],
  },
  remarks: [
    Remark(
      :florist,
      :just_before(:ada, :celeste),
      "Ada went over, and the very next was Celeste. I notice hats.",
    ),
    Remark(
      :cafe,
      :same_end(:bruno, :celeste),
      "Bruno and Celeste ended up under one roof. Whose? I am discreet.",
    ),
    Remark(
      :books,
      :nobody_entered(:books),
      "Not one customer since it snowed. It's been heavenly.",
    ),
    Remark(
      :toys,
      :nobody_left(:toys),
      "I've had the train set running, so naturally nobody has gone out.",
    ),
  ],
}

const untouched = Story {
  title: "Untouched",
  opening: "Pip is seven, and snow that somebody else has used is no good at all. Look for a bend that leads onto nothing.",
  ending: "Pip crossed where two trails ran together, so as to clear them both in one hop. She reached her grandfather's with a line of prints that were entirely her own.",
  square: fountain_court,
  answer: Evening {
    crossings: [
      Crossing(:dov, :florist, :baths),
      Crossing(:celeste, :cafe, :hotel),
      Crossing(:pip, :cinema, :pawnshop),
    ],
  },
  remarks: [
    Remark(:hotel, :earlier(:dov, :celeste), "The postman preceded the fortune teller, I believe."),
    Remark(:baths, :nobody_left(:baths), "Out into that, with wet hair? I let nobody leave."),
    Remark(
      :pawnshop,
      :nobody_left(:pawnshop),
      "Nobody's left my shop. You can have that for free.",
    ),
    Remark(
      :cafe,
      :nobody_entered(:cafe),
      "Since the snow, not one person has come in. I am ruined.",
    ),
  ],
}

const last_waltz = Story {
  title: "The Last Waltz",
  opening: "Five people crossed. Pip won't walk in anyone's prints, but nothing stops the others from walking in hers.",
  ending: "Bruno made the last waltz with a bar to spare. Pip left a spotless trail, and must never learn that Celeste used fourteen paces of it.",
  square: lantern_square,
  answer: Evening {
    crossings: [
      Crossing(:dov, :barber, :noodles),
      Crossing(:ada, :pharmacy, :barber),
      Crossing(:pip, :laundry, :metro),
      Crossing(:celeste, :records, :noodles),
      Crossing(:bruno, :records, :dance),
    ],
  },
  remarks: [
    Remark(:pharmacy, :nobody_entered(:pharmacy), "Nobody has come in. The colds start tomorrow."),
    Remark(:dance, :same_end(:dov, :celeste), "Dov and Celeste, darling, in at the same door!"),
    Remark(:metro, :nobody_left(:metro), "No trains in, so no one's come up."),
    Remark(:laundry, :earlier(:pip, :celeste), "The little one was over before Celeste set out."),
    Remark(
      :barber,
      :never_used(:bruno, :barber),
      "Bruno? Not through my door. I did him last week.",
    ),
    Remark(:records, :nobody_entered(:records), "No one's come in. Maybe it's the bagpipe album."),
  ],
}

const brothers = Story {
  title: "The Brothers",
  opening: "Otto hasn't spoken to Felix since the business with the toy tram, forty years ago. He'll take anyone's trail, until he finds his brother's prints in it.",
  ending: "Otto was making good time in Bruno's trail when he saw whose boots came next. He stepped out into the deep snow, and went round. His chips were cold.",
  square: old_market,
  answer: Evening {
    crossings: [
      Crossing(:dov, :garage, :radios),
      Crossing(:bruno, :fish, :radios),
      Crossing(:felix, :fish, :billiards),
      Crossing(:otto, :diner, :fish),
    ],
  },
  remarks: [
    Remark(:fish, :never_used(:dov, :fish), "The postman's not been in or out of here, love."),
    Remark(
      :tailor,
      :same_end(:dov, :bruno),
      "Dov and Bruno went in at one door, in dreadful coats.",
    ),
    Remark(:diner, :nobody_entered(:diner), "Nobody's come in, hon. Want some pie?"),
    Remark(:billiards, :nobody_left(:billiards), "Nobody walks out on a final. Shh."),
  ],
}

const the_van = Story {
  title: "What Wasn't There",
  opening: "A van stood in the market all evening, and the wind has since filled in its ruts. All that's left is the shape of people going round it.",
  ending: "It was a piano van, for the Jazz Club, right where it's forbidden to park. Four people walked round it, and not one of them got the number.",
  square: old_market,
  answer: Evening {
    crossings: [
      Crossing(:bruno, :billiards, :arcade),
      Crossing(:celeste, :tailor, :garage),
      Crossing(:ada, :diner, :tailor),
      Crossing(:dov, :arcade, :radios),
    ],
    van: Van { column: 12, row: 9 },
  },
  remarks: [
    Remark(:arcade, :left(:celeste, :tailor), "Celeste swept out of the tailor's. Cost me a life."),
    Remark(:jazz, :just_before(:bruno, :celeste), "Bruno, and Celeste on the next beat. What van?"),
    Remark(:tailor, :entered(:ada, :tailor), "Ada came in to have a button seen to."),
    Remark(:radios, :nobody_left(:radios), "Outgoing: nil. Over."),
    Remark(:billiards, :nobody_entered(:billiards), "No one's come in. I've been playing myself."),
  ],
}

const late_show = Story {
  title: "The Late Show",
  opening: "Pip and Otto are both out, and both swerving. Only one of them would ever follow a trail.",
  ending: "The film was about two brothers. Otto left before the end, gave Felix's prints a wide berth, and asked Mr Tock if they still made that tram.",
  square: fountain_court,
  answer: Evening {
    crossings: [
      Crossing(:celeste, :books, :florist),
      Crossing(:felix, :pawnshop, :cafe),
      Crossing(:ada, :cinema, :pawnshop),
      Crossing(:otto, :cinema, :toys),
      Crossing(:pip, :baths, :pawnshop),
    ],
  },
  remarks: [
    Remark(:hotel, :same_end(:ada, :pip), "Miss Ada and Miss Pip retired through the same door."),
    Remark(
      :florist,
      :nobody_left(:florist),
      "Nobody's gone out. The draught would kill the orchids.",
    ),
    Remark(:cafe, :nobody_left(:cafe), "Nobody has left. I have not brought the bill."),
    Remark(:toys, :nobody_left(:toys), "No one has left. Someone's taking a long time to choose."),
  ],
}

const the_thaw = Story {
  title: "The Thaw",
  opening: "The last snow of the winter, with everything in it: the child, the brothers, and that van again. By morning it will all be water.",
  ending: "Otto went round his brother's prints one last time, and left a small parcel with Mrs Lin. The rain took every trail by dawn, so nobody can say which way Felix came to fetch it. They say he ran.",
  square: lantern_square,
  answer: Evening {
    crossings: [
      Crossing(:bruno, :noodles, :barber),
      Crossing(:felix, :metro, :barber),
      Crossing(:pip, :metro, :records),
      Crossing(:ada, :metro, :laundry),
      Crossing(:otto, :laundry, :noodles),
      Crossing(:celeste, :bakery, :noodles),
    ],
    van: Van { column: 9, row: 11 },
  },
  remarks: [
    Remark(:noodles, :left(:ada, :metro), "Ada came up from the Metro. I still have her scarf."),
    Remark(:pharmacy, :earlier(:ada, :otto), "Ada went by some time before Otto did."),
    Remark(:dance, :was_last(:celeste), "Celeste was the last across. She knew she would be."),
    Remark(:metro, :nobody_entered(:metro), "Plenty came up off the last train. None went down."),
    Remark(:bakery, :same_end(:otto, :celeste), "Otto and Celeste went in at the same door."),
    Remark(
      :records,
      :same_end(:bruno, :felix),
      "Bruno and Felix wound up in one place, talking tubas.",
    ),
  ],
}
