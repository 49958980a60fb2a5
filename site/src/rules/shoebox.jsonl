{"theme":"crowd","answer":{"crossings":[{"walker":"bruno","from":"toys","to":"baths"},{"walker":"ada","from":"books","to":"cinema"},{"walker":"dov","from":"pawnshop","to":"baths"},{"walker":"celeste","from":"cinema","to":"cafe"}]},"remarks":[["cafe",{"entered":["ada","cinema"]}],["pawnshop",{"same_end":["bruno","dov"]}],["baths",{"was_last":"celeste"}],["cinema",{"just_before":["ada","dov"]}],["toys",{"left":["celeste","cinema"]}]]}
{"theme":"child","answer":{"crossings":[{"walker":"bruno","from":"arcade","to":"tailor"},{"walker":"celeste","from":"fish","to":"tailor"},{"walker":"ada","from":"arcade","to":"radios"},{"walker":"pip","from":"garage","to":"jazz"}]},"remarks":[["garage",{"same_end":["bruno","celeste"]}],["arcade",{"earlier":["bruno","ada"]}],["jazz",{"just_before":["celeste","ada"]}],["radios",{"nobody_entered":"garage"}],["billiards",{"nobody_entered":"arcade"}]]}
{"theme":"van","answer":{"crossings":[{"walker":"ada","from":"dance","to":"records"},{"walker":"celeste","from":"pharmacy","to":"records"},{"walker":"bruno","from":"pharmacy","to":"laundry"},{"walker":"dov","from":"metro","to":"laundry"}],"van":{"column":18,"row":11}},"remarks":[["records",{"nobody_left":"records"}],["laundry",{"same_end":["bruno","dov"]}],["barber",{"left":["celeste","pharmacy"]}],["pharmacy",{"just_before":["bruno","dov"]}],["metro",{"left":["bruno","pharmacy"]}]]}
{"theme":"quarrel","answer":{"crossings":[{"walker":"ada","from":"toys","to":"baths"},{"walker":"felix","from":"cinema","to":"books"},{"walker":"otto","from":"books","to":"baths"},{"walker":"dov","from":"pawnshop","to":"baths"}]},"remarks":[["cafe",{"same_end":["otto","dov"]}],["florist",{"entered":["ada","baths"]}],["pawnshop",{"nobody_entered":"cinema"}],["hotel",{"earlier":["otto","dov"]}]]}
{"theme":"crowd","answer":{"crossings":[{"walker":"bruno","from":"diner","to":"arcade"},{"walker":"celeste","from":"jazz","to":"diner"},{"walker":"dov","from":"garage","to":"jazz"},{"walker":"ada","from":"garage","to":"billiards"}]},"remarks":[["fish",{"entered":["celeste","diner"]}],["arcade",{"never_used":["bruno","jazz"]}],["radios",{"left":["bruno","diner"]}],["garage",{"nobody_entered":"garage"}],["tailor",{"never_used":["dov","billiards"]}],["diner",{"just_before":["dov","ada"]}]]}
{"theme":"child","answer":{"crossings":[{"walker":"bruno","from":"noodles","to":"laundry"},{"walker":"ada","from":"noodles","to":"barber"},{"walker":"pip","from":"dance","to":"metro"},{"walker":"celeste","from":"bakery","to":"dance"}]},"remarks":[["records",{"nobody_entered":"noodles"}],["metro",{"was_first":"bruno"}],["laundry",{"nobody_left":"metro"}],["dance",{"left":["celeste","bakery"]}]]}
{"theme":"van","answer":{"crossings":[{"walker":"bruno","from":"florist","to":"toys"},{"walker":"celeste","from":"florist","to":"books"},{"walker":"dov","from":"toys","to":"hotel"},{"walker":"ada","from":"baths","to":"pawnshop"}],"van":{"column":18,"row":11}},"remarks":[["pawnshop",{"entered":["ada","pawnshop"]}],["toys",{"left":["celeste","florist"]}],["baths",{"was_last":"ada"}],["cafe",{"left":["dov","toys"]}],["florist",{"entered":["bruno","toys"]}],["hotel",{"earlier":["celeste","dov"]}]]}
{"theme":"quarrel","answer":{"crossings":[{"walker":"dov","from":"tailor","to":"diner"},{"walker":"celeste","from":"garage","to":"tailor"},{"walker":"felix","from":"radios","to":"jazz"},{"walker":"otto","from":"tailor","to":"radios"}]},"remarks":[["fish",{"entered":["otto","radios"]}],["tailor",{"left":["felix","radios"]}],["garage",{"earlier":["dov","felix"]}],["billiards",{"nobody_left":"diner"}],["jazz",{"nobody_entered":"garage"}],["radios",{"just_before":["celeste","felix"]}]]}
{"theme":"crowd","answer":{"crossings":[{"walker":"dov","from":"bakery","to":"dance"},{"walker":"ada","from":"pharmacy","to":"bakery"},{"walker":"bruno","from":"dance","to":"metro"},{"walker":"celeste","from":"dance","to":"records"}]},"remarks":[["noodles",{"entered":["bruno","metro"]}],["laundry",{"left":["dov","bakery"]}],["dance",{"left":["celeste","dance"]}],["barber",{"entered":["ada","bakery"]}],["records",{"just_before":["dov","ada"]}],["pharmacy",{"was_last":"celeste"}]]}
{"theme":"child","answer":{"crossings":[{"walker":"celeste","from":"pawnshop","to":"cinema"},{"walker":"dov","from":"hotel","to":"pawnshop"},{"walker":"pip","from":"hotel","to":"toys"},{"walker":"bruno","from":"hotel","to":"cafe"}]},"remarks":[["hotel",{"just_before":["celeste","dov"]}],["books",{"nobody_entered":"hotel"}],["toys",{"just_before":["dov","pip"]}],["cinema",{"left":["celeste","pawnshop"]}]]}
{"theme":"van","answer":{"crossings":[{"walker":"dov","from":"arcade","to":"billiards"},{"walker":"ada","from":"radios","to":"arcade"},{"walker":"bruno","from":"garage","to":"billiards"},{"walker":"celeste","from":"garage","to":"jazz"}],"van":{"column":10,"row":5}},"remarks":[["jazz",{"was_last":"celeste"}],["fish",{"nobody_entered":"garage"}],["diner",{"never_used":["bruno","arcade"]}],["billiards",{"same_end":["dov","bruno"]}],["tailor",{"nobody_entered":"radios"}],["garage",{"just_before":["bruno","celeste"]}]]}
{"theme":"quarrel","answer":{"crossings":[{"walker":"ada","from":"bakery","to":"pharmacy"},{"walker":"felix","from":"metro","to":"pharmacy"},{"walker":"otto","from":"bakery","to":"dance"},{"walker":"dov","from":"records","to":"dance"}]},"remarks":[["records",{"same_end":["ada","felix"]}],["dance",{"same_end":["otto","dov"]}]]}
{"theme":"crowd","answer":{"crossings":[{"walker":"ada","from":"baths","to":"books"},{"walker":"dov","from":"baths","to":"pawnshop"},{"walker":"celeste","from":"cinema","to":"pawnshop"},{"walker":"bruno","from":"hotel","to":"pawnshop"}]},"remarks":[["florist",{"entered":["ada","books"]}],["pawnshop",{"same_end":["dov","bruno"]}],["hotel",{"just_before":["celeste","bruno"]}],["cinema",{"left":["celeste","cinema"]}]]}
{"theme":"child","answer":{"crossings":[{"walker":"ada","from":"tailor","to":"arcade"},{"walker":"celeste","from":"radios","to":"arcade"},{"walker":"pip","from":"garage","to":"jazz"},{"walker":"dov","from":"garage","to":"billiards"},{"walker":"bruno","from":"jazz","to":"diner"}]},"remarks":[["fish",{"just_before":["pip","dov"]}],["diner",{"just_before":["ada","celeste"]}],["jazz",{"nobody_left":"billiards"}],["garage",{"left":["bruno","jazz"]}],["radios",{"nobody_left":"arcade"}],["billiards",{"left":["pip","garage"]}]]}
{"theme":"van","answer":{"crossings":[{"walker":"celeste","from":"pharmacy","to":"barber"},{"walker":"bruno","from":"barber","to":"metro"},{"walker":"dov","from":"noodles","to":"barber"},{"walker":"ada","from":"bakery","to":"pharmacy"}],"van":{"column":11,"row":6}},"remarks":[["bakery",{"entered":["bruno","metro"]}],["laundry",{"just_before":["dov","ada"]}],["records",{"never_used":["ada","barber"]}],["dance",{"earlier":["bruno","dov"]}],["barber",{"nobody_entered":"bakery"}],["pharmacy",{"same_end":["dov","celeste"]}]]}
{"theme":"quarrel","answer":{"crossings":[{"walker":"celeste","from":"pawnshop","to":"cafe"},{"walker":"felix","from":"books","to":"pawnshop"},{"walker":"dov","from":"books","to":"florist"},{"walker":"bruno","from":"baths","to":"toys"},{"walker":"otto","from":"florist","to":"baths"}]},"remarks":[["cafe",{"entered":["celeste","cafe"]}],["pawnshop",{"entered":["otto","baths"]}],["toys",{"just_before":["celeste","felix"]}],["hotel",{"nobody_entered":"books"}],["cinema",{"just_before":["felix","dov"]}],["baths",{"entered":["bruno","toys"]}]]}
{"theme":"crowd","answer":{"crossings":[{"walker":"dov","from":"radios","to":"fish"},{"walker":"bruno","from":"billiards","to":"arcade"},{"walker":"celeste","from":"tailor","to":"garage"},{"walker":"ada","from":"garage","to":"jazz"}]},"remarks":[["jazz",{"nobody_entered":"radios"}],["tailor",{"entered":["bruno","arcade"]}],["diner",{"earlier":["celeste","ada"]}],["arcade",{"entered":["celeste","garage"]}],["billiards",{"nobody_left":"jazz"}]]}
{"theme":"child","answer":{"crossings":[{"walker":"dov","from":"dance","to":"metro"},{"walker":"ada","from":"barber","to":"dance"},{"walker":"pip","from":"laundry","to":"pharmacy"},{"walker":"bruno","from":"noodles","to":"barber"},{"walker":"celeste","from":"dance","to":"bakery"}]},"remarks":[["noodles",{"earlier":["pip","bruno"]}],["records",{"entered":["celeste","bakery"]}],["pharmacy",{"entered":["bruno","barber"]}],["dance",{"left":["ada","barber"]}],["metro",{"entered":["dov","metro"]}],["barber",{"earlier":["bruno","celeste"]}],["laundry",{"entered":["pip","pharmacy"]}]]}
{"theme":"van","answer":{"crossings":[{"walker":"dov","from":"baths","to":"books"},{"walker":"ada","from":"cinema","to":"books"},{"walker":"celeste","from":"cafe","to":"cinema"},{"walker":"bruno","from":"cafe","to":"hotel"}],"van":{"column":5,"row":10}},"remarks":[["baths",{"nobody_entered":"cafe"}],["florist",{"never_used":["bruno","books"]}],["books",{"just_before":["ada","celeste"]}],["hotel",{"nobody_left":"books"}],["pawnshop",{"entered":["celeste","cinema"]}]]}
{"theme":"quarrel","answer":{"crossings":[{"walker":"bruno","from":"diner","to":"arcade"},{"walker":"celeste","from":"jazz","to":"diner"},{"walker":"dov","from":"tailor","to":"diner"},{"walker":"felix","from":"tailor","to":"garage"},{"walker":"otto","from":"jazz","to":"garage"}]},"remarks":[["garage",{"left":["dov","tailor"]}],["arcade",{"entered":["felix","garage"]}],["billiards",{"earlier":["dov","felix"]}],["jazz",{"entered":["bruno","arcade"]}],["radios",{"nobody_entered":"jazz"}]]}
{"theme":"crowd","answer":{"crossings":[{"walker":"dov","from":"metro","to":"dance"},{"walker":"bruno","from":"laundry","to":"metro"},{"walker":"ada","from":"barber","to":"dance"},{"walker":"celeste","from":"pharmacy","to":"bakery"}]},"remarks":[["metro",{"nobody_left":"bakery"}],["laundry",{"left":["bruno","laundry"]}],["barber",{"same_end":["dov","ada"]}],["records",{"just_before":["bruno","ada"]}]]}
{"theme":"child","answer":{"crossings":[{"walker":"celeste","from":"cinema","to":"pawnshop"},{"walker":"ada","from":"hotel","to":"pawnshop"},{"walker":"pip","from":"toys","to":"hotel"},{"walker":"dov","from":"baths","to":"pawnshop"},{"walker":"bruno","from":"books","to":"hotel"}]},"remarks":[["baths",{"left":["ada","hotel"]}],["hotel",{"earlier":["pip","dov"]}],["cinema",{"nobody_entered":"books"}],["florist",{"same_end":["celeste","dov"]}],["pawnshop",{"left":["pip","toys"]}],["cafe",{"was_last":"bruno"}]]}
{"theme":"van","answer":{"crossings":[{"walker":"celeste","from":"jazz","to":"billiards"},{"walker":"ada","from":"jazz","to":"radios"},{"walker":"bruno","from":"tailor","to":"radios"},{"walker":"dov","from":"tailor","to":"garage"}],"van":{"column":18,"row":5}},"remarks":[["radios",{"nobody_entered":"jazz"}],["garage",{"left":["dov","tailor"]}],["billiards",{"just_before":["bruno","dov"]}],["jazz",{"left":["bruno","tailor"]}],["tailor",{"just_before":["celeste","ada"]}]]}
{"theme":"quarrel","answer":{"crossings":[{"walker":"ada","from":"metro","to":"dance"},{"walker":"celeste","from":"dance","to":"barber"},{"walker":"felix","from":"laundry","to":"noodles"},{"walker":"bruno","from":"barber","to":"pharmacy"},{"walker":"otto","from":"metro","to":"laundry"}]},"remarks":[["bakery",{"nobody_entered":"metro"}],["dance",{"just_before":["felix","bruno"]}],["metro",{"left":["celeste","dance"]}],["records",{"nobody_left":"pharmacy"}],["laundry",{"entered":["felix","noodles"]}]]}
{"theme":"crowd","answer":{"crossings":[{"walker":"dov","from":"florist","to":"baths"},{"walker":"celeste","from":"cafe","to":"hotel"},{"walker":"ada","from":"books","to":"florist"},{"walker":"bruno","from":"pawnshop","to":"books"}]},"remarks":[["cinema",{"left":["ada","books"]}],["florist",{"was_last":"bruno"}],["pawnshop",{"nobody_left":"hotel"}],["books",{"left":["dov","florist"]}],["toys",{"just_before":["ada","bruno"]}],["cafe",{"nobody_entered":"pawnshop"}]]}
{"theme":"child","answer":{"crossings":[{"walker":"bruno","from":"arcade","to":"diner"},{"walker":"ada","from":"jazz","to":"diner"},{"walker":"celeste","from":"diner","to":"fish"},{"walker":"pip","from":"tailor","to":"arcade"},{"walker":"dov","from":"arcade","to":"radios"}]},"remarks":[["jazz",{"nobody_left":"radios"}],["arcade",{"entered":["celeste","fish"]}],["radios",{"left":["ada","jazz"]}],["garage",{"entered":["pip","arcade"]}],["fish",{"same_end":["bruno","ada"]}]]}
{"theme":"van","answer":{"crossings":[{"walker":"celeste","from":"metro","to":"barber"},{"walker":"ada","from":"barber","to":"noodles"},{"walker":"dov","from":"noodles","to":"bakery"},{"walker":"bruno","from":"bakery","to":"dance"}],"van":{"column":5,"row":10}},"remarks":[["records",{"left":["celeste","metro"]}],["metro",{"entered":["ada","noodles"]}],["pharmacy",{"entered":["bruno","dance"]}],["barber",{"entered":["dov","bakery"]}]]}
{"theme":"quarrel","answer":{"crossings":[{"walker":"dov","from":"books","to":"pawnshop"},{"walker":"celeste","from":"books","to":"florist"},{"walker":"ada","from":"pawnshop","to":"baths"},{"walker":"felix","from":"books","to":"cinema"},{"walker":"otto","from":"books","to":"baths"}]},"remarks":[["florist",{"entered":["ada","baths"]}],["pawnshop",{"entered":["celeste","florist"]}],["cinema",{"earlier":["celeste","ada"]}],["books",{"left":["felix","books"]}],["baths",{"entered":["dov","pawnshop"]}],["toys",{"left":["otto","books"]}]]}
{"theme":"crowd","answer":{"crossings":[{"walker":"dov","from":"garage","to":"radios"},{"walker":"celeste","from":"tailor","to":"garage"},{"walker":"ada","from":"radios","to":"fish"},{"walker":"bruno","from":"arcade","to":"tailor"}]},"remarks":[["diner",{"left":["bruno","arcade"]}],["jazz",{"earlier":["dov","celeste"]}],["radios",{"entered":["celeste","garage"]}],["arcade",{"left":["dov","garage"]}],["billiards",{"nobody_left":"fish"}],["fish",{"just_before":["ada","bruno"]}]]}
{"theme":"child","answer":{"crossings":[{"walker":"bruno","from":"metro","to":"dance"},{"walker":"celeste","from":"dance","to":"barber"},{"walker":"pip","from":"pharmacy","to":"laundry"},{"walker":"ada","from":"bakery","to":"dance"},{"walker":"dov","from":"records","to":"pharmacy"}]},"remarks":[["metro",{"entered":["celeste","barber"]}],["records",{"left":["bruno","metro"]}],["noodles",{"entered":["ada","dance"]}],["laundry",{"just_before":["ada","dov"]}],["bakery",{"left":["pip","pharmacy"]}],["pharmacy",{"left":["dov","records"]}]]}
{"theme":"van","answer":{"crossings":[{"walker":"bruno","from":"cafe","to":"cinema"},{"walker":"dov","from":"cinema","to":"books"},{"walker":"celeste","from":"baths","to":"books"},{"walker":"ada","from":"baths","to":"florist"}],"van":{"column":4,"row":5}},"remarks":[["books",{"just_before":["dov","celeste"]}],["florist",{"nobody_left":"books"}],["hotel",{"entered":["ada","florist"]}],["toys",{"left":["dov","cinema"]}],["pawnshop",{"entered":["bruno","cinema"]}]]}
