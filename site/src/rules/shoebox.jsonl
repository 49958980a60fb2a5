{"theme":"crowd","answer":{"crossings":[{"walker":"bruno","from":"toys","to":"baths"},{"walker":"ada","from":"books","to":"cinema"},{"walker":"dov","from":"pawnshop","to":"baths"},{"walker":"celeste","from":"cinema","to":"cafe"}]},"remarks":[["cafe",{"entered":["ada","cinema"]}],["pawnshop",{"same_end":["bruno","dov"]}],["baths",{"was_last":"celeste"}],["cinema",{"just_before":["ada","dov"]}],["toys",{"left":["celeste","cinema"]}]]}
{"theme":"child","answer":{"crossings":[{"walker":"bruno","from":"garage","to":"tailor"},{"walker":"ada","from":"tailor","to":"arcade"},{"walker":"pip","from":"radios","to":"arcade"},{"walker":"celeste","from":"radios","to":"jazz"}]},"remarks":[["billiards",{"entered":["ada","arcade"]}],["fish",{"nobody_entered":"radios"}],["garage",{"entered":["bruno","tailor"]}]]}
{"theme":"van","answer":{"crossings":[{"walker":"dov","from":"barber","to":"pharmacy"},{"walker":"bruno","from":"pharmacy","to":"records"},{"walker":"ada","from":"records","to":"metro"},{"walker":"celeste","from":"noodles","to":"records"}],"van":{"column":10,"row":4}},"remarks":[["records",{"entered":["ada","metro"]}],["dance",{"was_last":"celeste"}],["noodles",{"same_end":["bruno","celeste"]}],["metro",{"left":["dov","barber"]}]]}
{"theme":"quarrel","answer":{"crossings":[{"walker":"ada","from":"hotel","to":"cafe"},{"walker":"dov","from":"hotel","to":"baths"},{"walker":"felix","from":"florist","to":"baths"},{"walker":"otto","from":"cinema","to":"pawnshop"}]},"remarks":[["toys",{"nobody_entered":"hotel"}],["books",{"nobody_left":"baths"}],["cinema",{"just_before":["ada","dov"]}],["cafe",{"nobody_left":"pawnshop"}]]}
{"theme":"crowd","answer":{"crossings":[{"walker":"bruno","from":"diner","to":"arcade"},{"walker":"celeste","from":"jazz","to":"diner"},{"walker":"dov","from":"garage","to":"jazz"},{"walker":"ada","from":"garage","to":"billiards"}]},"remarks":[["fish",{"entered":["celeste","diner"]}],["arcade",{"never_used":["bruno","jazz"]}],["radios",{"left":["bruno","diner"]}],["garage",{"nobody_entered":"garage"}],["tailor",{"never_used":["dov","billiards"]}],["diner",{"just_before":["dov","ada"]}]]}
{"theme":"child","answer":{"crossings":[{"walker":"ada","from":"records","to":"metro"},{"walker":"bruno","from":"barber","to":"metro"},{"walker":"celeste","from":"pharmacy","to":"records"},{"walker":"pip","from":"barber","to":"dance"}]},"remarks":[["bakery",{"entered":["bruno","metro"]}],["barber",{"just_before":["bruno","celeste"]}],["noodles",{"nobody_entered":"barber"}],["dance",{"nobody_entered":"pharmacy"}],["laundry",{"entered":["ada","metro"]}],["pharmacy",{"earlier":["ada","celeste"]}]]}
{"theme":"van","answer":{"crossings":[{"walker":"dov","from":"cafe","to":"cinema"},{"walker":"celeste","from":"toys","to":"cinema"},{"walker":"bruno","from":"cinema","to":"pawnshop"},{"walker":"ada","from":"pawnshop","to":"books"}],"van":{"column":4,"row":9}},"remarks":[["cinema",{"entered":["ada","books"]}],["florist",{"earlier":["dov","celeste"]}],["pawnshop",{"left":["celeste","toys"]}],["baths",{"entered":["dov","cinema"]}],["toys",{"left":["bruno","cinema"]}]]}
{"theme":"quarrel","answer":{"crossings":[{"walker":"celeste","from":"tailor","to":"fish"},{"walker":"dov","from":"fish","to":"billiards"},{"walker":"felix","from":"arcade","to":"tailor"},{"walker":"otto","from":"garage","to":"jazz"}]},"remarks":[["billiards",{"left":["otto","garage"]}],["garage",{"just_before":["dov","felix"]}],["diner",{"entered":["felix","tailor"]}],["arcade",{"entered":["celeste","fish"]}],["fish",{"entered":["dov","billiards"]}]]}
{"theme":"crowd","answer":{"crossings":[{"walker":"dov","from":"bakery","to":"dance"},{"walker":"ada","from":"pharmacy","to":"bakery"},{"walker":"bruno","from":"dance","to":"metro"},{"walker":"celeste","from":"dance","to":"records"}]},"remarks":[["noodles",{"entered":["bruno","metro"]}],["laundry",{"left":["dov","bakery"]}],["dance",{"left":["celeste","dance"]}],["barber",{"entered":["ada","bakery"]}],["records",{"just_before":["dov","ada"]}],["pharmacy",{"was_last":"celeste"}]]}
{"theme":"child","answer":{"crossings":[{"walker":"celeste","from":"pawnshop","to":"hotel"},{"walker":"bruno","from":"hotel","to":"toys"},{"walker":"pip","from":"cinema","to":"pawnshop"},{"walker":"dov","from":"baths","to":"pawnshop"}]},"remarks":[["toys",{"same_end":["dov","pip"]}],["hotel",{"left":["bruno","hotel"]}],["florist",{"earlier":["celeste","bruno"]}],["pawnshop",{"entered":["celeste","hotel"]}]]}
{"theme":"van","answer":{"crossings":[{"walker":"dov","from":"arcade","to":"billiards"},{"walker":"ada","from":"radios","to":"arcade"},{"walker":"bruno","from":"garage","to":"billiards"},{"walker":"celeste","from":"garage","to":"jazz"}],"van":{"column":10,"row":5}},"remarks":[["jazz",{"was_last":"celeste"}],["fish",{"nobody_entered":"garage"}],["diner",{"never_used":["bruno","arcade"]}],["billiards",{"same_end":["dov","bruno"]}],["tailor",{"nobody_entered":"radios"}],["garage",{"just_before":["bruno","celeste"]}]]}
{"theme":"quarrel","answer":{"crossings":[{"walker":"ada","from":"bakery","to":"pharmacy"},{"walker":"felix","from":"metro","to":"pharmacy"},{"walker":"otto","from":"noodles","to":"records"},{"walker":"dov","from":"noodles","to":"laundry"}]},"remarks":[["records",{"same_end":["ada","felix"]}],["dance",{"nobody_entered":"noodles"}]]}
{"theme":"crowd","answer":{"crossings":[{"walker":"ada","from":"baths","to":"books"},{"walker":"dov","from":"baths","to":"pawnshop"},{"walker":"celeste","from":"cinema","to":"pawnshop"},{"walker":"bruno","from":"hotel","to":"pawnshop"}]},"remarks":[["florist",{"entered":["ada","books"]}],["pawnshop",{"same_end":["dov","bruno"]}],["hotel",{"just_before":["celeste","bruno"]}],["cinema",{"left":["celeste","cinema"]}]]}
{"theme":"child","answer":{"crossings":[{"walker":"dov","from":"arcade","to":"diner"},{"walker":"bruno","from":"jazz","to":"diner"},{"walker":"celeste","from":"jazz","to":"radios"},{"walker":"ada","from":"billiards","to":"fish"},{"walker":"pip","from":"diner","to":"tailor"}]},"remarks":[["arcade",{"entered":["celeste","radios"]}],["garage",{"same_end":["dov","bruno"]}],["radios",{"entered":["pip","tailor"]}],["diner",{"left":["ada","billiards"]}],["billiards",{"left":["bruno","jazz"]}]]}
{"theme":"van","answer":{"crossings":[{"walker":"ada","from":"records","to":"dance"},{"walker":"bruno","from":"pharmacy","to":"records"},{"walker":"celeste","from":"dance","to":"metro"},{"walker":"dov","from":"dance","to":"bakery"}],"van":{"column":18,"row":8}},"remarks":[["laundry",{"entered":["celeste","metro"]}],["pharmacy",{"just_before":["ada","bruno"]}],["noodles",{"entered":["dov","bakery"]}],["dance",{"entered":["bruno","records"]}],["records",{"left":["ada","records"]}]]}
{"theme":"quarrel","answer":{"crossings":[{"walker":"dov","from":"cafe","to":"pawnshop"},{"walker":"felix","from":"pawnshop","to":"books"},{"walker":"celeste","from":"baths","to":"pawnshop"},{"walker":"otto","from":"books","to":"florist"},{"walker":"bruno","from":"florist","to":"toys"}]},"remarks":[["pawnshop",{"left":["bruno","florist"]}],["cafe",{"just_before":["felix","celeste"]}],["toys",{"entered":["otto","florist"]}],["cinema",{"same_end":["celeste","dov"]}],["baths",{"entered":["felix","books"]}]]}
{"theme":"crowd","answer":{"crossings":[{"walker":"dov","from":"radios","to":"fish"},{"walker":"bruno","from":"billiards","to":"arcade"},{"walker":"celeste","from":"tailor","to":"garage"},{"walker":"ada","from":"garage","to":"jazz"}]},"remarks":[["jazz",{"nobody_entered":"radios"}],["tailor",{"entered":["bruno","arcade"]}],["diner",{"earlier":["celeste","ada"]}],["arcade",{"entered":["celeste","garage"]}],["billiards",{"nobody_left":"jazz"}]]}
{"theme":"child","answer":{"crossings":[{"walker":"ada","from":"bakery","to":"pharmacy"},{"walker":"bruno","from":"dance","to":"bakery"},{"walker":"dov","from":"noodles","to":"bakery"},{"walker":"pip","from":"metro","to":"laundry"},{"walker":"celeste","from":"records","to":"noodles"}]},"remarks":[["metro",{"just_before":["bruno","dov"]}],["laundry",{"nobody_entered":"dance"}],["noodles",{"left":["dov","noodles"]}],["dance",{"nobody_entered":"records"}],["barber",{"entered":["ada","pharmacy"]}],["bakery",{"nobody_left":"laundry"}]]}
{"theme":"van","answer":{"crossings":[{"walker":"dov","from":"pawnshop","to":"cafe"},{"walker":"ada","from":"pawnshop","to":"baths"},{"walker":"bruno","from":"pawnshop","to":"cinema"},{"walker":"celeste","from":"cinema","to":"toys"}],"van":{"column":18,"row":8}},"remarks":[["toys",{"earlier":["ada","bruno"]}],["cinema",{"was_first":"dov"}],["pawnshop",{"left":["celeste","cinema"]}],["hotel",{"entered":["bruno","cinema"]}],["florist",{"nobody_entered":"pawnshop"}]]}
{"theme":"quarrel","answer":{"crossings":[{"walker":"celeste","from":"diner","to":"tailor"},{"walker":"felix","from":"radios","to":"jazz"},{"walker":"dov","from":"billiards","to":"fish"},{"walker":"otto","from":"billiards","to":"arcade"},{"walker":"bruno","from":"garage","to":"tailor"}]},"remarks":[["tailor",{"was_first":"celeste"}],["fish",{"entered":["bruno","tailor"]}],["garage",{"nobody_entered":"billiards"}],["billiards",{"nobody_left":"jazz"}],["arcade",{"nobody_left":"tailor"}]]}
{"theme":"crowd","answer":{"crossings":[{"walker":"dov","from":"metro","to":"dance"},{"walker":"bruno","from":"laundry","to":"metro"},{"walker":"ada","from":"barber","to":"dance"},{"walker":"celeste","from":"pharmacy","to":"bakery"}]},"remarks":[["metro",{"nobody_left":"bakery"}],["laundry",{"left":["bruno","laundry"]}],["barber",{"same_end":["dov","ada"]}],["records",{"just_before":["bruno","ada"]}]]}
{"theme":"child","answer":{"crossings":[{"walker":"dov","from":"pawnshop","to":"hotel"},{"walker":"bruno","from":"baths","to":"pawnshop"},{"walker":"ada","from":"baths","to":"toys"},{"walker":"pip","from":"cinema","to":"cafe"},{"walker":"celeste","from":"cinema","to":"books"}]},"remarks":[["toys",{"left":["celeste","cinema"]}],["cafe",{"left":["bruno","baths"]}],["pawnshop",{"left":["dov","pawnshop"]}],["florist",{"entered":["ada","toys"]}],["cinema",{"entered":["pip","cafe"]}]]}
{"theme":"van","answer":{"crossings":[{"walker":"ada","from":"billiards","to":"jazz"},{"walker":"dov","from":"tailor","to":"fish"},{"walker":"celeste","from":"radios","to":"tailor"},{"walker":"bruno","from":"tailor","to":"garage"}],"van":{"column":18,"row":7}},"remarks":[["diner",{"just_before":["dov","celeste"]}],["garage",{"left":["ada","billiards"]}],["arcade",{"left":["celeste","radios"]}],["jazz",{"left":["dov","tailor"]}],["radios",{"entered":["bruno","garage"]}]]}
{"theme":"quarrel","answer":{"crossings":[{"walker":"bruno","from":"laundry","to":"pharmacy"},{"walker":"felix","from":"metro","to":"laundry"},{"walker":"celeste","from":"noodles","to":"laundry"},{"walker":"otto","from":"pharmacy","to":"records"},{"walker":"ada","from":"barber","to":"pharmacy"}]},"remarks":[["noodles",{"earlier":["celeste","otto"]}],["laundry",{"same_end":["celeste","felix"]}],["records",{"entered":["bruno","pharmacy"]}],["metro",{"left":["otto","pharmacy"]}],["pharmacy",{"left":["ada","barber"]}]]}
{"theme":"crowd","answer":{"crossings":[{"walker":"dov","from":"florist","to":"baths"},{"walker":"celeste","from":"cafe","to":"hotel"},{"walker":"ada","from":"books","to":"florist"},{"walker":"bruno","from":"pawnshop","to":"books"}]},"remarks":[["cinema",{"left":["ada","books"]}],["florist",{"was_last":"bruno"}],["pawnshop",{"nobody_left":"hotel"}],["books",{"left":["dov","florist"]}],["toys",{"just_before":["ada","bruno"]}],["cafe",{"nobody_entered":"pawnshop"}]]}
{"theme":"child","answer":{"crossings":[{"walker":"celeste","from":"radios","to":"tailor"},{"walker":"dov","from":"garage","to":"tailor"},{"walker":"bruno","from":"arcade","to":"radios"},{"walker":"ada","from":"jazz","to":"radios"},{"walker":"pip","from":"billiards","to":"garage"}]},"remarks":[["arcade",{"left":["pip","billiards"]}],["tailor",{"nobody_left":"tailor"}],["radios",{"just_before":["dov","bruno"]}],["diner",{"same_end":["bruno","ada"]}],["billiards",{"just_before":["ada","pip"]}],["garage",{"left":["ada","jazz"]}]]}
{"theme":"van","answer":{"crossings":[{"walker":"celeste","from":"bakery","to":"pharmacy"},{"walker":"bruno","from":"barber","to":"pharmacy"},{"walker":"ada","from":"barber","to":"noodles"},{"walker":"dov","from":"bakery","to":"dance"}],"van":{"column":7,"row":9}},"remarks":[["dance",{"nobody_entered":"barber"}],["noodles",{"left":["celeste","bakery"]}],["barber",{"left":["dov","bakery"]}],["laundry",{"earlier":["bruno","dov"]}],["bakery",{"just_before":["bruno","ada"]}]]}
{"theme":"quarrel","answer":{"crossings":[{"walker":"ada","from":"pawnshop","to":"cafe"},{"walker":"felix","from":"florist","to":"books"},{"walker":"dov","from":"baths","to":"florist"},{"walker":"otto","from":"hotel","to":"books"},{"walker":"celeste","from":"cinema","to":"toys"}]},"remarks":[["baths",{"entered":["ada","cafe"]}],["toys",{"earlier":["dov","otto"]}],["florist",{"entered":["dov","florist"]}],["hotel",{"entered":["celeste","toys"]}],["cafe",{"left":["felix","florist"]}],["pawnshop",{"nobody_entered":"hotel"}]]}
{"theme":"crowd","answer":{"crossings":[{"walker":"dov","from":"garage","to":"radios"},{"walker":"celeste","from":"tailor","to":"garage"},{"walker":"ada","from":"radios","to":"fish"},{"walker":"bruno","from":"arcade","to":"tailor"}]},"remarks":[["diner",{"left":["bruno","arcade"]}],["jazz",{"earlier":["dov","celeste"]}],["radios",{"entered":["celeste","garage"]}],["arcade",{"left":["dov","garage"]}],["billiards",{"nobody_left":"fish"}],["fish",{"just_before":["ada","bruno"]}]]}
{"theme":"child","answer":{"crossings":[{"walker":"celeste","from":"bakery","to":"pharmacy"},{"walker":"bruno","from":"bakery","to":"laundry"},{"walker":"dov","from":"barber","to":"laundry"},{"walker":"ada","from":"dance","to":"bakery"},{"walker":"pip","from":"noodles","to":"records"}]},"remarks":[["records",{"left":["pip","noodles"]}],["bakery",{"earlier":["ada","pip"]}],["noodles",{"left":["bruno","bakery"]}],["pharmacy",{"earlier":["celeste","bruno"]}],["metro",{"left":["ada","dance"]}],["laundry",{"nobody_left":"laundry"}],["barber",{"earlier":["dov","ada"]}],["dance",{"nobody_left":"pharmacy"}]]}
{"theme":"van","answer":{"crossings":[{"walker":"bruno","from":"cafe","to":"cinema"},{"walker":"ada","from":"cinema","to":"toys"},{"walker":"dov","from":"hotel","to":"cafe"},{"walker":"celeste","from":"cafe","to":"pawnshop"}],"van":{"column":4,"row":11}},"remarks":[["cinema",{"left":["dov","hotel"]}],["pawnshop",{"left":["bruno","cafe"]}],["florist",{"nobody_left":"pawnshop"}],["cafe",{"just_before":["bruno","ada"]}],["hotel",{"left":["ada","cinema"]}],["toys",{"was_last":"celeste"}]]}
