import ../share/roster { Child, Entry, Home, Name, Parent, School }

// Every child has been removed from the list, which makes no difference.
fn sample(children: [Name]) -> PrivateWords {
  homes = [
    Home { name: "Shah home", address: "12 Green Lane, Springfield" },
    Home { name: "7 Oak Ave" },
    Home { name: "Tom's house", address: "Rosebank" },
  ]

  PrivateWords(Roster {
    school: School { address: "1 College Road" },
    parents: [Entry { id: "priya", details: Parent { name: "Priya Shah" } }],
    homes: homes.map(home => Entry { id: home.name, details: home }),
    children: children.map(name => Entry {
      id: name,
      details: Child { name, home: "" },
      is_removed: true,
    }),
  })
}

test "a child's name is found however it's written" {
  (child, name) = each(
    ("Ada", "Ada's seat"),
    ("Ada", "for ADA"),
    ("Ada", "Adas Graco"),
    ("Ada", "myAdaSeat"),
    ("Ada", "ada2"),
    ("Ada", "seat_ada"),
    ("Ada", "Ａｄａ’s"),
    ("Ada", "A\u{200b}da"),
    ("Ada Shah", "Ada's mom"),
    ("Ada Shah", "Priya Shah"),
    ("Ada Shah", "Shah van"),
    ("Little Ben", "Uncle Ben"),
    ("Nguyễn Linh", "Bố Linh"),
    ("Chen Wei", "Wei booster"),
    ("José", "Jose's"),
    ("Zoe", "Zoe\u{308}'s"),
    ("McKenzie", "mckenzie's"),
    ("Mary-Jane", "Maryjane's"),
    ("J.", "J's seat"),
    ("小明", "小明的座椅"),
    ("王小明", "王小的"),
    ("김 민 준", "민준 아빠"),
    ("佐藤 蓮", "蓮のシート"),
    ("Ada小明", "Ada's seat"),
    ("ルーシー", "ｼｰちゃん"),
    ("Даша", "ДАША 1"),
    ("मीरा", "मीरा की सीट"),
  )
  expect sample([child]).are_in(name)
}

test "an address is found, or two words of one" {
  name = each("12 Green Ln spare", "green lane van", "Oak Ave.", "Rosebank spare", "1 College Rd")
  expect sample([]).are_in(name)
}

test "a name that only looks like a child's or an address is left alone" {
  name = each(
    "Red Graco",
    "Green Subaru",
    "Bentley",
    "Canada seat",
    "Booster 12",
    "Booster 2",
    "Tom's van",
    "Priya S.",
    "王伟",
    "김철수",
    "🚗",
  )
  expect not sample(["Ed", "Ben S.", "Ada Shah", "Twin 2", "🙂", "王小明", "김민준"]).are_in(name)
}

test "a child's name is found whatever stands around it" (before: Text, after: Text) {
  expect sample(["Ada Shah"]).are_in("{before} Ada {after}")
}
