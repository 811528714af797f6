import ./examples { Lookalikes, daily, rivalry_among }

test "a name that can't be spelled in tiles is replaced by a number" {
  rivalry = Rivalry { ..daily("AB"), names: ["Zoë", "李雷", "Bo 🎉", "🎉"] }
  expect tiled_name(rivalry, 0) == "Zoë" and tiled_name(rivalry, 1) == "Rival 2"
  expect tiled_name(rivalry, 2) == "Bo" and tiled_name(rivalry, 3) == "Rival 4"
}

fn appearing(names: Str) -> Text {
  rivalry = Rivalry { ..daily("A"), names: names.split('|').map(name => "{name}") }
  names_of(rivalry).map(name => name.in_full()).join("|")
}

test appearing {
  "Ann|Bo|Team 🔥"                     => "Ann|Bo|Team"
  "Thị|Thí|Thi|Thi 🎉"                 => "Thị #1|Thí|Thi #3|Thi #4"
  "A 🔥 B|A B"                         => "A  B #1|A B #2"
  "李雷|rival 1|韩梅梅"                => "Rival 1 #1|rival 1 #2|Rival 3"
  "Team|Team 💧|Team #2|Team #3"       => "Team #1|Team #2|Team #2 #3|Team #3"
  "Team #3 #2|team #3|Team 🔥|Team 💧" => "Team #3 #2 #1|team #3 #2|Team #3|Team #4"
}

test "a name that matches one that was cut and numbered is numbered too" {
  names = names_of(Rivalry {
    ..daily("A"),
    names: ["Manchester United", "Manchester City", "Manchest… #2", "Bo"],
  })

  expect told_apart(names, 191.2).map(name => cut_to_fit(name.text, 191.2, name.number()))
    == ["Mancheste… #1", "Manchest… #2", "Manchest… #3", "Bo"]
}

// Numbers all who match another, until nobody does.
fn slowly_numbered(take names: List<Name>, max_width: F64) -> List<Name> {
  loop {
    looks = names.map(name => look_of(cut_to_fit(name.text, max_width, name.number())))
    if Set.of(looks).size == looks.size { return names }
    for i, look in looks {
      if looks.count(other => other == look) > 1 { names[i].is_numbered = true }
    }
  }
}

test "just the names that match another get numbers" (lookalikes: Lookalikes) {
  names = names_of(rivalry_among(lookalikes))
  expect names == slowly_numbered(names.map(name => Name { ..name, is_numbered: false }), 10_000)

  max_width = each(150.0, 191.2, 247.5)
  expect told_apart(names, max_width) == slowly_numbered(names, max_width)
}
