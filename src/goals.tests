const trait_names: List<Text> = ["yield", "oil", "mildew"]

fn refusal(rows: Str) -> Text {
  _ = parse("trait,want,weight\n{rows}", trait_names) catch e { return "{e.line}: {e.message}" }
  "accepted"
}

test "goals name their traits, and other columns are ignored" {
  expect parse("Weight,trait,want,why\n0.5, mildew ,Less,sprays\n2,yield,more,\n", trait_names) == [
    Goal { position: 2, want: :less, weight: 0.5 },
    Goal { position: 0, want: :more, weight: 2.0 },
  ]
}

test "a bad goal is refused" {
  expect refusal("") == "1: there are no goals below the header"
  expect refusal("taste,more,1") == "2: the trial has no trait called taste"
  expect refusal("oil,more,1\noil,less,1") == "3: oil already has a goal"
  expect refusal("oil,lots,1") == "2: want should be more or less"
  weight = each("0", "-1", "", "inf", "1e999")
  expect refusal("oil,more,{weight}") == "2: the weight should be a number above zero"
}
