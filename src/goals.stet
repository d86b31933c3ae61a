// The breeder's goals: which traits matter, in which direction, and how much.
import ./sheet { Mistake, name_in }

pub table Want | sign: F64 {
  more         | 1.0
  less         | -1.0
}

// `position` is the trait's place among the header's traits. A weight is finite, and above zero.
pub data Goal { position: Size, want: Want, weight: F64 }

pub fn parse(text: Str, traits: [Text]) -> List<Goal> {
  // Each goal is about one of the trial's traits, and no trait has two.
  claim if succeeds {
    every j, goal in result {
      goal.position < traits.size
        and goal.weight > 0.0
        and every i in 0..j { result[i].position != goal.position }
    }
  }

  var reader = sheet.open(text), goals = List<Goal>()
  header_line = reader.line
  trait_at = sheet.required_column(reader, "trait")
  want_at = sheet.required_column(reader, "want")
  weight_at = sheet.required_column(reader, "weight")
  while sheet.next_row(edit reader) {
    line = reader.line
    name = name_in(reader.row[trait_at])
    position = traits.find(name)
      else fail Mistake { line, message: "the trial has no trait called {name}" }
    if goals.any(goal => goal.position == position) {
      fail Mistake { line, message: "{name} already has a goal" }
    }

    want = Want.from_name(name_in(reader.row[want_at]).lower_ascii())
      else fail Mistake { line, message: "want should be more or less" }
    weight = parse_weight(reader.row[weight_at].trim())
      else fail Mistake { line, message: "the weight should be a number above zero" }
    goals.push(Goal { position, want, weight })
  }

  if goals.is_empty() {
    fail Mistake { line: header_line, message: "there are no goals below the header" }
  }

  goals
}

fn parse_weight(cell: Str) -> F64? {
  weight = try cell.to_float()
  if weight > 0.0 { weight } else { none }
}
