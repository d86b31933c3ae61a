// Turns results into the tables that the breeder reads.
import ./results { Fit }
import ./tables { Format, Notation, render }

fn status(fit: Fit) -> Text {
  match fit.outcome {
    :settled(_) => "settled"
    :unsettled(obstacle) => "not settled: {obstacle.explanation}"
  }
}

pub fn traits(names: [Text], fits: [Fit], format: Format) -> Text {
  var rows: List<List<Text>> = [["trait", "plots", "average", "repeatability", "fit"]]
  for at, fit in fits {
    (average, repeatability) = match fit.outcome {
      :settled(found) =>
        (Notation(found.plot_spread).show(found.average), found.repeatability.to_fixed(2))
      :unsettled(_) => (format.blank(), format.blank())
    }

    rows.push([names[at], "{fit.plots}", average, repeatability, status(fit)])
  }

  render(rows, [:left, :right, :right, :right], format)
}
