// The breeder's field book: a row for each plot, and a column for each trait.
part builder

import ./header { Header }
import ./lanes { width }
import ./measurements { Measurements }
import ./row_rules { Register, Rows }
import ./sheet { Mistake }

pub data Plot { variety: Size, block: Size, year: Size }

// One variety on one spot of ground, which has at most one plot in each year.
pub data Hill { variety: Size, block: Size }

// Varieties, blocks, years and hills are numbered in the order in which they first appear. The
// traits are the ones that were asked for, in that order.
pub type Trial {
  pub readonly traits: List<Text>,
  pub readonly varieties: List<Text>,
  pub readonly blocks: List<Text>,
  pub readonly years: List<Text>,
  pub readonly plots: List<Plot>,
  pub readonly hills: List<Hill>,
  pub readonly hill_of: List<Size>,  // by plot, if the trial has hills
  pub readonly measurements: Measurements,
}
  claim every plot in @plots { plot.block < @blocks.size }

pub fn Trial.has_hills(self) -> Bool { not @hills.is_empty() }

pub fn Trial.group_count(self) -> Size { @traits.size.ceil_div(width) }

pub fn Trial.traits_in(self, group: Size) -> [Text] { @traits.chunk_up_to(group, width) }
