// Lists a block's best choice for each number of splits, up to three, and of spikes.

import ./block { Layout, block_pairs, spike_bits, split_bits }
import ./errors { Errors }
import ./quantizer { Width }
import ./search { Choice }

// `table[pairs][spikes]` is the least error of the first so many pairs, with at most that many
// spikes.
type Table = [[Int; block_pairs]; block_pairs + 1]

const impossible = 1 << 50

// Returns the table for choices whose last run has these errors. `earlier` is for what may come
// before that run.
fn ending_with(errors: [u32; block_pairs], earlier: Table) -> Table {
  var table = [[0; block_pairs]; block_pairs + 1]
  for pair, error in errors {
    var as_spike = impossible
    for spikes in 0..block_pairs {
      before = min(table[pair][spikes], earlier[pair][spikes])
      table[pair + 1][spikes] = min(before + error, as_spike)
      as_spike = before
    }
  }

  table
}

// Leaves out the choices that would be as good with a split or a spike fewer, and those that the
// package has no room for, whose errors are 2^31 - 1 or more.
pub fn choices(errors: Errors, width: Width, max_spikes: Int) -> List<Choice> {
  // There's a table for at most each number of runs.
  var tables: List<Table> = [[[impossible; block_pairs]; block_pairs + 1]], found = List<Choice>()
  for splits in 0..=3 {
    var least = [[impossible; block_pairs]; block_pairs + 1]
    for exponent in errors.lowest..=errors.highest {
      for pair, row in ending_with(errors.rows[exponent], tables[splits]) {
        for spikes, error in row { least[pair][spikes] = min(least[pair][spikes], error) }
      }
    }

    tables.push(least)
    for spikes in 0..=max_spikes {
      error = least[block_pairs][spikes]
      if error >= min(tables[splits][block_pairs][spikes], (1 << 31) - 1) { continue }
      if spikes > 0 and error == least[block_pairs][spikes - 1] { continue }
      bits = split_bits * splits + spike_bits(width) * spikes
      found.push(Choice { error, bits, listed: layout_of(errors, tables, spikes) })
    }
  }

  found
}

// Works back from the last pair. A tie goes to the lowest exponent, to no spike and to no split.
fn layout_of(errors: Errors, tables: [Table], all_spikes: Int) -> Layout {
  var layout = Layout {}, end = block_pairs, spikes = all_spikes, runs = tables.size - 1
  while end > 0 {
    earlier = tables[runs - 1]
    var exponent = errors.lowest, own = ending_with(errors.rows[exponent], earlier)
    while own[end][spikes] != tables[runs][end][spikes] {
      exponent += 1
      own = ending_with(errors.rows[exponent], earlier)
    }

    loop {
      end -= 1
      rounded = min(own[end][spikes], earlier[end][spikes]) + errors.rows[exponent][end]
      if rounded > own[end + 1][spikes] {
        layout.spikes |= u16(1) << end
        spikes -= 1
      }

      if end == 0 or earlier[end][spikes] < own[end][spikes] { break }
    }

    layout.exponents[end] = exponent
    if end > 0 { layout.splits |= u16(1) << end }
    runs -= 1
  }

  layout
}
