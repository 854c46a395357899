import ./errors { Measured, measured }
import ./model
import ./quantizer { Width }
import ./signals/shapes { Shape, signal }

fn menu_of<size>(block: Measured, ceiling: Capped = max_ceiling) -> Menu<size> {
  var listed = blank<size>()
  listed.fill(block.strips, block.lane, block.ranges.rows_in(block.lane), ceiling)
  listed
}

test "some of a pulse's pairs can have slots, though they all have the same error" {
  // Six pairs clip, and each of those comes back 1,023 lower in both samples.
  samples = List.filled_by(32, at => if at / 2 < 6 { i16(32767) } else { i16(at % 7) })
  listed = menu_of<8>(measured(samples, 6))
  for spikes in 0..6 {
    expect listed.error(1, spikes) == u32((6 - spikes) * 2 * 1023 * 1023)
  }

  expect listed.item(1, 5).spikes.count_ones() == 5

  // With six slots, the split would do nothing.
  expect listed.error(0, 6) == 0 and listed.error(1, 6) is none and listed.error(0, 7) is none
}

type Scale = Int where 0 <= it <= 30

test "a short block's menu has each error that's under its ceiling and needs all of its bits" (
  shape: Shape,
  seed: Int,
  width: Width,
  lane: Lane,
  scale: Scale,
) {
  samples = signal(shape, 5, seed)
  ceiling = max_ceiling >> scale
  listed = menu_of<8>(measured(samples, width, lane, signal(shape, 128, ~seed)), u32(ceiling))

  // least[1 + splits][1 + spikes] is for at most so many.
  var least = [[ceiling; 9]; 5]
  for splits in 0..32 by 2 {
    for spikes in 0..32 {
      error = model.error_with(samples, width, u16(splits), u16(spikes))
      for edit row in least[1 + splits.count_ones()..] {
        for edit cell in row[1 + spikes.count_ones()..] { cell = min(cell, error) }
      }
    }
  }

  // The model that spare_bits.tests relies on has to agree with trying every choice too.
  modeled = model.best_errors_by_count(samples, width)
  for splits in 0..=max_splits {
    for spikes in 0..8 {
      error = least[1 + splits][1 + spikes]
      expect error == min(modeled[splits][spikes], ceiling)

      is_listed = error < least[splits][1 + spikes] and error < least[1 + splits][spikes]
      expect listed.error(splits, spikes) == if is_listed { u32(error) } else { none }
    }
  }
}

test "an item has the splits, the spikes and the error that it's listed with" (
  shape: Shape,
  seed: Int,
  width: Width,
  lane: Lane,
) {
  samples = signal(shape, block_pairs, seed)
  block = measured(samples, width, lane, signal(shape, 128, ~seed))
  listed = menu_of<block_pairs>(block)
  for splits in 0..=max_splits {
    for spikes in 0..block_pairs {
      listed_error = listed.error(splits, spikes) else continue
      item = listed.item(splits, spikes)
      expect item.splits.count_ones() == splits and item.spikes.count_ones() == spikes

      var error = 0, exponent = 0
      for pair in reverse 0..block_pairs {
        if pair == 15 or (item.splits >> (pair + 1)) & 1 == 1 {
          exponent = block.ranges.lowest[lane] + Int((item.last_rows >> (4 * pair)) & 15)
        }

        if (item.spikes >> pair) & 1 == 0 {
          error += model.pair_error(samples, pair, width, exponent)
        }
      }

      expect error == listed_error and error == item.error
    }
  }
}
