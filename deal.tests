import random

// The nth of these is picked as `:listed(0, n)`.
fn offers_of(changes: [Change]) -> Offers<8> {
  var offers = only_held<8>()
  for n, change in changes { offers.add(Offer { pick: :listed(0, u8(n)), change }) }
  offers
}

fn swaps_of(changes: [Change]) -> Swaps {
  var swaps = Swaps()
  for change in changes { swaps.add(change) }
  swaps
}

test "blocks give up bits for one that has a better use for them" {
  buyer = offers_of([Change { bits: 26, error: -100 }])
  seller = offers_of([Change { bits: -10, error: 40 }])
  swaps = swaps_of([Change { bits: -20, error: 70 }, Change { bits: -10, error: 50 }])
  expect best_deal<8>(buyer, seller, swaps, 26) == Deal { picks: [:listed(0, 0), :held], swaps: 0 }
  expect best_deal<8>(buyer, seller, swaps, 6)
    == Deal { picks: [:listed(0, 0), :held], swaps: 0b01 }
  expect best_deal<8>(buyer, seller, swaps, 16)
    == Deal { picks: [:listed(0, 0), :listed(0, 0)], swaps: 0 }
  expect best_deal<8>(buyer, seller, swaps, 4) is none
}

// Even four of these stay within a table's reach.
fn any_changes(edit rng: random.Rng) -> List<Change> {
  List.filled_by(rng.below(5), _ => Change {
    bits: 2 * rng.below(31) - 30,
    error: rng.below(200) - 100,
  })
}

// Returns the bits and the error that a deal adds.
fn total_of(deal: Deal, offered: [List<Change>; 2], swaps: [Change]) -> (Int, Int) {
  var made = List<Change>()
  for n, pick in deal.picks {
    if pick is :listed(_, item) { made.push(offered[n][item]) }
  }

  for n, swap in swaps {
    if (deal.swaps >> n) & 1 == 1 { made.push(swap) }
  }

  (made.sum(change => Int(change.bits)), made.sum(change => Int(change.error)))
}

test "a deal fits, and no other that fits removes more error" (seed: Int) {
  var rng = random.new(seed)
  offered = [any_changes(edit rng), any_changes(edit rng)]
  (swaps, spare) = (any_changes(edit rng), rng.below(200) >> rng.below(5))
  (buyer, seller) = (offers_of(offered[0]), offers_of(offered[1]))

  var least = 0
  for first in buyer.items[..buyer.count] {
    for second in seller.items[..seller.count] {
      for mask in 0..1 << swaps.size {
        (bits, error) =
          total_of(Deal { picks: [first.pick, second.pick], swaps: u16(mask) }, offered, swaps)
        if bits <= spare { least = min(least, error) }
      }
    }
  }

  found = best_deal<8>(buyer, seller, swaps_of(swaps), spare)
  expect (found is none) == (least == 0)
  if found is some(deal) {
    (bits, error) = total_of(deal, offered, swaps)
    expect bits <= spare and error == least
  }
}

test "the most swaps, with the largest errors, fit a table's words" {
  swaps = swaps_of(List.filled(max_swaps + 1, Change { bits: 2, error: -(1 << 41) }))
  expect best_deal<8>(offers_of([]), offers_of([]), swaps, 1 << 59)?.swaps == 0xffff
}
