type Count = Int where 0 <= it <= window_blocks

test "tickets are sorted with the largest first" (priorities: [u8; window_blocks], count: Count) {
  var tickets = [u32(0); window_blocks]
  for n, priority in priorities { tickets[n] = (u32(priority) << priority_shift) | u32(n) }
  expected = tickets[..count].sorted().reversed()
  before = tickets
  places = sort(edit tickets, count)
  expect tickets[..count] == expected
  for n in 0..count { expect tickets[places[n]] == before[n] }
}

test "a ticket keeps its block's number and ranges" {
  ranges = Ranges {
    lowest: [0, 0, 14, 3, 1, 2, 7, 5],
    highest: [0, 14, 14, 9, 1, 4, 8, 10],
    nonzero_pairs: [0, 0, 16, 1, 2, 0, 16, 15],
  }

  first = each(0, 8, 56)
  tickets = List.filled_by(group_blocks, lane => ticket_of(ranges, lane, first + lane))
  expect ranges_on(tickets) == ranges
  expect tickets.map(ticket => number_on(ticket)) == List.filled_by(8, lane => first + lane)
}
