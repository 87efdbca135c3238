// Writes a filled bracket on one line, such as (((A F) C) ((B E) D)).
import ./bracket { left_size }
import ./sites
import ./swarm { Site }

// Brackets that differ only by swaps are written alike.
pub fn written(seats: [Site]) -> Text {
  require seats.size > 0

  if seats.size == 1 { return sites.initial(seats[0]) }
  left = seats[..left_size(seats.size)]
  right = seats[left.size..]

  // The left side is never the smaller, and sites are numbered in alphabetical order.
  is_left_first = left.size > right.size or left.any(site => right.all(rival => site < rival))
  (first, second) = if is_left_first { (left, right) } else { (right, left) }
  "({written(first)} {written(second)})"
}
