// Finds the items of a list that are surely in the right order.

// Says for each number whether it's in every one of the longest strictly rising subsequences.
// So as few as possible are left out, and where there's a choice of which, all of those are.
pub fn surely_in_order(numbers: [Int]) -> List<Bool> {
  ending_here = rising_lengths(numbers)
  starting_here = rising_lengths(numbers.reversed().map(number => -number)).reversed()
  longest = ending_here.max() else return []
  is_on_longest =
    List.filled_by(numbers.size, i => ending_here[i] + starting_here[i] - 1 == longest)

  var choices = List.filled(longest + 1, 0)  // for each position in such a subsequence
  for i, position in ending_here {
    if is_on_longest[i] { choices[position] += 1 }
  }

  List.filled_by(numbers.size, i => is_on_longest[i] and choices[ending_here[i]] == 1)
}

// For each number, the length of the longest strictly rising subsequence that ends with it.
fn rising_lengths(numbers: [Int]) -> List<Int> {
  var lengths = List<Int>(), lowest_ends = List<Int>()
  for number in numbers {
    shorter = lowest_ends.partition_point(end => end < number)
    if shorter == lowest_ends.size {
      lowest_ends.push(number)
    } else {
      lowest_ends[shorter] = number
    }

    lengths.push(shorter + 1)
  }

  lengths
}

expect surely_in_order([1, 9, 2, 3]) == [true, false, true, true]
expect surely_in_order([1, 3, 2, 4]) == [true, false, false, true]

test "agrees with trying every subsequence" (drawn: List<u8>) {
  numbers = drawn.first_items(7).map(number => Int(number) % 6)
  var best = List<List<Int>>()
  for subset in 0..1 << numbers.size {
    chosen = List.filled_by(numbers.size, i => i).filter(i => ((subset >> i) & 1) == 1)
    if not (every i in 1..chosen.size { numbers[chosen[i - 1]] < numbers[chosen[i]] }) { continue }
    best.retain(other => other.size >= chosen.size)
    if best.all(other => other.size == chosen.size) { best.push(chosen) }
  }

  expect surely_in_order(numbers) == List.filled_by(numbers.size, i => best.all(c => c.has(i)))
}
