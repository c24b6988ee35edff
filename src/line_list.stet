// Reads the surveyor's lists of lines to reject, such as `14,9`. A number stays text until its line
// is found, since one that's too large for an Int is still a whole number with no observation.
import ./network { Network }

pub data NoObservation { numbers: List<Text> }

// Returns what's between the commas, less any zeros in front.
pub fn numbers(lists: [Text]) -> List<Text> {
  lists.flat_map(list => list.split(',').map(number => "{number.trim_start_chars("0")}"))
}

pub fn are_whole_numbers(lists: [Text]) -> Bool {
  numbers(lists).all(number => not number.is_empty() and number.bytes.all(byte => byte.is_digit()))
}

pub fn has_repeat(lists: [Text]) -> Bool { Set.of(numbers(lists)).size < numbers(lists).size }

pub spec fn are_read_as(lists: [Text], lines: [Size]) -> Bool {
  lines.size == numbers(lists).size
    and every at, number in numbers(lists) { number.parse_digits(10) == lines[at] }
}

// Returns the lines in the order given, or fails with each number that has no observation.
pub fn lines(lists: [Text], network: Network) -> List<Size> {
  claim if succeeds { are_read_as(lists, result) }
  claim succeeds == every number in numbers(lists) {
    any each in network.observations { number.parse_digits(10) == each.line }
  }

  observed = Set.of(network.observations.map(each => Int(each.line)))
  var found = List<Size>(), missing = List<Text>()
  given = numbers(lists)
  for at, number in given {
    invariant if missing.is_empty() {
      found.size == at and every done in 0..at { given[done].parse_digits(10) == found[done] }
    }

    if number.parse_digits(10) is some(line) and observed.has(line) {
      found.push(line)
    } else {
      missing.push(number)
    }
  }

  if not missing.is_empty() { fail NoObservation { numbers: missing } }
  found
}
