// Puts into words why some lines print nothing.
import ./drawing { Attempt }
import ./pilot { Outcome }

// Past this many more lines with one reason, the rest are counted, so the words don't hide the
// sand.
const most_listed = 10

table reason_for(outcome: Outcome) -> Str? {
  :driven    => none
  :too_short => "it's too short"
  :blocked   => "it's on a stone, or too near one"
  :no_room   => "there's no room for the rover between the rocks"
}

// Each reason is given once, for the first of these lines that has it.
pub fn explain(indexes: [Int], attempts: [Attempt]) -> Text {
  var numbers_by_reason = Map<Text, List<Int>>(), sentences = List<Text>()
  for index in indexes {
    reason = reason_for(attempts[index].outcome) else continue
    numbers_by_reason.get_or_insert(reason, []).push(index + 1)
  }

  for reason, numbers in numbers_by_reason {
    sentences.push("Line {numbers[0]} prints nothing, since {reason}.")
    if numbers.size > 1 { sentences.push("The same goes for {listed(numbers[1..])}.") }
  }

  sentences.join(" ")
}

fn listed(numbers: [Int]) -> Text {
  var words = numbers[..min(numbers.size, most_listed)].map(number => "{number}")
  if numbers.size > most_listed { words.push("{numbers.size - most_listed} more") }
  last = words.pop() else panic("there's a number")
  if words.is_empty() { "line {last}" } else { "lines {words.join(", ")} and {last}" }
}
