// A line that prints nothing is undriven. This has all that the page says about why.
import ./drawing { Attempt }
import ./pilot { Outcome }

// Past this many more lines with one reason, the rest are counted, so the words don't hide the
// sand.
const most_listed = 10

// `label` marks the line on the sand, `clause` follows "since" in a hint, and `advice` is for
// someone who has just swept it.
pub data Reason { label: Text, clause: Text, advice: Text }

pub fn reason_for(outcome: Outcome) -> Reason? {
  match outcome {
    :driven => none
    :too_short => Reason {
      label: "Too short",
      clause: "it's too short",
      advice: "Hold and sweep a longer line for the rover to follow.",
    }
    :blocked => Reason {
      label: "On a stone",
      clause: "it's on a stone, or too near one",
      advice: "That's too near a rock. Try outside the dotted rings.",
    }
    :no_room => Reason {
      label: "No room",
      clause: "there's no room for the rover between the rocks",
      advice: "There's no room between those rocks. Try outside the dotted rings.",
    }
  }
}

// Each reason is given once, for the first of these lines that has it.
pub fn explain(indexes: [Int], attempts: [Attempt]) -> Text {
  var numbers_by_clause = Map<Text, List<Int>>(), sentences = List<Text>()
  for index in indexes {
    reason = reason_for(attempts[index].outcome) else continue
    numbers_by_clause.get_or_insert(reason.clause, []).push(index + 1)
  }

  for clause, numbers in numbers_by_clause {
    sentences.push("Line {numbers[0]} prints nothing, since {clause}.")
    if numbers.size > 1 { sentences.push("The same goes for {listed(numbers[1..])}.") }
  }

  sentences.join(" ")
}

fn listed(numbers: [Int]) -> Text {
  var words = numbers[..min(numbers.size, most_listed)].map(number => "{number}")
  if numbers.size > most_listed { words.push("{numbers.size - most_listed} more") }
  last = words.pop() else panic("there's a number")
  if words.is_empty() { "line {last}" } else { "lines {words.join(", ")} and {last}" }
}
