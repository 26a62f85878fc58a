// Reads a commit's report back.

// What a report says of one part. Each reason has the lines that are indented under it.
pub data Answer { is_accepted: Bool, wording: Text, reasons: List<List<Text>> = [] }

pub fn read_report(text: Str) -> List<Answer> {
  var answers = List<Answer>()
  for line in text.lines()[1..] {
    if line.strip_prefix("  accepted ") is some(wording) {
      answers.push(Answer { is_accepted: true, wording })
    } else if line.strip_prefix("  rejected ") is some(wording) {
      answers.push(Answer { is_accepted: false, wording })
    } else {
      edit reasons = answers[answers.size - 1].reasons
      match line.strip_prefix("      ") {
        some(cause) => reasons[reasons.size - 1].push(cause)
        none => reasons.push([])
      }
    }
  }

  answers
}
