// The lines of the desk's list, and how each is printed.
import printf
import time
import ./requests { Repair, Request, Unreadable, Urgency }

// A line that a rule is about has a case of its own, so that claims can find it.
pub type Line =
  | heading(Urgency, Text)
  | open(Request)
  | came_back(List<Repair>)
  | repaired(Repair)
  | unreadable(Text)  // the whole record
  | note(Text)

spec fn title(urgency: Urgency) -> Str {
  match urgency {
    :routine => "ROUTINE: "
    :urgent => "URGENT: "
    :emergency => "EMERGENCY: "
  }
}

fn Line.wording(self) -> Text {
  claim if self is :heading(urgency, _) { result.starts_with(title(urgency)) }
  claim if self is :open(request) {
    result.starts_with("  - {request.id}: ") and result.ends_with(", {request.urgency.name}")
  }

  claim if self is :came_back(_) { result.starts_with("    CAME BACK") }
  claim if self is :unreadable(record) { result.ends_with(on_one_line(record)) }

  match self {
    :heading(urgency, rest) => "{urgency.name.upper_ascii()}: {rest}"
    :open(request) => "{describe(request)}, {request.urgency.name}"
    :came_back(repairs) => {
      named = repairs.map(repair => "{repair.request.id} on {time.date(repair.repaired_at)}")
      "    CAME BACK after the repair of {named.join(", and of ")}"
    }
    :repaired(repair) => "{describe(repair.request)}, repaired {time.date(repair.repaired_at)}"
      + if repair.is_reopened { ", then reopened" } else { "" }
    :unreadable(record) => "  {on_one_line(record)}"
    :note(text) => text
  }
}

fn describe(request: Request) -> Text {
  words = request.wording.replace("_", " ")
  symptom = if words.is_blank() { "no symptom given" } else { words }
  "  - {request.id}: {symptom} in {request.apartment}, reported {time.date(request.reported_at)}"
}

spec fn without_spaces(text: [u8]) -> [u8] { text.filter(byte => not byte.is_space()) }

// Puts one space for each run of white space between the tokens of this JSON.
fn on_one_line(record: Str) -> Text {
  claim without_spaces(result) == without_spaces(record)

  var line = "", is_in_string = false, is_escaped = false
  for character in record.chars {
    invariant without_spaces(line) + without_spaces(_rest) == without_spaces(record)

    if not is_in_string and character is ' ' | '\t' | '\n' | '\r' {
      if not line.ends_with(" ") { line.push(' ') }
      continue
    }

    line.push_char(character)
    if character == '"' and not is_escaped { is_in_string = not is_in_string }
    is_escaped = character == '\\' and not is_escaped
  }

  line
}

// Other people wrote the names, so they mustn't be able to add a line or move the cursor.
fn Line.printed(self) -> Text {
  claim every byte in result.bytes { byte >= ' ' and byte != 127 }
  claim result == printf.replace_control_chars(@wording())

  printf.replace_control_chars(@wording())
}

pub fn as_text(lines: [Line]) -> Text {
  // The text has just these lines, in this order.
  claim result.parts('\n').size == lines.size + 1
  claim every at, line in lines { result.parts('\n')[at] == line.printed() }

  var text = ""
  for line in lines {
    printed = line.printed()
    proof one_more_line(text, printed)
    text.add(printed + "\n")
  }

  text
}

proof fn one_more_line(text: [u8], line: [u8]) {
  require text.size == 0 or text[text.size - 1] == '\n', not line.has('\n')
  claim (text + line + "\n").parts('\n')
    == text.parts('\n')[..text.parts('\n').size - 1] + [line, []]
}
