// What can be wrong with a letter, and the words for it.
import ./marks { Place }

// A title is what the report calls a value, such as "due in item 2 of loans".
pub type Problem = field(title: Text, fault: Fault, place: Place) | empty_letter

pub table Fault | message: Str {
  missing       | "is missing"
  not_printable | "has several values where one is needed"
  not_list      | "isn't a list"
  not_record    | "isn't a record"
  empty         | "has nothing to list"
  not_number    | "isn't a number"
  not_date      | "isn't a date"
  too_large     | "is too large"
}

Problem is Shown {
  fn text(self) -> Text {
    match self {
      :field(title, fault, place) => "{title} {fault.message} ({place})"
      :empty_letter => "the letter came out empty"
    }
  }
}
