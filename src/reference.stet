// How a paralegal names an entry: 3.2 is the second one in agreement 3.

pub data Reference { agreement: Int, entry: Int }

pub Reference is Shown {
  fn text(self) -> Text { "{@agreement}.{@entry}" }
}

pub Reference is FromText {
  misfit = "must be an agreement's number and an entry's, as in 1.2"

  fn read(text: Str) -> Reference? {
    (agreement, entry) = text.cut('.')
    Reference { agreement: try agreement.to_int(), entry: try (try entry).to_int() }
  }
}

expect Reference.read("3.10") == Reference { agreement: 3, entry: 10 }
expect Reference.read(each("3", "3.", "3.2.1", "a.b")) is none
