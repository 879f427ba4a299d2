// Something that's wrong in an input file.
pub data Mistake { message: Text, line_number: Int? }

pub fn Mistake.new(take message: Text) -> Mistake { Mistake { message, line_number: none } }

pub fn Mistake.at_line(take self, line_number: Int) -> Mistake { Mistake { ..self, line_number } }

// Renumbers a mistake in a piece of a file that has this many lines before it.
pub fn Mistake.after_lines(take self, count: Int) -> Mistake {
  Mistake { line_number: @line_number.map(number => number + count), message: @message }
}

pub Mistake is Shown {
  fn text(self) -> Text {
    if @line_number is some(number) { "line {number}: {@message}" } else { @message }
  }
}
