// Something that's wrong in an input file.
pub data Mistake { message: Text, line_number: Int? }

pub fn Mistake.new(take message: Text) -> Mistake { Mistake { message, line_number: none } }

pub fn Mistake.at_line(take self, line_number: Int) -> Mistake { Mistake { ..self, line_number } }

pub Mistake is Shown {
  fn text(self) -> Text {
    if @line_number is some(number) { "line {number}: {@message}" } else { @message }
  }
}
