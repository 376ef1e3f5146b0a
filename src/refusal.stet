// A command won't go on, for a reason that needs no failure of its own.
pub data Refusal { message: LogLine }

pub Refusal is Shown {
  fn text(self) -> LogLine { @message }
}
