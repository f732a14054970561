// The ways that a run can stop early. Each one holds the message for the user.

pub type Failure = bad_input(Text) | service_failed(Text) | write_failed(Text)

pub table exit_code(failure: Failure) -> u8 {
  :bad_input(_)      => 2
  :service_failed(_) => 3
  :write_failed(_)   => 4
}

pub fn Failure.message(self) -> Str {
  match self {
    :bad_input(text) | :service_failed(text) | :write_failed(text) => text
  }
}
