// Why a value is absent.
pub type Reason =
  | unknown
  | refused
  | not_applicable
  | other(Text)  // A dataset's own reason, such as "below the detection limit".
  | unspecified  // The value is absent, and nothing says why.

Reason is Shown {
  fn text(self) -> Text {
    match self {
      :unknown => "unknown"
      :refused => "refused"
      :not_applicable => "not applicable"
      :other(label) => label
      :unspecified => "unspecified"
    }
  }
}

// What a cell means, whichever convention it was written in. A real value keeps its exact text.
pub type Cell = value(Text) | absent(Reason)
