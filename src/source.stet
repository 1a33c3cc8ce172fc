// Where something was written down in the manager's files.

pub data Source { file: Text, line: Int }

// This is how every message and report names a line, as in "earlier.csv:2".
pub Source is Shown {
  fn text(self) -> Text { "{@file}:{@line}" }
}
