// What a balance is of: a vat between two times, or a transfer.

import ./sheet { time_text }

pub type Kind = vat | transfer

// A vat's `from` is none before its first reading, and `to` after its last.
pub data Scope { kind: Kind, name: Text, from: Moment?, to: Moment? }

pub fn Scope.start_text(self) -> Text {
  if @from is some(from) { time_text(from) } else { "the start" }
}

pub fn Scope.end_text(self) -> Text {
  if @to is some(to) { time_text(to) } else { "the end" }
}

// Losses are added up for each vat, and for all the transfers together, whose vat is none.
pub fn Scope.vat(self) -> Text? {
  if @kind == :vat { @name } else { none }
}

pub fn Scope.title(self) -> Text {
  match @kind {
    :vat => "{@name} from {@start_text()} to {@end_text()}"
    :transfer => "transfer {@name}"
  }
}
