// The people in the tale. The player names one by its case, as in `theft vera`.

pub table Character | title: Str | role: Str               | treasure: Str    | his: Str {
  vera              | "Vera"     | "the countess"          | "sapphire"       | "her"
  rook              | "Rook"     | "the smuggler"          | "sea chart"      | "his"
  nell              | "Nell"     | "the lighthouse keeper" | "spyglass"       | "her"
  moss              | "Moss"     | "the doctor"            | "black notebook" | "his"
  jude              | "Jude"     | "the fiddler"           | "fiddle"         | "his"
}

pub Character is Shown {
  fn text(self) -> Text { @title }
}
