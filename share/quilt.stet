// How a customer describes a quilt. A form shows the message that follows each `where`.

pub type Title = Text
  where not it.is_blank() and it.char_count() <= 80, "Name the quilt, in up to 80 characters."

pub type Inches = Int where 6 <= it <= 150, "Enter whole inches, from 6 to 150."
pub type Notes = Text where it.char_count() <= 2_000, "Keep the notes to 2,000 characters."

pub table Style | label: Str     | hint: Str {
  edge_to_edge  | "Edge to edge" | "One pattern across the whole quilt"
  semi_custom   | "Semi-custom"  | "The borders get their own pattern"
  custom        | "Custom"       | "Designed block by block"
  basting       | "Basting only" | "Long stitches, ready for hand quilting"
}

// A block and a color make the little picture by which a quilt is recognized.
pub table Block | label: Str {
  star          | "Star"
  nine_patch    | "Nine patch"
  pinwheel      | "Pinwheel"
  log_cabin     | "Log cabin"
  flying_geese  | "Flying geese"
  churn_dash    | "Churn dash"
}

pub table Color | label: Str {
  indigo        | "Indigo"
  madder        | "Madder red"
  sage          | "Sage"
  cheddar       | "Cheddar"
  plum          | "Plum"
  teal          | "Teal"
}

pub data Details {
  title: Title,
  width: Inches,
  length: Inches,
  style: Style = :edge_to_edge,
  block: Block = :star,
  color: Color = :indigo,
  notes: Notes = "",
}
