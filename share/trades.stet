// The trades that a repair can touch. A qualification is saved under its trade's name, so renaming
// one takes a migration.
pub table Trade | label: Str       | german: Str {
  wood          | "Wood"           | "Holzbau"
  fiberglass    | "Fiberglass"     | "Faserverbund"
  fabric        | "Fabric"         | "Bespannung"
  cables        | "Control cables" | "Steuerseile"
  metal         | "Metal"          | "Metallbau"
  canopy        | "Canopy"         | "Haube"
  instruments   | "Instruments"    | "Instrumente"
}

// The label as it's written in the middle of a sentence.
pub fn Trade.word(self) -> Text { @label.lower_ascii() }
