// The fish that the boat lands.

// `mark` is short enough to fit on the side of a tub in the chart.
pub table Species | label: Str | icelandic: Str | mark: Str {
  cod             | "Cod"      | "Þorskur"      | "Cod"
  haddock         | "Haddock"  | "Ýsa"          | "Had"
  ling            | "Ling"     | "Langa"        | "Ling"
  tusk            | "Tusk"     | "Keila"        | "Tusk"
  wolffish        | "Wolffish" | "Steinbítur"   | "Wolf"
  redfish         | "Redfish"  | "Karfi"        | "Red"
  saithe          | "Saithe"   | "Ufsi"         | "Sai"
  halibut         | "Halibut"  | "Grálúða"      | "Hal"
  other           | "Other"    | "Annað"        | "Oth"
}

// Its name in the middle of a sentence.
pub fn Species.noun(self) -> Str {
  if self is :other { "other fish" } else { @name }
}
