// The plant's chutes. They're built into the sorting line, so they aren't saved data.
pub table Chute | label: Str {
  paper         | "Paper"
  cartons       | "Cartons"
  plastics      | "Rigid plastics"
  film          | "Film"
  metals        | "Metals"
  glass         | "Glass"
  residue       | "Residue"
}
