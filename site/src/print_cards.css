@media screen {
  .card-sheet { margin-top: 1rem }
}

@media print {
  .card-sheet + .card-sheet { break-before: page }
}
