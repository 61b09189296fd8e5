// How materials and tubs are drawn. No rule depends on these.
pub type Shape = tray | pouch | cup | bottle | jug | can | carton | box | jar | bag | pot | tube

pub type Color =
  | green
  | blue
  | yellow
  | orange
  | red
  | pink
  | purple
  | brown
  | black
  | silver
  | white
  | clear
