// Made-up materials, tubs and trainers, for trying the library out.
import ../share/chutes { Chute }
import ../share/looks { Color, Shape }

pub table SampleMaterial | label: Str        | shape: Shape | color: Color | chute: Chute {
  black_tray             | "Black tray"      | :tray        | :black       | :plastics
  punnet                 | "Clear punnet"    | :tray        | :clear       | :plastics
  water_bottle           | "Water bottle"    | :bottle      | :blue        | :plastics
  milk_jug               | "Milk jug"        | :jug         | :white       | :plastics
  yogurt_pot             | "Yogurt pot"      | :pot         | :pink        | :plastics
  foil_pouch             | "Foil pouch"      | :pouch       | :purple      | :residue
  toothpaste             | "Toothpaste tube" | :tube        | :blue        | :residue
  coated_cup             | "Coated cup"      | :cup         | :orange      | :cartons
  juice_carton           | "Juice carton"    | :carton      | :yellow      | :cartons
  parcel_box             | "Parcel box"      | :box         | :brown       | :paper
  pulp_tray              | "Pulp tray"       | :tray        | :brown       | :paper
  shopping_bag           | "Shopping bag"    | :bag         | :green       | :film
  drink_can              | "Drink can"       | :can         | :red         | :metals
  foil_tray              | "Foil tray"       | :tray        | :silver      | :metals
  jam_jar                | "Jam jar"         | :jar         | :clear       | :glass
  wine_bottle            | "Wine bottle"     | :bottle      | :green       | :glass
}

pub table SampleMaterial.tip(self) -> Str {
  :black_tray   => "Glossy and ribbed. The optical sorter can't see it."
  :punnet       => "Thin and crackly, with air holes in the base."
  :water_bottle => "Has a small dot in the middle of its base."
  :milk_jug     => "Cloudy and waxy, with a seam across the base."
  :yogurt_pot   => "Bends without cracking. Pull off the foil lid."
  :foil_pouch   => "Shiny inside, but springs back when you scrunch it."
  :toothpaste   => "Layers of plastic and foil, and never quite empty."
  :coated_cup   => "Tear the rim, and a clear lining stretches."
  :juice_carton => "Folded corners and a plastic spout."
  :parcel_box   => "Wavy layer between two flat ones. Must be dry."
  :pulp_tray    => "Rough like an egg box, and tears cleanly."
  :shopping_bag => "Stretches when you push a thumb into it."
  :drink_can    => "Light, and a magnet won't stick to it."
  :foil_tray    => "Stays scrunched when you squeeze it."
  :jam_jar      => "Heavy and cold, and rings when it's tapped."
  :wine_bottle  => "Any color. Lift it by the body."
}

pub table SampleTub | label: Str          | color: Color | about: Str {
  lunch             | "Lunch rush"        | :orange      | "What comes down the belt after midday. Good for a first shift."
  trays             | "Tricky trays"      | :blue        | "Four trays of one shape. Teach hands as well as eyes."
  shiny             | "All that glitters" | :purple      | "Metal, or only shiny? Practice the scrunch test."
  paper             | "Paper or not?"     | :yellow      | "They all look like paper until you tear them."
  bottles           | "Bottle bank"       | :green       | "Tell glass from plastic at belt speed."
  breakfast         | "Breakfast table"   | :pink        | "One household's morning, from fridge to sink."
  squishy           | "Soft and squishy"  | :red         | "Stretch it, scrunch it, and then decide."
  final             | "Final exam"        | :silver      | "The hardest calls, for the end of the first week."
}

pub table SampleTub.contents(self) -> List<SampleMaterial> {
  :lunch     => [:coated_cup, :black_tray, :foil_pouch, :drink_can]
  :trays     => [:punnet, :foil_tray, :black_tray, :pulp_tray]
  :shiny     => [:drink_can, :foil_pouch, :foil_tray, :toothpaste]
  :paper     => [:parcel_box, :coated_cup, :juice_carton, :pulp_tray]
  :bottles   => [:water_bottle, :milk_jug, :wine_bottle, :jam_jar]
  :breakfast => [:milk_jug, :yogurt_pot, :juice_carton, :jam_jar, :toothpaste]
  :squishy   => [:shopping_bag, :foil_pouch, :toothpaste]
  :final     => [:black_tray, :shopping_bag, :coated_cup, :wine_bottle, :foil_pouch, :yogurt_pot]
}

pub table SampleTrainer | full_name: Str {
  amara                 | "Amara Okafor"
  bruno                 | "Bruno Silva"
  chen                  | "Chen Wei"
}
