// Pictures of packaging, and of the tubs that hold it.
import ../../share/looks { Color, Shape }
import ../../src/tubs { Tub }

// Each path is in a square of 64 units.
table outline(shape: Shape) -> Literal {
  :tray   => "M4 22h56v6h-3l-6 19q-1 3-4 3H17q-3 0-4-3L7 28H4z"
  :pouch  => "M14 6h36v8q-4 20 3 42-21 6-42 0 7-22 3-42z"
  :cup    => "M19 6h26l2 6h4v6h-3l-5 42H21l-5-42h-3v-6h4z"
  :bottle => "M27 3h10v10q8 6 8 15v28q0 5-5 5H24q-5 0-5-5V28q0-9 8-15z"
  :jug    => "M21 4h13v7l13 7q4 2 4 7v30q0 5-5 5H18q-5 0-5-5V23l8-12z"
  :can    => "M21 7h22v3l4 5v38l-4 5H21l-4-5V15l4-5z"
  :carton => "M22 4h20v5l6 11v40H16V20l6-11z"
  :box    => "M13 12h38l7 11v33H6V23z"
  :jar    => "M18 9h28v9q5 3 5 9v25q0 6-6 6H19q-6 0-6-6V27q0-6 5-9z"
  :bag    => "M13 5h9q0 17 10 17T42 5h9l4 50q0 4-4 4H13q-4 0-4-4z"
  :pot    => "M9 16h46v6h-4l-5 31q0 3-4 3H22q-4 0-4-3l-5-31H9z"
  :tube   => "M17 4h30v6l-7 38-2 2v11H26V50l-2-2-7-38z"
}

table label(shape: Shape) -> Literal {
  :tray          => "M17 33h4l1 12h-3zM30 33h4v12h-4zM43 33h4l-2 12h-3z"
  :pouch or :bag => "M23 39a9 9 0 1 0 18 0 9 9 0 1 0-18 0"
  :cup           => "M18 30h28l-2 16H20z"
  :bottle        => "M20 32h24v16H20z"
  :jug           => "M19 40h26v13H19z"
  :can           => "M18 33q7-9 14-3t14-3v11q-7 9-14 3t-14 3z"
  :carton        => "M32 29q15 21 0 22-15-1 0-22"
  :box           => "M28 13h8v22l-4-3-4 3zM12 44h14v7H12z"
  :jar           => "M20 31h24v18H20z"
  :pot           => "M22 38a10 7 0 1 0 20 0 10 7 0 1 0-20 0"
  :tube          => "M25 17h14l-4 24h-6z"
}

table creases(shape: Shape) -> Literal {
  :tray   => "M7 28h50"
  :pouch  => "M14 14h36M20 19h24"
  :cup    => "M17 12h30M16 18h32"
  :bottle => "M27 10h10"
  :jug    => "M21 11h13M38 22l7 3v9h-7z"
  :can    => "M17 15h30M17 53h30"
  :carton => "M22 9h20M16 20h32"
  :box    => "M6 23h52"
  :jar    => "M18 18h28M25 12v3M32 12v3M39 12v3"
  :bag    => "M17 24l-1 12M47 24l1 12"
  :pot    => "M13 22h38M38 16l13-9"
  :tube   => "M17 10h30M26 51h12"
}

pub view Piece(shape: Shape, color: Color) {
  <svg class="piece color-{color.name}" viewBox="0 0 64 64" aria-hidden="true">
    <path class="piece-body" d={outline(shape)}/>
    <path class="piece-label" d={label(shape)}/>
    <path d={creases(shape)}/>
  </svg>
}

// Any more would be too small to tell apart.
const max_pieces_drawn = 6

pub view TubPicture(tub: Tub) {
  <TubDrawing
    color={tub.details.color}
    mark="{tub.number}"
    is_flagged={not tub.card.corrections.is_empty()}
  >
    for i, piece in tub.pieces if i < max_pieces_drawn {
      <Piece shape={piece.details.shape} color={piece.details.color}/>
    }
  </TubDrawing>
}

// A tub with its children sticking out of the top. It smiles unless it's flagged.
pub view TubDrawing(color: Color, mark: Str, is_flagged: Bool, children: view()) {
  <div class="tub-picture color-{color.name}" aria-hidden="true">
    <div class="heap">children()</div>
    <svg class="tub" viewBox="0 0 200 78">
      <path class="tub-body" d="M10 14h180l-11 53q-2 9-11 9H32q-9 0-11-9z"/>
      <rect class="tub-body" x="2" y="2" width="196" height="13" rx="6"/>
      <path class="tub-cheeks" d="M72 50h1M127 50h1"/>
      <path class="tub-eyes" d="M83 38v2M117 38v2"/>
      <circle class="tub-sticker" cx="40" cy="37" r="13"/>
      <text x="40" y="42">{mark}</text>
      if is_flagged {
        <path d="M91 57q9-8 18 0M77 31l9-3M123 31l-9-3"/>
        <path class="tub-flag" d="M150 60V24h26l-6 9 6 9h-26"/>
      } else {
        <path d="M89 50q11 12 22 0"/>
      }
    </svg>
  </div>
}
