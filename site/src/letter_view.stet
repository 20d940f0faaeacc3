// Draws one letter. It looks round because the same path is stroked several times, each time
// narrower, paler and nearer the light. That's far cheaper than an SVG filter.
import ./body { Body }
import ./outline { Outline, point }
import ./row { Letter }
import ./springs { overall_turn }
import ./vector { Vector }

pub view Pudding(letter: Letter, tier: Int? = none) {
  live shape = Outline(letter.body)

  <g
    class="letter"
    data-material={letter.body.material.name}
    data-symbol={letter.symbol}
    data-tier={tier}
    class.dollop={letter.body.glyph.is_dollop}
  >
    <path class="rim" d={@shape.whole} stroke-width={@shape.width + 2.0}/>
    <path class="flesh" d={@shape.whole} stroke-width={@shape.width - 3.5}/>
    <path class="glow" d={@shape.whole} stroke-width={@shape.width * 0.5}/>
    if letter.body.material == :sand { <Grit path={@shape.whole}/> }
    if letter.body.material == :dough { <Flour path={@shape.whole}/> }
    <path class="sauce" d={@shape.sauce} stroke-width={@shape.width * 0.58}/>
    <path class="drips" d={@shape.drips} stroke-width={@shape.width * 0.3}/>
    <path class="shine" d={@shape.shine} stroke-width={@shape.width * 0.15}/>
    if letter.body.material == :pudding and letter.symbol is "i" | "j" {
      <Cherry at={letter.body.position(letter.body.beads.size - 1)}/>
    }
    if letter.body.glyph.is_dollop {
      // This is laid out for each frame, so it leaves off the top of a huge pile of accents.
      print = letter.facing.face_of(letter.symbol.first_bytes(100))
      <text transform={label_placement(letter.body)}>{print}</text>
    }
  </g>
}

// These are dashes along the letter's own path, so they move with it.
view Grit(path: Str) {
  <path class="cracks" d={path}/>
  <path class="grains" d={path}/>
  <path class="grains pale" d={path}/>
}

view Flour(path: Str) {
  <path class="flour" d={path}/>
  <path class="flour specks" d={path}/>
  <path class="flour specks fine" d={path}/>
}

view Cherry(at: Vector) {
  <g class="cherry" transform="translate({point(at)})">
    <circle r="15.5"/>
    <path class="stalk" d="M1,-12q1,-13 11,-18"/>
    <path class="gleam" d="M-9,-2q1,-5 5,-7"/>
  </g>
}

fn label_placement(body: Body) -> Text {
  center = body.origin + springs.mean(body.beads, bead => bead.mold)
  turn = overall_turn(body.beads)
  "translate({point(center)}) rotate({turn.y.atan2(turn.x).to_degrees().to_fixed(1)})"
}

// A shadow shrinks as its letter leaves the dish, and there's none from a letter that's still below
// it.
pub view Shadow(body: Body, floor: F64) {
  live rise = floor - body.origin.y
  live size = min(1.0 - @rise / 300.0, 2.0 + @rise / 30.0).clamp(0.0, 1.0)

  if not body.beads.is_empty() {
    <ellipse
      data-material={body.material.name}
      cx={body.origin.x + 4.0}
      cy={floor + 13.0}
      rx={(body.glyph.half_width() + 22.0) * @size}
      ry={10.0 * @size}
    />
  }
}
