// The cardboard scenery that rises behind the table for a special word.
import ./material { Material }

// It's drawn for a dish 800 wide, with the table's far edge at y = 0. Every set is always there, so
// that one can sink while another rises.
pub view Scenery(showing: Material) {
  <g class="scenery dunes" class.raised={showing == :sand}>
    <circle class="sun" cx="270" cy="-135" r="42"/>
    <Hills/>
    <path class="cactus" d="M-335,0v-135M-335,-55q-32,0 -32,-45M-335,-75q30,0 30,-40"/>
  </g>
  <g class="scenery drifts" class.raised={showing == :ice}>
    <Hills/>
    <Fir x={-340.0} y={-150.0}/>
    <Fir x={-275.0} y={-115.0}/>
    <Fir x={320.0} y={-135.0}/>
  </g>
  <g class="scenery meadow" class.raised={showing == :honey}>
    <Hills/>
    <Bee/>
  </g>
  <g class="scenery sky" class.raised={showing == :cloud}>
    <Cloud x={-410.0} y={-110.0}/>
    <Cloud x={280.0} y={-50.0}/>
  </g>
}

view Hills() {
  <path class="far" d="M-900,0Q-650,-5 -500,-55T-180,-40T180,-35T520,-50T900,0z"/>
  <path class="near" d="M-700,0Q-480,0 -380,-25T-100,-15T260,-22T700,0z"/>
}

view Fir(x: F64, y: F64) {
  <path class="fir" d="M{x},{y}l24,45h-12l24,42h-14l24,45h-92l24,-45h-14l24,-42h-12z"/>
}

view Bee() {
  <g class="bee" transform="translate(290 -140) rotate(12)">
    <path class="trail" d="M30,0c70,0 60,-60 30,-45s10,80 70,70"/>
    <ellipse class="wing" cx="4" cy="-20" rx="9" ry="13"/>
    <ellipse rx="21" ry="14"/>
    <path d="M-2,-12v24M9,-11v22M-13,-2h0"/>
  </g>
}

view Cloud(x: F64, y: F64) {
  <path d="M{x},{y}a20,20 0 0 1 8,-38a32,32 0 0 1 60,-10a24,24 0 0 1 34,18a15,15 0 0 1 0,30z"/>
}
