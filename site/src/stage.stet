// The picture: a table, a stand and the letters on it. Its colors are in style.css.
import ./dish_shape { DishShape, center_y, edge_height, shadow_drop }
import ./kitchen
import ./letter_view { Pudding, Shadow }
import ./scenery { Scenery }

pub view Stage() {
  live letters = kitchen.tabletop.plate.row.letters
  live tiers = kitchen.tabletop.plate.tiers
  live description = if kitchen.text.is_blank() {
    "An empty plate"
  } else {
    "“{kitchen.text}” in pudding, on a {if @tiers.floors.size > 1 { "cake stand" } else { "plate" }}"
  }

  <svg
    class="stage"
    viewBox={kitchen.camera.view_box()}
    role="img"
    aria-label={@description}
    class.holding={kitchen.tabletop.hand is not :empty}
    on.pointerdown={kitchen.press(event)}
    on.pointermove={kitchen.drag(event)}
    on.pointerup={kitchen.release(event)}
    on.pointercancel={kitchen.cancel(event)}
  >
    <Table dish={kitchen.camera.base()}/>
    <Stand dishes={kitchen.camera.dishes}/>
    <g class="shadows">
      for at, letter in @letters {
        <Shadow body={letter.body} floor={@tiers.floors[@tiers.places[at].tier]}/>
      }
    </g>
    <g class="served">
      for at, letter in @letters { <Pudding letter={letter} tier={@tiers.places[at].tier}/> }
    </g>
    <g class="crumbs">
      for crumb in kitchen.tabletop.plate.leftovers.crumbs.all {
        <circle cx={crumb.position.x} cy={crumb.position.y} r={crumb.radius}/>
      }
    </g>
    <g class="leftovers">
      for letter in kitchen.tabletop.plate.leftovers.letters {
        <g
          opacity={(2.0 - 2.0 * kitchen.tabletop.plate.leftovers.share_fallen(letter)).clamp(
            0.0,
            1.0,
          )}
        >
          <Pudding letter={letter}/>
        </g>
      }
    </g>
    if kitchen.tabletop.hand is :carrying(letter, _, _) {
      <g class="carried"><Pudding letter={letter}/></g>
    }
  </svg>
}

view Table(dish: DishShape) {
  <g transform="translate({dish.middle} {dish.floor + center_y})">
    <g transform="translate(0 {-dish.depth - 14.0})">
      <g transform="scale({(dish.reach / 400.0).sqrt()})">
        <Scenery showing={kitchen.scenic_material}/>
      </g>
      <rect class="tablecloth" x="-20000" width="40000" height="20000"/>
    </g>
    <ellipse class="dish-shadow" cy={shadow_drop} rx={dish.reach * 0.99} ry={dish.depth}/>
  </g>
}

// It's drawn from the bottom up, and all of it is behind the letters.
view Stand(dishes: [DishShape]) {
  live height = dishes[dishes.size - 1].floor

  <g class="stand">
    for tier, dish in reverse dishes key tier {
      rise = if tier > 0 { dish.floor - dishes[tier - 1].floor } else { 0.0 }
      if tier > 0 and rise < 1.0 { continue }
      <g transform="translate({dish.middle} {dish.floor + center_y})">
        <Dish dish={dish}/>
        if tier > 0 {
          <Post length={rise}/>
        } else if @height >= 1.0 {
          <g opacity={min(@height / 200.0, 1.0)}><Handle/></g>
        }
      </g>
    }
  </g>
}

view Dish(dish: DishShape) {
  <ellipse class="dish-edge" cy={edge_height} rx={dish.reach} ry={dish.depth}/>
  <ellipse class="dish" rx={dish.reach} ry={dish.depth}/>
  <ellipse class="dish-trim" rx={dish.reach - 15.0} ry={dish.depth - 7.0}/>
  <ellipse class="dish-slope" rx={dish.reach - 42.0} ry={dish.depth - 19.0}/>
  <ellipse class="dish-well" cy="3" rx={dish.reach - 46.0} ry={dish.depth - 22.0}/>
}

// A turned post, which stands at the back of the well and runs up behind the dish above.
view Post(length: F64) {
  <g class="post" transform="translate(0 -16) scale(1 {length / 305.0})">
    <path d="M-34,0Q-10,-8 -9,-44V-196Q-11,-214 -40,-226V-290H40V-226Q11,-214 9,-196V-44Q10,-8 34,0Q0,14 -34,0z"/>
    <path class="gleam" d="M-3,-44V-150"/>
    <Knob y={-174.0}/>
  </g>
}

view Handle() {
  <g class="post" transform="translate(0 -16)">
    <path d="M-34,0Q-10,-8 -9,-44V-160H9V-44Q10,-8 34,0Q0,14 -34,0z"/>
    <path class="gleam" d="M-3,-44V-132"/>
    <path fill-rule="evenodd" d="M0,-164a39,39 0 1 1 0.1,0zM0,-177a26,26 0 1 1 0.1,0z"/>
    <Knob y={-156.0}/>
  </g>
}

view Knob(y: F64) {
  <ellipse cy={y} rx="20" ry="15"/>
  <path class="gleam" d="M-11,{y - 1.0}q2,-6 9,-7"/>
}
