// The picture: a table, a dish and the letters on it. Its colors are in style.css.
import ./dish_shape { DishShape, center_y, edge_height }
import ./kitchen
import ./letter_view { Pudding, Shadow }
import ./scenery { Scenery }

pub view Stage() {
  live letters = kitchen.serving.plate.row.letters
  live description = if kitchen.text.is_blank() {
    "An empty plate"
  } else {
    "“{kitchen.text}” in pudding, on a plate"
  }

  <svg
    class="stage"
    viewBox={kitchen.lens.view_box()}
    role="img"
    aria-label={@description}
    class.holding={kitchen.serving.hand is not :empty}
    on.pointerdown={kitchen.press(event)}
    on.pointermove={kitchen.drag(event)}
    on.pointerup={kitchen.release(event)}
    on.pointercancel={kitchen.cancel(event)}
  >
    <Table dish={kitchen.lens.dish()}/>
    <g class="shadows">
      for letter in @letters { <Shadow body={letter.body}/> }
    </g>
    <g class="served">
      for letter in @letters { <Pudding letter={letter}/> }
    </g>
    <g class="crumbs">
      for crumb in kitchen.serving.plate.crumbs.all {
        <circle cx={crumb.position.x} cy={crumb.position.y} r={crumb.radius}/>
      }
    </g>
    <g class="leftovers">
      for letter in kitchen.serving.plate.leftovers {
        <g opacity={(2.0 - 2.0 * kitchen.serving.plate.share_fallen(letter)).clamp(0.0, 1.0)}>
          <Pudding letter={letter}/>
        </g>
      }
    </g>
    if kitchen.serving.hand is :carrying(letter, _, _) {
      <g class="carried"><Pudding letter={letter}/></g>
    }
  </svg>
}

view Table(dish: DishShape) {
  <g transform="translate({dish.middle} {center_y})">
    <g transform="translate(0 {-dish.depth - 14.0})">
      <g transform="scale({(dish.reach / 400.0).sqrt()})"><Scenery showing={kitchen.weather}/></g>
      <rect class="tablecloth" x="-20000" width="40000" height="20000"/>
    </g>
    <ellipse class="dish-shadow" cy="26" rx={dish.reach * 0.99} ry={dish.depth}/>
    <ellipse class="dish-edge" cy={edge_height} rx={dish.reach} ry={dish.depth}/>
    <ellipse class="dish" rx={dish.reach} ry={dish.depth}/>
    <ellipse class="dish-trim" rx={dish.reach - 15.0} ry={dish.depth - 7.0}/>
    <ellipse class="dish-slope" rx={dish.reach - 42.0} ry={dish.depth - 19.0}/>
    <ellipse class="dish-well" cy="3" rx={dish.reach - 46.0} ry={dish.depth - 22.0}/>
  </g>
}
