// Words Made of Pudding: the page round the picture.
import icons { Icon }
import site
import widgets/toasts
import widgets/tooltips
import ./greeting { Flavor, Greeting }
import ./kitchen
import ./menu { MenuItem, caption_for }
import ./row { max_letters }
import ./sharing { CopyLink }
import ./stage { Stage }

const config = site.Config { base: "./" }

view Page() {
  <main data-flavor={kitchen.flavor.name} data-weather={kitchen.scenic_material.name}>
    <header>
      <h1>"Words made of pudding"</h1>
      <p role="status">{caption_for(kitchen.text)}</p>
    </header>
    <Stage/>
    <div class="counter">
      <div class="order">
        <Words/>
        <CopyLink/>
      </div>
      <div class="tools">
        <Flavors/>
        <button on.click={kitchen.jiggle()}><Icon name={icons.waves}/>"Jiggle"</button>
        <button disabled={not kitchen.can_undo} on.click={kitchen.take_back()}>
          <Icon name={icons.undo_2}/>"Undo"
        </button>
      </div>
      <Menu/>
    </div>
    <toasts.ToastList/>
    <tooltips.Tooltips/>
  </main>
}

view Menu() {
  <div class="menu" role="group" aria-label="On the menu">
    <span aria-hidden="true">"On the menu"</span>
    for item in MenuItem.all {
      <button
        class="small"
        on.click={kitchen.serve(Greeting { flavor: kitchen.flavor, text: item.phrase })}
      >
        {item.phrase}
      </button>
    }
  </div>
}

fn edit_words(typed: Str, caret: Int) {
  kitchen.type_text(typed, caret)

  // If that didn't all fit, the box is rewritten, which would send its caret to the end.
  rest = typed[typed.first_bytes(caret).size..]
  if kitchen.text != typed and kitchen.text.strip_suffix(rest) is some(before) {
    Window.place_caret("words", before)
  }
}

view Words() {
  <div class="words">
    <input
      id="words"
      aria-label="Your words"
      placeholder="Type something sweet"
      autocomplete="off"
      autocapitalize="off"
      spellcheck="false"
      dir={kitchen.tabletop.plate.seating.direction.name}
      value={kitchen.text}
      on.input={edit_words(value, caret: event.selection?.1 else value.size)}
    />
    <small class="count">"{kitchen.tabletop.plate.row.letters.size}/{max_letters}"</small>
  </div>
}

view Flavors() {
  <div class="flavors" role="radiogroup" aria-label="Flavor">
    for flavor in Flavor.all {
      <input
        type="radio"
        name="flavor"
        data-flavor={flavor.name}
        aria-label={flavor.label}
        data-tip={flavor.label}
        checked={kitchen.flavor == flavor}
        on.change={kitchen.set_flavor(flavor)}
      />
    }
  </div>
}
