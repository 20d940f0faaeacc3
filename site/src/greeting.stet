// What a link carries from one friend to another. It's kept after the "#", as in
// #berry/hello, which a browser never sends to the server.

pub table Flavor | label: Str {
  caramel        | "Caramel"
  berry          | "Strawberry"
  plum           | "Plum"
  matcha         | "Matcha"
}

pub data Greeting { flavor: Flavor = :caramel, text: Text = "dessert" }

pub fn Greeting.link(self) -> Href { "#{@flavor.name}/{@text}" }

// A link may have been cut short or written by hand, so anything odd gets the usual greeting.
pub fn Greeting.from_fragment(fragment: Str) -> Greeting {
  (name, some(text)) = fragment.cut('/') else return Greeting {}
  Greeting { flavor: Flavor.from_name(name) else :caramel, text: on_one_line(text) }
}

// The box can't show a line break, so the plate mustn't have one.
fn on_one_line(text: Str) -> Text {
  var line = ""
  for char in text.chars {
    line.push_char(if char < ' ' { ' ' } else { char })
  }

  line
}

expect Greeting.from_fragment("") == Greeting { flavor: :caramel, text: "dessert" }
expect Greeting.from_fragment("berry/1/2") == Greeting { flavor: :berry, text: "1/2" }
expect Greeting.from_fragment("plum/") == Greeting { flavor: :plum, text: "" }
expect Greeting.from_fragment("tuna/a\nb") == Greeting { flavor: :caramel, text: "a b" }
