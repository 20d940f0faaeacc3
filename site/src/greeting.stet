// What a link carries from one friend to another. It's kept after the "#", as in
// #berry/hello, which a browser never sends to the server.

pub table Flavor | label: Str {
  caramel        | "Caramel"
  berry          | "Strawberry"
  plum           | "Plum"
  matcha         | "Matcha"
}

// One character can have any number of accents, and thousands of them hang a browser. A full row of
// the longest emoji is 2,100 bytes.
const max_link_bytes = 4000

pub data Greeting { flavor: Flavor = :caramel, text: Text = "dessert" }

pub fn Greeting.link(self) -> Href { "#{@flavor.name}/{@text}" }

// A link may have been cut short or written by hand, so this serves what it can make out.
pub fn Greeting.from_fragment(fragment: Str) -> Greeting {
  claim result.text.size <= max_link_bytes

  (name, some(text)) = fragment.cut('/') else return Greeting {}
  Greeting {
    flavor: Flavor.from_name(name) else :caramel,
    text: on_one_line(text).first_bytes(max_link_bytes),
  }
}

// The box can't show a line break, so the plate mustn't have one.
fn on_one_line(text: Str) -> Text {
  var line = ""
  for char in text.chars {
    line.push_char(if char < ' ' { ' ' } else { char })
  }

  line
}

expect Greeting.from_fragment("") == Greeting { flavor: :caramel, text: "dessert" }
expect Greeting.from_fragment("berry/1/2") == Greeting { flavor: :berry, text: "1/2" }
expect Greeting.from_fragment("plum/") == Greeting { flavor: :plum, text: "" }
expect Greeting.from_fragment("tuna/a\nb") == Greeting { flavor: :caramel, text: "a b" }

test "a link has room for a full row of the longest emoji" {
  text = "👩🏽\u{200d}❤\u{fe0f}\u{200d}💋\u{200d}👨🏿".repeat(60)
  expect text.size == 2100 and Greeting.from_fragment("plum/{text}").text == text
}
