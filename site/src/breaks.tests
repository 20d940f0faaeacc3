import ./glyph { symbols_of }

fn broken(text: Str, width: Width = :narrow) -> Text {
  symbols = symbols_of(text)
  spans_of(symbols, width).map(span => symbols[span.from..span.to].join("")).join("/")
}

const longest = "Happy birthday to the best sister in the whole world, Josie!"

expect Width.of_window(599) == :narrow and Width.of_window(600) == :wide
expect broken("Happy birthday, Josephine!") == "Happy/birthday,/Josephine!"
expect broken("Happy birthday, Josephine!", :wide) == "Happy birthday, Josephine!"
expect broken("Yummy dessert for you") == "Yummy/dessert for/you"
expect broken("Yummy desert for you") == "Yummy desert/for you"
expect broken("Have a wonderful day") == "Have a/wonderful/day"
expect broken("Wonderfully a masterpiece") == "Wonderfully/a/masterpiece"
expect broken("Wonderfully  masterpiece") == "Wonderfully/masterpiece"
expect broken(longest) == "Happy birthday/to the best/sister in the/whole world,/Josie!"
expect broken(longest, :wide) == "Happy birthday to the best/sister in the whole world,/Josie!"
expect broken("Congratulations, Sam and Jo!") == "Congratulations,/Sam and Jo!"
expect broken("{"a".repeat(25)} ok") == "{"a".repeat(20)}/aaaaa ok"
expect broken("Hello there, ") == "Hello there,"
expect broken("Hello there, J") == "Hello there,/J"
expect broken("יום הולדת שמח שרה") == "יום הולדת/שמח שרה"
expect broken("Søren Łukasz Grüße #1 Æ æ Ø ł @ 9%") == "Søren Łukasz/Grüße #1 Æ æ/Ø ł @ 9%"

test "a flag is one character, and a no-break space is part of its word" {
  expect broken("🇸🇪".repeat(10) + " e\u{301}") == "🇸🇪".repeat(10) + " e\u{301}"
  expect broken("Happy\u{a0}birthday, Jo") == "Happy\u{a0}birthday,/Jo"
}

test "spaces alone make one tier, and those at the text's start count" {
  expect broken("") == "" and broken(" ".repeat(60)) == " ".repeat(12)
  expect broken("  Hello there") == "  Hello/there"
  expect broken("{" ".repeat(15)}hello") == "{" ".repeat(12)}/hello"
}

// README.md's rule, a word at a time, for text that has a byte to each character.
fn model_tiers(text: Str, length: Int) -> List<Text> {
  var tiers = List<Text>(), rest: Text = text.trim_end()
  loop {
    var tier = "", so_far = ""
    for word in rest.split(' ') {
      so_far.add(word)
      if not word.is_empty() and so_far.size <= length { tier = so_far }
      so_far.add(" ")
    }

    if tier.is_empty() { tier = rest.first_bytes(length) }
    tiers.push(tier.trim_end())
    rest = rest[tier.size..].trim_start()
    if rest.is_empty() { return tiers }
  }
}

type WordSize = Int where 0 <= it <= 35

test "any words and spaces break as a plain model breaks them" (
  words: [(WordSize, Bool); 30],
  size: u8,
  width: Width,
) {
  all = words.map(((long, is_long)) => "x".repeat(if is_long { long } else { long % 4 })).join(" ")
  for text in [all.first_bytes(60), all.first_bytes(Int(size) % 60)] {
    word = text.split(' ').list().map(it => it.size).max() else 0
    var length: Int = if width == :wide { 30 } else { min(max(word, 12), 20) }
    while model_tiers(text, length).size > 5 { length += 1 }
    tiers = broken(text, width).split('/').list().map(tier => tier.trim_end())
    expect tiers.join("/") == model_tiers(text, length).join("/")
  }
}

test "the length grows until five tiers hold words of any one size" {
  text = "{"x".repeat(each(1..=21))} ".repeat(30).first_bytes(60)
  expect broken(text).split('/').list().size <= 5
}

expect broken("abcdef ".repeat(8)) == "abcdef abcdef/".repeat(3) + "abcdef abcdef"
