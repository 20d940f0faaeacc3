// What letters can be made of, and the words that choose it.
import unicode
import ./springs { Feel }

// A pulled letter follows the hand by the share `stretch`, and pops out once that has gone `snap`.
pub table Material | stretch: F64 | snap: F64 | remark: Str {
  pudding          | 1.0          | 150.0     | "is plain pudding"
  sand             | 0.14         | 110.0     | "has gone dry, stiff and crumbly"
  ice              | 0.06         | 110.0     | "has frozen hard and slippery"
  honey            | 1.0          | 220.0     | "has turned slow and stretchy"
  cloud            | 1.0          | 120.0     | "has puffed up and floated off the plate"
  dough            | 1.0          | 150.0     | "is soft enough to knead"
}

table material_of(word: Str) -> Material {
  "desert" or "sand" or "dry"    => :sand
  "ice" or "cold" or "frozen"    => :ice
  "honey" or "syrup" or "melt"   => :honey
  "light" or "air" or "cloud"    => :cloud
  "dough" or "knead" or "cookie" => :dough
  else                           => :pudding
}

pub table feel_of(material: Material) -> Feel {
  :pudding => Feel {}
  :sand    => Feel { stiffness: 13000.0, memory: 2200.0, give: 0.3, damping: 9.0 }
  :ice     => Feel { stiffness: 14000.0, memory: 9000.0, give: 0.0, damping: 1.0, traction: 0.03 }
  :honey   => Feel { stiffness: 2600.0, memory: 110.0, damping: 11.0, gravity: 1200.0 }
  :cloud   => Feel { stiffness: 2500.0, memory: 60.0, gravity: 600.0, traction: 0.08, lift: 22.0 }
  :dough   => Feel { memory: 400.0, give: 0.6, damping: 9.0 }
}

// A run of letters, which is `symbols[from..to]`.
pub data Word { text: Text, from: Int, to: Int, material: Material }

// The words that aren't pudding. A word counts in any case, but not as part of a longer one.
pub fn special_words(symbols: [Text]) -> List<Word> {
  var words = List<Word>(), from = 0
  for to in 0..=symbols.size {
    if to < symbols.size and is_letter(symbols[to]) { continue }
    text = symbols[from..to].join("")
    material = material_of(text.lower_ascii())
    if material != :pudding { words.push(Word { text, from, to, material }) }
    from = to + 1
  }

  words
}

// What each symbol is made of.
pub fn materials_of(symbols: [Text]) -> List<Material> {
  var materials = List.filled(symbols.size, Material.pudding)
  for word in special_words(symbols) { materials[word.from..word.to].fill(word.material) }
  materials
}

fn is_letter(symbol: Str) -> Bool { symbol.chars.any(char => unicode.is_letter(char)) }
