// The units that recipes use.
import ./words { skip_phrase }

// A `gauge` says how much, as ounces do. The others are counted: a `container` is what food is sold
// in, a `portion` is a natural piece of it, and a `dab` is left to the cook.
pub type Kind = gauge | container | portion | dab

// A unit may also be spelled as its name, and any spelling may be plural.
pub table Unit | kind: Kind | spellings: Str {
  teaspoon     | :gauge     | "tsp,teaspoonful"
  tablespoon   | :gauge     | "tbsp,tbs,tbl,tblsp,tb,tablespoonful"
  cup          | :gauge     | "c,cupful"
  fluid_ounce  | :gauge     | "fluid ounce,fluid oz,fl oz,fl. oz,fl.oz,floz"
  pint         | :gauge     | "pt"
  quart        | :gauge     | "qt"
  gallon       | :gauge     | "gal"
  milliliter   | :gauge     | "ml,millilitre,cc"
  centiliter   | :gauge     | "cl"
  deciliter    | :gauge     | "dl"
  liter        | :gauge     | "l,litre,ltr"
  ounce        | :gauge     | "oz"
  pound        | :gauge     | "lb,#"
  gram         | :gauge     | "g,gr,gm,grm,gramme"
  kilogram     | :gauge     | "kg,kilo"
  inch         | :gauge     | "in,\",”,\u{2033}"
  centimeter   | :gauge     | "cm,centimetre"
  count        | :gauge     | "ct"
  can          | :container | "tin"
  jar          | :container | ""
  bottle       | :container | ""
  package      | :container | "pkg,pack"
  packet       | :container | "pkt,envelope,sachet,pouch"
  box          | :container | ""
  bag          | :container | "sack"
  carton       | :container | ""
  container    | :container | "tub,punnet"
  tube         | :container | ""
  block        | :container | "brick"
  bar          | :container | ""
  log          | :container | ""
  loaf         | :container | "loaves"
  piece        | :container | "pc"
  stick        | :portion   | ""
  clove        | :portion   | ""
  slice        | :portion   | "rasher"
  strip        | :portion   | ""
  sheet        | :portion   | ""
  sprig        | :portion   | ""
  stalk        | :portion   | ""
  head         | :portion   | ""
  ear          | :portion   | ""
  scoop        | :portion   | ""
  drop         | :portion   | ""
  dozen        | :portion   | "doz"
  bunch        | :dab       | ""
  pinch        | :dab       | ""
  dash         | :dab       | ""
  splash       | :dab       | ""
  knob         | :dab       | ""
  handful      | :dab       | ""
}

pub fn Unit.is_length(self) -> Bool { self is :inch | :centimeter }

// Returns the unit that `text` starts with, and the text that's left.
pub fn read(text: Str) -> (Unit, Str)? {
  if text.bytes is ['#', '0'..='9', ..] { return none }  // A #10 can has no pounds.
  (unit, rest) = try read_spelling(text)

  // A T-bone isn't a spoon, though a 14-oz-can is in ounces.
  if rest.bytes is ['-', 'a'..='z' | 'A'..='Z', ..] and read_spelling(rest[1..]) is none {
    return none
  }

  (unit, rest.trim_prefix("."))
}

fn read_spelling(text: Str) -> (Unit, Str)? {
  // This is the one place where a capital changes the meaning.
  if skip_phrase(text, "t") is some(rest) {
    return (if text.starts_with("T") { :tablespoon } else { :teaspoon }, rest)
  }

  for (spelling, unit) in all_spellings {
    if skip_phrase(text, spelling) is some(rest) { return (unit, rest) }
  }

  none
}

const all_spellings = list_spellings()

fn list_spellings() -> List<(Text, Unit)> {
  var spellings = List<(Text, Unit)>()
  for unit in Unit.all {
    for stem in "{unit.name},{unit.spellings}".split(',') {
      if stem == "" { continue }
      ending = if stem.bytes is [.., 'h' | 'x'] { "es" } else { "s" }
      spellings.push((stem, unit))
      spellings.push(("{stem}{ending}", unit))
    }
  }

  spellings
}
