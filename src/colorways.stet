// The dyes, and the colorways that a cloth can be printed in.

// `lamp` is the palest ochre, `shoot` a light green and `blush` a light rose.
pub type Dye = cotton | indigo | dusk | haze | ochre | lamp | green | shoot | rose | blush

pub table Colorway | cotton: Str | indigo: Str | dusk: Str | haze: Str | ochres: (Str, Str)
    | greens: (Str, Str) | roses: (Str, Str) {
  market    | "f4e8cc" | "151c4d" | "283a82" | "7f95cf" | ("e0951c", "ffdf6b") | ("1f9a66", "7cc98a") | ("d94f70", "f2a0a4")
  kola      | "f0ddb4" | "1c1745" | "38327c" | "958dc9" | ("d9831f", "ffd965") | ("5f9c3a", "a9cb6a") | ("cf4a5e", "ee9c8e")
  lagoon    | "f6efdc" | "0d2149" | "17457f" | "72a3cf" | ("e3a622", "ffe887") | ("12a08a", "7fd6bd") | ("e05c7e", "f7b0b4")
  hibiscus  | "f7e3d2" | "171654" | "2f3196" | "8b92dd" | ("e89a16", "ffe270") | ("2aa257", "93d37b") | ("d83f7c", "f59ab8")
  harmattan | "ecdfc3" | "18233f" | "30466f" | "8b9fbd" | ("cc9233", "fbdd7f") | ("4d9670", "9cc39a") | ("c45e6b", "e5a69e")
}

// Returns six hexadecimal digits.
pub fn Colorway.color(self, dye: Dye) -> Str {
  match dye {
    :cotton => @cotton
    :indigo => @indigo
    :dusk => @dusk
    :haze => @haze
    :ochre => @ochres.0
    :lamp => @ochres.1
    :green => @greens.0
    :shoot => @greens.1
    :rose => @roses.0
    :blush => @roses.1
  }
}
