// The pudding's own typeface. A character is the center lines of its strokes, with "|" between
// strokes and a space between points. Here y points up: the baseline is 0, a small letter is 76
// high and a capital is 120. Strokes are joined wherever they name the same point, and a stroke of
// one point is a dot. One that touches no earlier stroke is tied on by an unseen spring, which is
// why the bowl of an @ comes before the hook that joins it to the rest.

pub table strokes(char: Char) -> Str? {
  'a'                => "60,76 60,56 60,20 62,0|60,56 46,72 26,76 7,63 0,38 7,13 26,0 46,4 60,20"
  'b'                => "0,120 0,56 0,20 0,0|0,56 14,72 34,76 53,63 60,38 53,13 34,0 14,4 0,20"
  'c'                => "52,67 31,76 9,65 0,38 9,11 31,0 52,9"
  'd'                => "60,120 60,56 60,20 61,0|60,56 46,72 26,76 7,63 0,38 7,13 26,0 46,4 60,20"
  'e'                => "0,41 29,42 58,46|58,46 51,71 30,81 8,69 0,41 8,12 29,0 49,2"
  'f'                => "50,117 31,119 19,103 18,74 18,0|-2,74 18,74 44,74"
  'g'                => "60,76 60,56 60,22 60,-10 51,-33 30,-42 8,-36|60,56 46,72 26,76 7,63 0,39 7,15 26,2 46,6 60,22"
  'h'                => "0,120 0,50 0,0|0,50 14,70 34,76 51,67 56,44 56,0"
  'i'                => "0,74 0,0|0,112"
  'j'                => "22,74 22,-16 15,-36 -4,-41|22,112"
  'k'                => "0,120 0,34 0,0|0,34 21,47 50,76|21,47 54,0"
  'l'                => "0,120 0,26 5,6 20,0"
  'm'                => "0,76 0,52 0,0|0,52 12,71 28,76 42,68 47,48 47,0|47,48 58,70 75,76 90,68 94,46 94,0"
  'n'                => "0,76 0,50 0,0|0,50 14,70 34,76 51,67 56,44 56,0"
  'o'                => "31,76 53,65 62,38 53,11 31,0 9,11 0,38 9,65 31,76"
  'p'                => "0,76 0,56 0,20 0,-42|0,56 14,72 34,76 53,63 60,38 53,13 34,0 14,4 0,20"
  'q'                => "60,76 60,56 60,20 60,-42|60,56 46,72 26,76 7,63 0,38 7,13 26,0 46,4 60,20"
  'r'                => "0,76 0,46 0,0|0,46 11,66 27,76 44,73"
  's'                => "46,79 27,84 7,78 3,60 24,44 46,28 43,7 22,0 1,5"
  't'                => "18,106 18,74 18,26 25,5 45,2|-2,74 18,74 44,74"
  'u'                => "0,76 0,32 5,9 22,0 42,6 56,26|56,76 56,26 57,0"
  'v'                => "0,76 30,0|30,0 60,76"
  'w'                => "0,76 22,0|22,0 47,62|47,62 72,0|72,0 94,76"
  'x'                => "0,76 28,38 56,0|56,76 28,38 0,0"
  'y'                => "0,76 31,2|60,76 31,2 21,-25 3,-41"
  'z'                => "2,76 52,76|52,76 0,0|0,0 54,0"
  'A'                => "0,0 12,34 42,120|42,120 72,34 84,0|12,34 72,34"
  'B'                => "0,120 0,63 0,0|0,120 30,120 52,112 58,93 50,72 28,63 0,63|28,63 55,54 65,32 57,9 32,0 0,0"
  'C'                => "82,106 58,119 32,116 10,94 0,60 10,26 32,4 58,0 82,14"
  'D'                => "0,120 0,0|0,120 28,120 54,111 72,89 78,60 72,31 54,9 28,0 0,0"
  'E'                => "0,120 0,62 0,0|0,120 60,120|0,62 48,62|0,0 60,0"
  'F'                => "0,120 0,60 0,0|0,120 60,120|0,60 48,60"
  'G'                => "80,108 57,120 31,116 9,93 0,60 9,27 30,4 57,0 80,18 86,52|86,52 52,52"
  'H'                => "0,120 0,60 0,0|70,120 70,60 70,0|0,60 70,60"
  'I'                => "20,120 20,0|0,120 20,120 40,120|0,0 20,0 40,0"
  'J'                => "54,120 54,36 47,10 27,0 8,7 0,26"
  'K'                => "0,120 0,50 0,0|0,50 22,70 66,120|22,70 70,0"
  'L'                => "0,120 0,0|0,0 58,0"
  'M'                => "0,0 4,120|4,120 50,36|50,36 96,120|96,120 100,0"
  'N'                => "0,0 0,120|0,120 74,0|74,0 74,120"
  'O'                => "46,120 71,112 87,90 92,60 87,30 71,8 46,0 21,8 5,30 0,60 5,90 21,112 46,120"
  'P'                => "0,120 0,48 0,0|0,120 30,120 55,110 64,85 55,59 30,48 0,48"
  'Q'                => "46,120 71,112 87,90 92,60 87,30 71,8 46,0 21,8 5,30 0,60 5,90 21,112 46,120|54,32 71,8 92,-12"
  'R'                => "0,120 0,52 0,0|0,120 30,120 55,111 63,87 54,62 30,52 0,52|30,52 68,0"
  'S'                => "64,110 40,120 15,116 3,95 12,73 35,61 58,48 67,26 54,5 28,0 0,12"
  'T'                => "42,120 42,0|0,120 42,120 84,120"
  'U'                => "0,120 0,42 9,12 36,0 63,12 72,42 72,120"
  'V'                => "0,120 41,0|41,0 82,120"
  'W'                => "0,120 28,0|28,0 60,96|60,96 92,0|92,0 120,120"
  'X'                => "0,120 37,60 74,0|74,120 37,60 0,0"
  'Y'                => "0,120 38,54|76,120 38,54|38,54 38,0"
  'Z'                => "2,120 70,120|70,120 0,0|0,0 72,0"
  'ø'                => "38,80 62,71 76,42 68,13 38,0 14,9 0,38 8,67 38,80|80,94 62,71 38,40 14,9 0,-12"
  'Ø'                => "48,120 74,110 91,88 96,60 91,30 74,8 48,0 22,10 5,32 0,60 5,90 22,112 48,120|88,134 74,110 48,60 22,10 8,-14"
  'æ'                => "6,80 29,88 50,76 56,45 51,14 29,0 7,5 0,23 10,41 33,45 56,45|56,45 85,45 114,47|114,47 107,77 85,89 63,77 56,45 63,13 85,0 107,3"
  'Æ'                => "0,0 16,34 56,120|56,120 72,120 128,120|72,120 72,62 72,34 72,0|16,34 72,34|72,62 118,62|72,0 128,0"
  'ß'                => "0,0 0,90 9,113 31,121 52,112 56,91 38,70|38,70 63,55 73,31 63,8 38,0"
  'ł'                => "24,120 24,64 24,26 29,6 44,0|0,48 24,64 48,80"
  'Ł'                => "20,120 20,62 20,0|20,0 78,0|0,48 20,62 52,84"
  '0'                => "34,120 56,111 66,88 68,60 66,32 56,9 34,0 12,9 2,32 0,60 2,88 12,111 34,120"
  '1'                => "0,96 30,120|30,120 30,0"
  '2'                => "2,101 16,117 39,119 58,104 58,78 40,51 0,0|0,0 66,0"
  '3'                => "4,110 28,120 51,113 57,92 48,72 26,63|26,63 52,54 62,32 52,9 27,0 0,11"
  '4'                => "56,120 0,36|0,36 56,36 76,36|56,120 56,36 56,0"
  '5'                => "58,120 8,120|8,120 4,68|4,68 29,74 53,65 63,39 53,11 27,0 0,10"
  '6'                => "54,117 30,118 10,100 1,72 0,44 9,12 33,0 56,11 64,37 55,63 33,72 12,63 0,44"
  '7'                => "0,120 66,120|66,120 22,0"
  '8'                => "32,64 11,75 5,96 14,114 32,120 50,114 59,96 53,75 32,64|32,64 8,53 0,30 10,8 32,0 54,8 64,30 56,53 32,64"
  '9'                => "10,3 34,1 54,20 63,48 64,76 55,108 31,120 8,109 0,83 9,57 31,48 52,57 64,76"
  '.'                => "0,0"
  ','                => "8,4 7,-10 0,-23"
  '…'                => "0,0|36,0|72,0"
  ':'                => "0,0|0,60"
  ';'                => "8,4 7,-10 0,-23|8,60"
  '!'                => "0,120 0,40|0,0"
  '?'                => "0,104 14,118 37,120 55,106 54,83 32,64 28,40|28,0"
  '\'' or '’' or '‘' => "2,122 0,92"
  '"' or '“' or '”'  => "2,122 0,92|34,122 32,92"
  '-' or '–' or '—'  => "0,44 20,44 40,44"
  '+'                => "0,50 30,50 60,50|30,80 30,50 30,20"
  '='                => "0,68 54,68|0,30 54,30"
  '('                => "26,126 9,103 1,76 0,50 3,24 11,1 26,-18"
  ')'                => "0,126 17,103 25,76 26,50 23,24 15,1 0,-18"
  '/'                => "0,0 48,120"
  '<'                => "56,92 0,56|0,56 56,20"
  '>'                => "0,92 56,56|56,56 0,20"
  '&'                => "82,0 60,26 28,68 15,94 22,116 42,120 56,104 49,83 28,68 6,51 0,26 13,5 38,3 60,26 76,54"
  '#'                => "34,120 29,84 22,36 17,0|82,120 77,84 70,36 65,0|4,84 29,84 77,84 100,84|0,36 22,36 70,36 96,36"
  '%'                => "22,122 42,111 42,87 22,76 2,87 2,111 22,122|108,120 66,60 24,0|110,46 130,35 130,11 110,0 90,11 90,35 110,46"
  '@'                => "66,132 30,122 6,96 0,62 9,28 33,6 62,0 92,3|86,66 76,87 53,88 40,66 50,43 62,39 77,45 86,66|89,90 86,66 95,43 115,42 128,64 122,98 99,123 66,132"
  '♥' or '❤'         => "50,0 26,24 6,52 0,79 12,100 33,100 50,78|50,78 67,100 88,100 100,79 94,52 74,24 50,0"
  else               => none
}

// An accent's points are measured from the middle of its letter's top, or of its foot if the accent
// starts at 0,0. A ring would topple many letters, so it only goes on those that are written with
// one.
pub table accent_strokes(mark: Char, base: Char) -> Str? {
  '\u{300}' | _                                      => "8,34 -10,48"                // à
  '\u{301}' | _                                      => "-8,34 10,48"                // á
  '\u{302}' | _                                      => "-18,34 0,50|0,50 18,34"     // â
  '\u{303}' | _                                      => "-26,35 -11,44 11,35 26,44"  // ã
  '\u{307}' | _                                      => "0,36"                       // ż
  '\u{308}' | _                                      => "-17,36|17,36"               // ä
  '\u{30a}' | 'a' or 'u' or 'w' or 'y' or 'A' or 'U' => ring_stroke                  // å
  '\u{30c}' | _                                      => "-18,50 0,34|0,34 18,50"     // č
  '\u{327}' | 'g'                                    => "-3,36 -3,51 6,65"           // ģ
  '\u{327}' | _                                      => "0,0 10,-22 -6,-36"          // ç
  _         | _                                      => none
}

const ring_stroke = "0,30 21,42 21,66 0,78 -21,66 -21,42 0,30"

pub fn hangs_below(accent: Str) -> Bool { accent.starts_with("0,0 ") }

// With more than this, some characters are too top-heavy to stand up again.
pub table most_accents(char: Char) -> Int {
  'a' or 'e' or 'i' or 'o' or 'u' => 2
  'A' or 'E' or 'I' or 'O' or 'U' => 2
  'a'..='z' or 'A'..='Z'          => 1
  else                            => 0
}

// Any other symbol is printed on a round dollop.
pub const dollop = "42,84 66,77 82,56 84,30 68,7 42,0 16,7 0,30 2,56 18,77 42,84"
