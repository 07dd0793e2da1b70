// The shapes of the mint's letters, in the notation of curves.stet. A capital runs from 0 at its
// top to 100 at its foot. These are only the middles of the strokes, and punch.stet adds the
// weight.

pub table skeleton(character: Char) -> Str? {
  'A'  => "0,100 35,0! 70,100; 13,66 57,66"
  'B'  => "0,0 0,100; 0,0 24,0! 46,22 22,47! 0,47; 22,47 52,72 26,100! 0,100"
  'C'  => "66,13 41,0 11,15 0,50 11,85 41,100 67,86; 66,4 67,26"
  'D'  => "0,0 0,100; 0,0 24,0! 56,15 67,50 56,85 24,100! 0,100"
  'E'  => "0,0 0,100; 0,0 48,0! 50,17; 0,48 36,48; 37,38 37,58; 0,100 50,100! 54,81"
  'F'  => "0,0 0,100; 0,0 48,0! 50,17; 0,50 35,50; 36,40 36,60"
  'G'  => "66,13 41,0 11,15 0,50 11,85 41,100 66,91! 66,58; 66,4 67,25; 50,58 76,58"
  'H'  => "0,0 0,100; 60,0 60,100; 0,49 60,49"
  'I'  => "0,0 0,100"
  'J'  => "30,0 30,72! 26,93 12,100 -4,88"
  'K'  => "0,0 0,100; 54,0 2,54; 17,41 60,100"
  'L'  => "0,0 0,100; 0,100 48,100! 52,80"
  'M'  => "0,100 6,0! 43,94! 80,0! 86,100"
  'N'  => "0,100 0,0! 62,100! 62,0"
  'O'  => "38,0 66,15 76,50 66,85 38,100 10,85 0,50 10,15 z"
  'P'  => "0,0 0,100; 0,0 24,0! 49,27 22,56! 0,56"
  'Q'  => "38,0 66,15 76,50 66,85 38,100 10,85 0,50 10,15 z; 38,80 58,104 80,112"
  'R'  => "0,0 0,100; 0,0 24,0! 47,25 21,52! 0,52; 22,52 59,100"
  'S'  => "46,11 25,0 3,21 24,48 48,76 24,100 0,87; 46,4 47,23; 0,96 -1,75"
  'T'  => "35,0 35,100; -1,18 1,0! 69,0! 71,18"
  'U'  => "0,0 0,62! 7,90 31,100 55,90 61,62! 61,0"
  'V'  => "0,0 34,100! 68,0"
  'W'  => "0,0 25,100! 50,8! 75,100! 100,0"
  'X'  => "1,0 61,100; 59,0 0,100"
  'Y'  => "0,0 31,55! 62,0; 31,55 31,100"
  'Z'  => "2,18 4,0! 56,0! 0,100! 56,100! 59,81"
  'Æ'  => "0,100 48,0! 96,0! 98,17; 52,0 52,100; 18,64 52,64; 52,48 86,48; 52,100 98,100! 101,81"
  'Œ'  => "56,2 36,0 10,15 0,50 10,85 36,100 56,98; 58,0 58,100; 58,0 102,0! 104,17; 58,48 92,48; 58,100 104,100! 107,81"
  'Ø'  => "38,0 66,15 76,50 66,85 38,100 10,85 0,50 10,15 z; 70,-3 6,103"
  'Þ'  => "0,0 0,100; 0,23 24,23! 49,49 22,76! 0,76"
  'Ð'  => "0,0 0,100; 0,0 24,0! 56,15 67,50 56,85 24,100! 0,100; -14,49 28,49"
  'Ł'  => "0,0 0,100; 0,100 48,100! 52,80; -14,62 26,38"
  'ß'  => "0,100 0,30! 8,6 28,0 48,8! 26,42! 54,68 44,96 24,97"
  '0'  => "27,0 48,18 53,50 48,82 27,100 6,82 0,50 6,18 z"
  '1'  => "20,0 20,100; 0,18 18,2"
  '2'  => "2,20 24,0 46,24 30,60 0,100! 48,100! 51,83"
  '3'  => "2,13 24,0 44,21 19,46! 48,71 23,100 0,88"
  '4'  => "42,100 42,0! 0,70! 58,70"
  '5'  => "46,0 8,0! 4,44! 26,39 48,68 23,100 0,88"
  '6'  => "42,1 12,22 0,66 25,100 49,70 26,42 1,58"
  '7'  => "0,17 2,0! 50,0! 16,100"
  '8'  => "25,0 44,21 25,47 0,75 25,100 50,75 25,47 6,21 z"
  '9'  => "7,99 37,78 49,34 24,0 0,30 23,58 48,42"
  '&'  => "72,99 40,70 12,22 27,0 42,19 22,48 0,76 26,100 52,82 64,50; 52,50 76,50"
  '.'  => "0,94 0,94"
  ','  => "4,92 4,92; 6,94 4,106 -4,114"
  ':'  => "0,28 0,28; 0,76 0,76"
  '·'  => "0,50 0,50"
  '\'' => "2,2 0,30"
  '’'  => "4,6 4,6; 6,8 4,20 -4,30"
  '-'  => "0,54 30,54"
  '+'  => "0,50 56,50; 28,22 28,78"
  '!'  => "0,2 0,64; 0,94 0,94"
  '?'  => "0,17 20,0 41,21 20,50 18,66; 18,94 18,94"
  '✠'  => "0,50 92,50; 46,4 46,96; 0,42 0,58; 92,42 92,58; 30,2 62,2; 30,98 62,98"
  '★'  => "36,14 58,82! 0,40! 72,40! 14,82! 36,14; 36,52 36,52"
  else => none
}

// An accent, by its combining character. It's drawn for a letter whose middle is at 0.
pub table accent(mark: Char) -> Str? {
  '\u{300}' => "-10,-32 8,-18"
  '\u{301}' => "-8,-18 10,-32"
  '\u{302}' => "-16,-17 0,-31! 16,-17"
  '\u{303}' => "-19,-20 -9,-29 9,-21 19,-30"
  '\u{304}' => "-17,-23 17,-23"
  '\u{306}' => "-16,-31 0,-19 16,-31"
  '\u{307}' => "0,-25 0,-25"
  '\u{308}' => "-15,-25 -15,-25; 15,-25 15,-25"
  '\u{30a}' => "0,-30 10,-20 0,-10 -10,-20 z"
  '\u{30b}' => "-16,-18 -4,-32; 6,-18 18,-32"
  '\u{30c}' => "-16,-31 0,-17! 16,-31"
  '\u{327}' => "2,103 8,113 -6,119"
  '\u{328}' => "18,103 12,114 26,118"
  else      => none
}
