// A model of the ways to type one place or one name. It's written from NOTES.md, and shares no code
// with the program.

// The ways to type each are between the bars.
pub table Sign | ways: Str {
  i            | "i|I|ı|İ|i\u{307}|I\u{307}"
  acute_i      | "í|Í|i\u{301}|ı\u{301}|İ\u{301}"
  hooked_i     | "į|Į|ı\u{328}|İ\u{328}"
  z            | "z|Z"
  dotted_z     | "ż|Ż|z\u{307}"
  cedilla      | "ç|Ç|C\u{327}"
  sharp_s      | "ß|ẞ|ss|SS"
  sigma        | "σ|ς|Σ"
  ones         | "11"
  gap          | "1 1|1  1|1\t1|1\n1|1\u{a0}1|1\u{202f}1|1\u{3000}1|1 \u{2003}\t1"
}

// A sign, with a way to type it for each of two spellings.
pub data Typed { sign: Sign, ways: [u8; 2] }

// A name has to fit in a file's.
pub type Phrase = List<Typed> where 1 <= it.size <= 20

pub fn spell(phrase: [Typed], which: Int) -> Text {
  phrase
    .map(typed => {
      ways = typed.sign.ways.split('|').list()
      "{ways[Int(typed.ways[which]) % ways.size]}"
    })
    .join("")
}
