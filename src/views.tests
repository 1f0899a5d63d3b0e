// What a label can do to the instructions, which the claims on replies leave out.
import ./samples { at, inside, large, medium, on, plan_of, small }

// Each kind of sentence has the label, both as its own piece's and as its support's. It's put
// straight into the plan, so it may be one that only an older version could save.
fn instructions_with(label: Str) -> List<Text> {
  var plan = plan_of([
    ("bottom", large, at(1, 500, 400)),
    ("inner", small, inside("bottom", 20, 0)),
    ("cover", large, on("bottom", :rim_to_rim)),
    ("top", medium, on("cover", :base_to_base)),
  ])
  for id in plan.pieces.keys() { plan.pieces[id].details.label = label }
  of_loading_order(plan).steps.map(step => step.instruction)
}

fn sentences_naming(name: Str) -> List<Text> {
  [
    "Stand {name} on shelf 1, 500 mm from the left and 400 mm from the back.",
    "Nest {name} in {name} (step 1), off centre by 20 mm to the right.",
    "Turn {name} upside down, and set it rim to rim on {name} (step 1).",
    "Stand {name} base to base on {name} (step 3).",
  ]
}

// The embeddings, overrides and isolates, and the marks that end them.
const direction_marks = "\u{202A}\u{202B}\u{202C}\u{202D}\u{202E}\u{2066}\u{2067}\u{2068}\u{2069}"

// What the master takes for the instruction's own words. The curly quotes have to come in pairs.
fn outside_quotes(instruction: Str) -> Text {
  var outside = "", is_open = false
  for char in instruction.chars {
    if char is '“' | '”' {
      expect is_open == (char == '”')
      is_open = not is_open
      outside.push_char(char)
    } else if not is_open {
      outside.push_char(char)
    }
  }

  outside
}

fn expect_shown(chars: [Char]) {
  var shown = Text.from_chars(chars)
  for mark in direction_marks.chars { shown = shown.replace("{mark}", "") }
  shown = shown.replace("“", `"`).replace("”", `"`)

  instructions = instructions_with(Text.from_chars(chars))
  expect instructions.map(outside_quotes) == sentences_naming("“”")
  expect instructions == sentences_naming("“{shown}”")
}

// Any character may be drawn, but the awkward ones come often, so that they meet.
type Drawn = any_char(Char) | awkward(u8)
type DrawnLabel = List<Drawn> where 1 <= it.size <= 100

test "whatever a label holds, the rest of its instruction is the same" (label: DrawnLabel) {
  awkward = "{direction_marks}“”\" (.\n\u{5E2}".char_list()
  expect_shown(label.map(drawn => match drawn {
    :any_char(char) => char
    :awkward(index) => awkward[Int(index) % awkward.size]
  }))
}

test "each character up to the end of Unicode's punctuation is shown as it should be" {
  for code in 0..=0x206F {
    char = Char.of(u32(code)) else panic("it's a character")
    expect_shown([char, 'P', char])
  }
}
