// The inspector's event codes. Each code for an activation is paired with the one that restores it.
import ./ids { Code }

pub data CodePair { activation: Code, restore: Code }

pub fn CodePair.has(self, code: Code) -> Bool { code == @activation or code == @restore }

pub CodePair is Shown {
  fn text(self) -> Text { "{@activation.zero_pad(4)}:{@restore.zero_pad(4)}" }
}

pub CodePair is FromText {
  misfit = "must be two Contact ID codes of four digits, such as 1110:3110"

  fn read(text: Str) -> CodePair? {
    (activation, restore) = text.cut(':')
    CodePair {
      activation: try ids.parse_code(activation),
      restore: try ids.parse_code(try restore),
    }
  }
}

// With each code used once, no report can be read in two ways, or restore two activations.
pub type Codes = List<CodePair>
  where it.size > 0 and has_each_code_once(it),
    "must be given at least once, and can't use a code twice"

fn has_each_code_once(pairs: [CodePair]) -> Bool {
  codes = pairs.map(pair => pair.activation) + pairs.map(pair => pair.restore)
  Set.of(codes).size == codes.size
}

pub fn is_activation(code: Code, pairs: [CodePair]) -> Bool {
  pairs.any(pair => pair.activation == code)
}

pub fn is_restore(code: Code, pairs: [CodePair]) -> Bool { pairs.any(pair => pair.restore == code) }

pub fn is_given(code: Code, pairs: [CodePair]) -> Bool {
  is_activation(code, pairs) or is_restore(code, pairs)
}
