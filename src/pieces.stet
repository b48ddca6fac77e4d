// Collects the reusable pieces, so that one can be used before its definition or in another file.
import ./marks { Mistake, Place, Token }

pub data Piece { place: Place, tokens: List<Token> }

pub type Pieces = Map<Text, Piece>

// Moves each definition's body into `pieces`, and returns the other tokens. The mark that opened a
// definition stays, to stand for the whole of it.
pub fn extract(tokens: [Token], edit pieces: Pieces) -> List<Token> {
  var others = List<Token>(), at = 0
  while tokens.get(at) is some(token) {
    at += 1
    others.push(token)
    :mark(:define(name), place) = token else continue
    if pieces.get(name) is some(earlier) {
      fail Mistake { place, message: "the piece \"{name}\" is already defined ({earlier.place})" }
    }

    body = body_of(tokens[at..], place)
    pieces[name] = Piece { place, tokens: body }
    at += body.size + 1
  }

  others
}

// Returns the tokens before {{/piece}}.
fn body_of(rest: [Token], opened: Place) -> [Token] {
  from rest

  for at, token in rest {
    match token {
      :mark(:close(word), _) if word == "piece" => return rest[..at]
      :mark(:define(_), place) => {
        fail Mistake { place, message: "the #piece on line {opened.line} is still open" }
      }
      else => {}
    }
  }

  fail Mistake { place: opened, message: "#piece is never closed" }
}
