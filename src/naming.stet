// Gives each rival a name that can be tiled, and that tells them from the others.
import unicode
import ./alphabet { look_of }
import ./rivalry { Rival, Rivalry }

// The number is kept apart from the text, since only the text may be cut short.
pub data Name { rival: Rival, text: Text, is_numbered: Bool = false }

pub fn Name.number(self) -> Text {
  if @is_numbered { " #{@rival + 1}" } else { "" }
}

pub fn Name.in_full(self) -> Text { @text + @number() }

pub fn names_of(rivalry: Rivalry) -> List<Name> {
  var names =
    List.filled_by(rivalry.names.size, rival => Name { rival, text: tiled_name(rivalry, rival) })
  number_the_alike(edit names)
  names
}

// Symbols that the alphabet lacks are left out. If it lacks letters, the rival gets a number.
fn tiled_name(rivalry: Rivalry, rival: Rival) -> Text {
  var kept = ""
  for letter in rivalry.names[rival].chars {
    if alphabet.can_spell("{letter}") {
      kept.push_char(letter)
    } else if unicode.is_letter(letter) {
      return "Rival {rival + 1}"
    }
  }

  if kept.is_blank() { "Rival {rival + 1}" } else { kept.trim() }
}

// A name that gets a number is looked at again, since it may now match another.
fn number_the_alike(edit names: [Name]) {
  var first_with = Map<Text, Size>(), waiting = List.filled_by(names.size, at => Size(at))
  while waiting.pop() is some(at) {
    first = first_with.get_or_insert(look_of(names[at].in_full()), at)
    if first == at { continue }
    for twin in [first, at] {
      if names[twin].is_numbered { continue }
      names[twin].is_numbered = true
      waiting.push(twin)
    }
  }
}
