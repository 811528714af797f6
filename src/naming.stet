// Gives each rival a name that can be tiled, and that tells them from the others.
import unicode
import ./alphabet { look_of }
import ./lettering { cut_to_fit }
import ./rivalry { Rival, Rivalry }

// The number is kept apart from the text, since only the text may be cut short.
pub data Name { rival: Rival, text: Text, is_numbered: Bool = false }

pub fn Name.number(self) -> Text {
  if @is_numbered { " #{@rival + 1}" } else { "" }
}

pub fn Name.in_full(self) -> Text { @text + @number() }

fn Name.look(self, max_width: F64?) -> Text {
  look_of(if max_width is some(width) { cut_to_fit(@text, width, @number()) } else { @in_full() })
}

pub fn names_of(rivalry: Rivalry) -> List<Name> {
  told_apart(
    List.filled_by(rivalry.names.size, rival => Name { rival, text: tiled_name(rivalry, rival) }),
    none,
  )
}

// Symbols that the alphabet lacks are left out. If it lacks letters, the rival gets a number.
fn tiled_name(rivalry: Rivalry, rival: Rival) -> Text {
  var kept = ""
  for letter in rivalry.names[rival].chars {
    if alphabet.can_spell("{letter}") {
      kept.push_char(letter)
    } else if unicode.is_letter(letter) {
      return "Rival {rival + 1}"
    }
  }

  if kept.is_blank() { "Rival {rival + 1}" } else { kept.trim() }
}

// Numbers the names that would be lettered alike, whether in full or once they're cut to a width.
pub fn told_apart(take names: List<Name>, max_width: F64?) -> List<Name> {
  // A name that has no number is lettered like no other.
  claim every i in 0..result.size, j in 0..result.size {
    i == j or result[i].is_numbered or result[i].look(max_width) != result[j].look(max_width)
  }

  var first_with = Map<Text, Size>(), waiting = List.filled_by(names.size, at => Size(at))
  while waiting.pop() is some(at) {
    invariant every i in 0..names.size {
      waiting.has(i)
        or (first_with.get(names[i].look(max_width)) is some(first)
          and first < names.size
          and (first == i or (names[i].is_numbered and names[first].is_numbered)))
    }

    first = first_with.get_or_insert(names[at].look(max_width), at)
    if first == at { continue }

    // A name that gets a number is looked at again, since it may now match another.
    if not names[first].is_numbered { waiting.push(first) }
    if not names[at].is_numbered { waiting.push(at) }
    names[first].is_numbered = true
    names[at].is_numbered = true
  }

  names
}
