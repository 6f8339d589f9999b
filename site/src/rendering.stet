// How plainly a screen draws each text, so that nobody can freeze it by what they write. A text's
// weight is about how many elements it's drawn with, and the weights decide its rendering.
import ../../share/formatting

// A deferred text isn't laid out until it's scrolled near.
pub data Rendering { mode: RenderingMode = :full, is_deferred: Bool = false }

pub type RenderingMode = full | uncolored | as_typed

// The texts on a screen that are weighed together. One person's flood then leaves the others'
// texts as they are.
pub type Allowance =
  | person(name: Text)  // Two people with the same name share one.
  | earlier_details     // Every rewording in a history keeps a copy of the details.

pub data Written { allowance: Allowance, text: Text }

const max_allowance_weight = 20_000
const block_weight = 12

// This is what's left for each of a person's 100 replies.
const max_light_weight = max_allowance_weight / 100

// Accents, changes of direction and rare characters are slow to lay out, even with no formatting.
const max_non_ascii_characters = 5_000

data Weight {
  markup: Int = 0,           // This is for links, bits of inline code and the blocks' boxes.
  code_characters: Int = 0,  // Any character of a block may begin a line or a color.
}

fn Weight.in_full(self) -> Int { @markup + @code_characters }
fn Weight.is_light(self) -> Bool { @markup <= max_light_weight }

fn weigh(text: Str) -> Weight {
  var weight = Weight {}
  for block in formatting.blocks(text) {
    match block {
      :prose(words) => weight.markup += formatting.spans(words).count(span => span is not :plain(_))
      :listing(_, code) => {
        weight.markup += block_weight
        weight.code_characters += code.char_count()
      }
    }
  }

  weight
}

fn count_non_ascii(text: Str) -> Int { text.char_count() - text.bytes.count(byte => byte < 128) }

data AllowanceUsed { weight: Int = 0, light_texts_weight: Int = 0, non_ascii_characters: Int = 0 }

// Gives a rendering for each of the texts that share a screen, in the same order.
pub fn renderings_of(texts: [Written]) -> List<Rendering> {
  weights = texts.map(it => weigh(it.text))
  var allowances = Map<Allowance, AllowanceUsed>()
  for i, weight in weights {
    edit used = allowances.get_or_insert(texts[i].allowance, AllowanceUsed {})
    used.weight += weight.in_full()
    if weight.is_light() { used.light_texts_weight += weight.in_full() }
    used.non_ascii_characters += count_non_ascii(texts[i].text)
  }

  List.filled_by(texts.size, i => {
    used = allowances.get(texts[i].allowance) else panic("every text has been counted")
    is_deferred = used.non_ascii_characters > max_non_ascii_characters
    Rendering { mode: mode_for(weights[i], used), is_deferred }
  })
}

fn mode_for(weight: Weight, used: AllowanceUsed) -> RenderingMode {
  if used.weight <= max_allowance_weight { return :full }
  if not weight.is_light() { return :as_typed }
  if used.light_texts_weight <= max_allowance_weight { :full } else { :uncolored }
}
