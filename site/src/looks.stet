// How plainly a screen draws each text, so that nobody can freeze it by what they write. Each
// writer has an allowance of their own, so one person's flood leaves the others' texts as they are.
import ../../share/formatting

pub type Style = full | uncolored | as_typed

// A deferred text isn't laid out until it's scrolled near.
pub data Look { style: Style = :full, is_deferred: Bool = false }

// Two people with the same name count as one writer.
pub data Written { writer: Text, text: Text }

// A weight is about how many elements a text is drawn with.
const max_weight_each = 20_000
const block_weight = 12

// This is what's left for each of a person's 100 replies.
const max_light_weight = max_weight_each / 100

// Accents, changes of direction and rare characters are slow to lay out, even with no formatting.
const max_non_ascii_each = 5_000

// Any character of a block may begin a line or a color, which is an element too.
data Cost { uncolored: Int, colors: Int, non_ascii: Int }

fn Cost.full(self) -> Int { @uncolored + @colors }
fn Cost.is_light(self) -> Bool { @uncolored <= max_light_weight }

fn cost_of(text: Str) -> Cost {
  var uncolored = 0, colors = 0
  for block in formatting.blocks(text) {
    match block {
      :prose(words) => uncolored += formatting.spans(words).count(span => span is not :plain(_))
      :listing(_, code) => {
        uncolored += block_weight
        colors += code.char_count()
      }
    }
  }

  Cost { uncolored, colors, non_ascii: text.char_count() - text.bytes.count(byte => byte < 128) }
}

data Total { all: Int = 0, light: Int = 0, non_ascii: Int = 0 }

// Gives a look for each of the texts that share a screen, in the same order.
pub fn looks_of(texts: [Written]) -> List<Look> {
  costs = texts.map(it => cost_of(it.text))
  var totals = Map<Text, Total>()
  for i, cost in costs {
    edit total = totals.get_or_insert(texts[i].writer, Total {})
    total.all += cost.full()
    if cost.is_light() { total.light += cost.full() }
    total.non_ascii += cost.non_ascii
  }

  List.filled_by(texts.size, i => {
    total = totals.get(texts[i].writer) else panic("every writer has been counted")
    Look { style: style_of(costs[i], total), is_deferred: total.non_ascii > max_non_ascii_each }
  })
}

fn style_of(cost: Cost, total: Total) -> Style {
  if total.all <= max_weight_each { return :full }
  if not cost.is_light() { return :as_typed }
  if total.light <= max_weight_each { :full } else { :uncolored }
}
