fn modes_of(texts: [Text]) -> List<RenderingMode> {
  renderings_of(texts.map(text => Written { allowance: :person("bo"), text }))
    .map(rendering => rendering.mode)
}

fn copies<T: Copy>(count: Size, item: T) -> List<T> { List.filled(count, item) }

// It has ten code blocks, ten links and twenty bits of inline code.
fn how_to(code: Str) -> Text { "`a` or `b` at http://a\n```sh\n{code}\n```\n".repeat(10) }

test "a person's texts are drawn in full until they weigh over 20,000" {
  bits: Text = "`a` ".repeat(1_000)
  expect modes_of(copies(20, bits)) == copies(20, RenderingMode.full)
  expect modes_of(copies(20, bits) + ["http://a"]) == copies(20, RenderingMode.as_typed) + [:full]
}

test "in a flood, light texts keep their formatting, and their colors unless they weigh too much" {
  expect modes_of(copies(100, how_to("make"))) == copies(100, RenderingMode.full)
  expect modes_of(copies(100, how_to("make clean"))) == copies(100, RenderingMode.uncolored)

  flood: List<Text> = copies(97, "```\na\n```\nb\n".repeat(416))
  edges: List<Text> = [how_to("make\n".repeat(80)), "`a` ".repeat(200), "`a` ".repeat(201)]
  expect modes_of(edges + flood)[..4] == [:full, :full, :as_typed, :as_typed]
}

test "one person's flood leaves another's text as it is" {
  text: Text = each("`é` ".repeat(1_250), "```js\n{"é+".repeat(2_000)}")
  flood = copies(100, Written { allowance: :person("bo"), text })
  renderings = renderings_of([Written { allowance: :person("ann"), text }] + flood)
  expect renderings[0] == Rendering {}
  expect renderings[1].mode is not :full and renderings[1].is_deferred
}
