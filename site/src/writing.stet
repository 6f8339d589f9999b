// Draws what someone has written, with its links and its code.
import extra/code_view
import extra/viewer_parts
import ../../share/formatting
import ./rendering { Rendering }

pub const formatting_hint = "Links work. Put `code` in backticks, or between two lines of ```."

// A screen that has many texts gets their renderings from `renderings_of`.
pub view Writing(text: Str, rendering: Rendering = Rendering {}) {
  <div class="writing" class.is-deferred={rendering.is_deferred} style.--length={text.char_count()}>
    if rendering.mode is :as_typed {
      <p>{text.trim()}</p>
    } else {
      for i, block in formatting.blocks(text) key i {
        match block {
          :prose(words) => <Paragraph text={words}/>
          :listing(language, code) if rendering.mode is :uncolored => <UncoloredCode
            code={code}
            language={language}
          />
          :listing(language, code) => <code_view.Code
            text={code}
            language={language}
            line_numbers={false}
            wrap={true}
          />
        }
      }
    }
  </div>
}

// code_view has an element for each line, even with no language to color.
view UncoloredCode(code: Str, language: Str) {
  <viewer_parts.Frame>
    <viewer_parts.Bar>
      <viewer_parts.Title text={language}/>
      <viewer_parts.CopyButton text={() => Text(code)} label="Copy code" is_short={true}/>
    </viewer_parts.Bar>
    <pre dir="ltr" translate="no"><code>{code}</code></pre>
  </viewer_parts.Frame>
}

view Paragraph(text: Str) {
  <p>
    for i, span in formatting.spans(text) key i {
      match span {
        :plain(words) => "{words}"
        :code(code) => <code>{code}</code>
        :link(address) => <a href={safe_href(address)} rel="noreferrer">{address}</a>
      }
    }
  </p>
}
