// Draws what someone has written, with its links and its code.
import extra/code_view
import ../../share/formatting

pub const formatting_hint = "Links work. Put `code` in backticks, or between two lines of ```."

pub view Writing(text: Str) {
  <div class="writing">
    for i, block in formatting.blocks(text) key i {
      match block {
        :prose(words) => <Paragraph text={words}/>
        :listing(language, code) => <code_view.Code
          text={code}
          language={language}
          line_numbers={false}
          wrap={true}
        />
      }
    }
  </div>
}

view Paragraph(text: Str) {
  <p>
    for i, span in formatting.spans(text) key i {
      match span {
        :plain(words) => "{words}"
        :code(code) => <code>{code}</code>
        :link(address) => <a href={safe_href(address)} rel="noreferrer">{address}</a>
      }
    }
  </p>
}
