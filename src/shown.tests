// Reads back what a page shows, for the tests.
import html
import server/scenarios { anonymous }

// `words` is all the text of one side, and `pictures` has the address of each of its pictures.
pub data ShownSide { id: Text, words: Text, pictures: List<Text> }

// `top` has the lines of text that come before the sides.
pub data ShownPage { top: List<Text> = [], links: List<Text> = [], sides: List<ShownSide> = [] }

fn attribute(tag: html.Tag, name: Str) -> Text {
  tag.get(name) else panic("a tag lacks its {name}")
}

// Opens a page with no account. It fails if the page has a script, or a picture that isn't lazy.
pub fn open_page(path: Str) -> ShownPage {
  reply = anonymous().get(path)
  expect reply.status() == 200 and reply.header("content-type") == "text/html; charset=utf-8"
  var page = ShownPage {}, words = ""
  for token in html.tokens(reply.body) {
    match token {
      :text(text) => words.add(text)
      :start(tag) => match tag.name[..] {
        "script" | "link" => panic("a page needs no other file")
        "header" => words.clear()
        "a" => page.links.push(attribute(tag, "href"))
        "figure" => {
          expect words.is_blank()
          page.sides.push(ShownSide { id: attribute(tag, "id"), words: "", pictures: [] })
        }
        "img" => {
          expect attribute(tag, "loading") == "lazy"
          page.sides[page.sides.size - 1].pictures.push(attribute(tag, "src"))
        }
        else => {}
      }
      :end(name) => if name == "header" or name == "figure" {
        lines: List<Text> =
          replace(edit words, "").lines().filter(line => not line.is_blank()).map(line => copy line)
        if name == "header" {
          page.top = lines
        } else {
          page.sides[page.sides.size - 1].words = lines.join(" ")
        }
      }
      :comment(_) => {}
    }
  }

  page
}
