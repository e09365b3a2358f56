// The routes that show a reading in a browser. A page is made from the same view as the JSON.
import error
import markup
import server/http { Anyone, Request, Response }
import server/page
import server/verbs { Verbs }
import ./publications { PublicationView }
import ./readings { ReadingView, SideView }
import ./state { database, Edition }

pub fn add_routes(edit router: http.Router<Text>) {
  router.read("GET /publications/:id/page", show_publication)
  router.read("GET /copies/:id/reading/page", show_copy)
  router.read("GET /editions/:id/reading/page", show_edition)
}

fn show_publication(_: Anyone, request: Request, id: Str) -> Response {
  page.html(200, database.read(request, state => {
    publication = publications.view_of(state, id)
    edition =
      state.editions.get(publication.edition_id) else panic("every publication has an edition")
    document(edition, publication.title, publication_note(publication), publication.reading)
  }))
}

fn show_copy(_: Anyone, request: Request, id: Str) -> Response {
  page.html(200, database.read(request, state => {
    edition = state.edition_of(error.found(state.copies.get(id)))
    document(edition, edition.title, live_note(), readings.copy_reading(state, id))
  }))
}

fn show_edition(_: Anyone, request: Request, id: Str) -> Response {
  page.html(200, database.read(request, state => {
    edition = error.found(state.editions.get(id))
    document(edition, edition.title, live_note(), readings.edition_reading(state, id))
  }))
}

fn live_note() -> Html {
  "<p class='note'>This is a live reading. It may change as scans are added or corrected.</p>"
}

fn publication_note(publication: PublicationView) -> Html {
  var note: Html =
    "<p class='published'>Published as <b class='typed'>{publication.title}</b></p>\n"
  if publication.improvable > 0 {
    sides = publication.improvable.with_noun("side is", "sides are")
    note.add("<p class='note'>{sides} improvable. A new publication would have better scans.</p>")
  }

  note
}

const style: Html = embed "pages.style.html"

fn document(edition: Edition, tab_title: Str, note: Html, reading: ReadingView) -> Html {
  main_copy: Html = if reading.main_copy is some(main) {
    "<p>Main copy: <b class='typed'>{main.name}</b></p>"
  } else {
    ""
  }

  gaps = links("Go to a gap", reading.sides.filter(side => side.source is :gap))
  illegible = links("Go to an illegible side", reading.sides.filter(side => is_illegible(side)))
  """
    <!doctype html>
    <html lang="en">
    <meta charset="utf-8">
    <meta name="viewport" content="width=device-width, initial-scale=1">
    <title>{tab_title}</title>
    {style}
    <header>
    <h1 class="typed">{edition.title}</h1>
    <p>Blocks: <b class="typed">{edition.blocks}</b></p>
    {main_copy}
    <ul class="counts">
    <li>{reading.switches.with_noun("switch", "switches")}</li>
    <li>{reading.substitutes.with_noun("substitute", "substitutes")}</li>
    <li>{reading.illegible.with_noun("illegible side", "illegible sides")}</li>
    <li>{reading.gaps.with_noun("gap", "gaps")}</li>
    </ul>
    {note}
    {gaps}
    {illegible}
    </header>
    <main>
    {reading.sides.map(side => figure(side))}
    </main>
    </html>
    """
}

fn is_illegible(side: SideView) -> Bool { side.scan?.legibility == some(:illegible) }

fn links(heading: Str, sides: [SideView]) -> Html {
  if sides.is_empty() { return "" }
  "<nav><h2>{heading}</h2>\n<ul>{sides.map(side => link(side))}</ul></nav>"
}

// The id of a side's figure, which a link to that side names.
fn anchor(side: SideView) -> Text { "leaf-{side.leaf}-{side.side.name}" }

fn link(side: SideView) -> Html {
  "<li><a href=\"#{anchor(side)}\">{side.leaf.text()} {side.side.name}</a></li>\n"
}

fn figure(side: SideView) -> Html {
  name = "Leaf {side.leaf} {side.side.name}"
  picture: Html = if side.scan is some(scan) {
    "<img loading=\"lazy\" width=\"1800\" height=\"300\" src=\"{scan.url}\" alt=\"{name}\">"
  } else {
    "<div class=\"gap\">Missing</div>"
  }

  """
    <figure id="{anchor(side)}">
    <figcaption><b>{name}</b>{marks(side).map(text => mark(text))}</figcaption>
    {picture}
    </figure>

    """
}

// What a caption says after its leaf and side.
fn marks(side: SideView) -> List<Text> {
  claim if side.source is :substitute and side.scan is some(scan) {
    result.has("Substitute from {scan.from_copy.name}")
  }

  claim result.has("Illegible") == (side.scan?.legibility == some(:illegible))
  claim if side.source is not :substitute {
    every text in result { text == "Illegible" }
  }

  var found = List<Text>()
  scan = side.scan else return found
  if side.source is :substitute { found.push("Substitute from {scan.from_copy.name}") }
  if is_illegible(side) { found.push("Illegible") }
  found
}

fn mark(text: Str) -> Html { " <span class=\"mark typed\">{text}</span>" }
