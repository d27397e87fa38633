// Lays out the SVG page: a heading, a key, and a face for each hour, one below another.
import markup
import ./callouts
import ./dial { number }
import ./face { Layout }
import ./plan { Kind }
import ./review { Review }

const style: Html = embed "style.html"

const margin = 40.0
const heading_height = 150.0
const side_width = 300.0  // from a face's rim to the margin

pub fn render(title: Str, reviews: [Review]) -> Text {
  layout = Layout(reviews)
  width = number(2.0 * (layout.rim + side_width + margin))
  var panels = List<Html>(), top = heading_height
  for review in reviews {
    half_height = max(layout.rim + 64.0, callouts.height_needed(review) / 2.0)
    center = dial.Point { x: width / 2.0, y: top + half_height }
    panels.push("""
      <path class='divider' d='M{margin},{number(top)} H{number(width - margin)}'/>
      <g transform='translate({center.text()})'>
      {callouts.draw(review, layout.rim, half_height)}{face.draw(review, layout)}</g>

      """)
    top += 2.0 * half_height
  }

  height = number(top)
  heading = dial.shorten(title, (width - 2.0 * margin) / 34.0)
  page: Html = """
    <svg xmlns='http://www.w3.org/2000/svg' width='{width}' height='{height}' viewBox='0 0 {width} {height}'>
    <title>{title}</title>
    {style}<rect class='paper' width='100%' height='100%'/>
    <text class='title' x='{margin}' y='62'>{heading}</text>
    <g transform='translate({margin},98)'>{plan_key()}</g>
    <g transform='translate({margin},126)'>{log_key(reviews)}</g>
    {panels}</svg>

    """
  page.xml()
}

fn swatch(class: Str) -> Html {
  "<rect class='{class}' y='-13' width='16' height='16' rx='2'/>"
}

fn plan_key() -> Html {
  pin: Html = "<path class='fixed' d='M8,-14 V0'/><circle class='pin' cx='8' r='4'/>"
  key_row(Kind.all.map(kind => (swatch(kind.name), Text(kind.name))) + [(pin, "fixed start")])
}

fn log_key(reviews: [Review]) -> Html {
  if reviews.all(review => review.rings.is_empty()) { return "" }
  key_row([
    (swatch("aired music"), "as aired, a ring for each morning"),
    (swatch("overrun"), "overrun"),
    (swatch("unplanned"), "not in the plan"),
    (swatch("late"), "usually late"),
    (swatch("early"), "usually early"),
  ])
}

fn key_row(items: [(Html, Text)]) -> Html {
  var parts = List<Html>(), x = 0
  for (symbol, meaning) in items {
    parts.push("<g transform='translate({x},0)'>{symbol}<text x='23'>{meaning}</text></g>")
    x += 50 + 7 * meaning.size
  }

  "{parts}"
}
