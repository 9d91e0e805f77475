// What every page has around it.
import markup
import server/http { Anyone, Response }
import server/page
import server/verbs { Verbs }

const style: Html = embed "style.html"
const live_script: Literal = embed "live.js"

pub fn add_routes(edit router: http.Router<Text>) {
  router.read("GET /app/live.js", (_: Anyone) => http.asset("text/javascript", live_script))
}

pub fn for_anyone(status: u16, title: Str, content: Html) -> Response {
  document(status, title, "", content)
}

// For a request that failed, and has no page of its own to come back on.
pub fn failure_page(status: u16, content: Html) -> Response {
  for_anyone(status, "That didn't work", content)
}

pub fn for_member(title: Str, content: Html, status: u16 = 200) -> Response {
  sign_out: Html = `<form method="post" action="/app/logout"><button>Sign out</button></form>`
  document(status, title, sign_out, content)
}

// A part that the browser draws again when one of the member's sets changes. A page has only one.
// Give each link, menu and button in it an id, by which it keeps the keyboard's focus.
pub fn live(content: Html) -> Html {
  """
    <div id="live">{content}</div>
    <script type="module" src="/app/live.js"></script>
    """
}

// A part that follows the live one, and that's typed in. The browser adds it as soon as the page
// has it, and never draws it again.
pub fn kept(content: Html) -> Html { "<section id=\"kept\">{content}</section>" }

pub fn reason(message: Str) -> Html { "<p class=\"rejected\">{message}</p>" }

// For a reason that's far down its page. Taking the focus scrolls the page to it.
pub fn focused_reason(message: Str) -> Html {
  """
    <p class="rejected" tabindex="-1" autofocus>{message}</p>
    """
}

pub fn codes(texts: [Text]) -> List<Html> {
  var items = List<Html>()
  for text in texts { items.push("<code>{text}</code> ") }
  items
}

fn document(status: u16, title: Str, menu: Html, content: Html) -> Response {
  page.html(status, """
    <!doctype html>
    <html lang="en">
    <meta charset="utf-8">
    <meta name="viewport" content="width=device-width, initial-scale=1">
    <title>{title}</title>
    {style}
    <header><a href="/">Wyckoff positions</a>{menu}</header>
    <main><h1>{title}</h1>{content}</main>
    </html>
    """)
}
