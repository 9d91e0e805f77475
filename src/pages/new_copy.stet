// The form that copies a set to another origin.
import markup
import server/http

// The fields take any text, so that a form that's refused can be shown again as it was typed.
pub data CopyForm is http.Form { name: Text, origin: Text = "" }

pub fn blank_section(id: Str) -> Html { section(id, CopyForm { name: "" }, "") }

pub fn section(id: Str, typed: CopyForm, refusal: Html) -> Html {
  """
    <h2>Copy to another origin</h2>
    <p>Say where the copy's origin, p, lies in this set's coordinates. A point at x here is at x - p in the copy.</p>
    <form method="post" action="/app/sets/{id}/copy">
      <label>Name <input name="name" value="{typed.name}" maxlength="200" required></label>
      <label>Origin <input name="origin" value="{typed.origin}" spellcheck="false" placeholder="-1/8,-1/8,-1/8" required></label>
      <button>Copy this set</button>
    </form>
    {refusal}
    """
}
