// Redraws the page's #live part whenever the server says that the member's sets have changed.
let isLoading = false;
let isStale = false;

async function redraw() {
  const response = await fetch(location.href);
  if (response.status >= 500) throw new Error(`the server answered ${response.status}`);
  const fresh = new DOMParser().parseFromString(await response.text(), "text/html").getElementById("live");

  // The set was deleted or the session has ended, and the whole page says so.
  if (!fresh) return location.reload();

  const shown = document.getElementById("live");
  const choices = [...shown.querySelectorAll("select")].map((select) => [select.id, select.value]);
  shown.replaceWith(fresh);
  for (const [id, value] of choices) {
    const select = document.getElementById(id);
    if (select) select.value = value;
  }
}

// One request is made at a time, so that a late answer can't replace a newer one.
async function onChanged() {
  isStale = true;
  if (isLoading) return;
  isLoading = true;
  while (isStale) {
    isStale = false;
    try {
      await redraw();
    } catch {
      isStale = true;
      await new Promise((resolve) => setTimeout(resolve, 2000));
    }
  }
  isLoading = false;
}

new EventSource("/events").addEventListener("changed", onChanged);
