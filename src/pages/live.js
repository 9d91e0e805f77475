// Redraws the page's #live part whenever the server says that the member's sets have changed.
const RETRY_MS = 2000;
let isLoading = false;
let isStale = false;
let events = null;

async function redraw() {
  const response = await fetch(location.href);
  const shown = document.getElementById("live");
  const hasTyped = [...document.querySelectorAll("input, textarea")].some((field) => field.value);
  if (response.status === 401 && hasTyped) {
    shown.textContent = "You've been signed out. To keep what you've typed, sign in again in another tab.";
    return;
  }

  if (response.status === 404 && hasTyped) {
    shown.textContent = "This set has been deleted.";
    return;
  }

  // The session has ended or the set was deleted, and the whole page says so.
  if (response.status === 401 || response.status === 404) return location.reload();

  const page = new DOMParser().parseFromString(await response.text(), "text/html");
  const [fresh, kept] = [page.getElementById("live"), page.getElementById("kept")];
  if (!fresh) throw new Error(`the server answered ${response.status}`);

  const choices = [...shown.querySelectorAll("select")].map((select) => [select.id, select.value]);
  const focused = document.activeElement;
  shown.replaceWith(fresh);
  if (kept && !document.getElementById("kept")) fresh.after(kept);
  if (focused !== document.activeElement) document.getElementById(focused.id)?.focus({ preventScroll: true });
  for (const [id, value] of choices) {
    const select = document.getElementById(id);
    if (select) select.value = value;
  }
}

// One request is made at a time, so that a late answer can't replace a newer one.
async function onChanged() {
  isStale = true;
  if (isLoading) return;
  isLoading = true;
  while (isStale) {
    isStale = false;
    try {
      await redraw();
    } catch {
      isStale = true;
      await new Promise((resolve) => setTimeout(resolve, RETRY_MS));
    }
  }
  isLoading = false;
}

// Each stream begins with an event, so nothing is missed between two of them.
function listen() {
  events?.close();

  // Over HTTP/1.1, all of a browser's tabs share six connections to the server.
  if (document.hidden) return;

  events = new EventSource("/events");
  events.addEventListener("changed", onChanged);
  events.addEventListener("error", () => {
    // The browser opens a stream again if it was lost, but not if it was refused.
    if (events.readyState !== EventSource.CLOSED) return;
    onChanged(); // The session may have ended.
    setTimeout(listen, RETRY_MS);
  });
}

document.addEventListener("visibilitychange", listen);
listen();
