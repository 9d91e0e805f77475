// Runs the built server's live.js on that server's own pages and events, in a stand-in for a tab.
import assert from "node:assert/strict";
import { spawn } from "node:child_process";
import { once } from "node:events";
import { setTimeout as sleep } from "node:timers/promises";
import vm from "node:vm";

const INVERSION = [[-1, 0, 0], [0, -1, 0], [0, 0, -1]];
let cookie = "";

function call(method, path, body, signal) {
  const headers = { cookie, "content-type": "application/json" };
  return fetch(process.env.URL + path, { method, headers, body: body && JSON.stringify(body), signal });
}

async function signIn(path) {
  const response = await call("POST", path, { name: "ann", password: "a long password" });
  cookie = response.headers.get("set-cookie").split(";")[0];
}

async function post(name) {
  const response = await call("POST", "/sets", { name, generators: [{ rotation: INVERSION }] });
  return (await response.json()).id;
}

async function until(what, isTrue) {
  for (const deadline = Date.now() + 30_000; !isTrue(); await sleep(5)) {
    assert(Date.now() < deadline, `it never happened that ${what}`);
  }
}

// As much of a document as the script uses: the live part, the controls in it, the kept part and the fields.
function parse(html) {
  const document = Object.assign(new EventTarget(), {
    activeElement: null,
    live: null,
    kept: html.includes('<section id="kept">') ? { id: "kept", html: html.split('<section id="kept">')[1] } : null,
    fields: [...html.matchAll(/<(?:input|textarea) /g)].map(() => ({ value: "" })),
    querySelectorAll: (selector) => (selector === "input, textarea" ? document.fields : []),
    getElementById: (id) =>
      [document.live, document.kept, ...(document.live?.controls ?? [])].find((node) => id && node?.id === id) ?? null,
  });

  const part = html.match(/<div id="live">(.*)<\/div>\s*<script/s)?.[1];
  if (part === undefined) return document;

  const live = (document.live = {
    id: "live",
    html: part,
    owner: document,
    controls: [...part.matchAll(/<(a|button|select)\b[^>]*>(?:<option value="([^"]*)")?/g)].map(
      ([markup, tag, value]) => ({
        markup: markup.split(">")[0],
        tag,
        value,
        id: markup.match(/ id="([^"]+)"/)?.[1] ?? "",
        focus() {
          live.owner.activeElement = this;
        },
      }),
    ),
    set textContent(text) {
      Object.assign(live, { html: text, controls: [] });
    },
    querySelectorAll: (selector) => live.controls.filter((control) => control.tag === selector),
    after(kept) {
      assert.equal(live.owner.live, live);
      assert.equal(live.owner.kept, null, "the page has two boxes");
      live.owner.kept = kept;
    },
    replaceWith(fresh) {
      assert.equal(live.owner.live, live);
      if (live.controls.includes(live.owner.activeElement)) live.owner.activeElement = null;
      live.owner.live = Object.assign(fresh, { owner: live.owner });
    },
  });
  return document;
}

// `tab.network` is given each response on its way to the script, and may hold it up or replace it.
// `tab.streamNetwork` is given each request for the event stream, and may answer it instead.
async function openTab(path, { hidden = false, html } = {}) {
  html ??= await (await call("GET", path)).text();
  const tab = { document: Object.assign(parse(html), { hidden }), network: (response) => response };
  Object.assign(tab, { events: 0, loading: 0, reloads: 0, pauses: [], streams: new Set() });
  tab.setHidden = (hidden) => {
    tab.document.hidden = hidden;
    tab.document.dispatchEvent(new Event("visibilitychange"));
  };
  tab.streamNetwork = (send) => send();
  tab.loseStream = () => tab.streams.forEach((connection) => connection.abort());
  tab.shows = (text) => until(`${path} shows ${text}`, () => tab.document.live.html.includes(text));

  // As the HTML standard has it, a stream that's lost is opened again, and one that's refused isn't.
  class EventSource extends EventTarget {
    static CLOSED = 2;
    readyState = 0;

    constructor(url) {
      super();
      tab.refuseStream = () => this.#refuse();
      this.#follow(url);
    }

    close() {
      this.readyState = EventSource.CLOSED;
      this.connection.abort();
    }

    #refuse() {
      if (this.readyState === EventSource.CLOSED) return;
      this.close();
      this.dispatchEvent(new Event("error"));
    }

    async #follow(url) {
      while (this.readyState !== EventSource.CLOSED) {
        const isRefused = await this.#read(url).catch(() => false);
        if (this.readyState === EventSource.CLOSED) return;
        if (isRefused) return this.#refuse();
        this.dispatchEvent(new Event("error"));
        await sleep(10);
      }
    }

    async #read(url) {
      const connection = (this.connection = new AbortController());
      tab.streams.add(connection);
      try {
        const response = await tab.streamNetwork(() => call("GET", url, undefined, connection.signal));
        if (response.status !== 200) return true;

        let unread = "";
        for await (const chunk of response.body.pipeThrough(new TextDecoderStream())) {
          const events = (unread + chunk).split("\n\n");
          unread = events.pop();
          for (const event of events) {
            const name = event.match(/^event: ?(.*)$/m)?.[1];
            if (name === undefined) continue;
            tab.events += 1;
            this.dispatchEvent(new Event(name));
          }
        }
      } finally {
        tab.streams.delete(connection);
      }
    }
  }

  const script = await call("GET", html.match(/<script type="module" src="([^"]+)"/)[1]);
  vm.runInNewContext(`"use strict";${await script.text()}`, {
    document: tab.document,
    location: { href: path, reload: () => void (tab.reloads += 1) },
    DOMParser: class {
      parseFromString = parse;
    },
    EventSource,
    setTimeout(resume, ms) {
      tab.pauses.push(ms);
      setTimeout(resume, 10);
    },
    async fetch(url) {
      tab.loading += 1;
      try {
        return await tab.network(await call("GET", url));
      } finally {
        tab.loading -= 1;
      }
    },
  });

  await until("the first event comes", () => hidden || tab.events > 0);
  return tab;
}

const server = spawn(process.env.PROGRAM, { stdio: ["ignore", "pipe", "inherit"] });
try {
  await once(server.stdout, "data");
  await signIn("/join");

  // The page follows its member's sets.
  const home = await openTab("/");
  const ids = [await post("first"), await post("second")];
  await home.shows("2 of 2 done");

  // The groups that were picked for a comparison stay picked, and the menu keeps the focus.
  const menus = () => home.document.live.querySelectorAll("select");
  const picked = () => menus().map((select) => select.value);
  assert.equal(picked().length, 2);
  menus().forEach((select, at) => (select.value = ids[at]));
  menus()[1].focus();
  await post("third");
  await home.shows("3 of 3 done");
  assert.deepEqual(picked(), ids);
  assert(home.document.activeElement === menus()[1], "the menu lost the keyboard's focus");

  // So does every other control, on each page that's redrawn.
  for (const path of ["/", `/app/sets/${ids[0]}`]) {
    const tab = await openTab(path);
    for (const { markup } of tab.document.live.controls) {
      const shown = tab.document.live;
      shown.controls.find((control) => control.markup === markup).focus();
      tab.loseStream();
      await until("it's redrawn", () => tab.document.live !== shown && tab.streams.size === 1);
      assert.equal(tab.document.activeElement?.markup, markup, `${markup}> lost the keyboard's focus`);
    }
    tab.setHidden(true);
  }

  // While an answer is late, no other request is made, and what changes meanwhile isn't missed.
  const held = [];
  home.network = (response) => new Promise((resolve) => held.push(() => resolve(response)));
  await post("fourth");
  await until("an answer is held up", () => held.length > 0);
  const events = home.events;
  await post("fifth");
  await until("another event comes", () => home.events > events);
  await sleep(1500);
  assert.equal(home.loading, 1);
  home.network = (response) => response;
  held[0]();
  await home.shows("5 of 5 done");

  // After a server error or a lost connection, it pauses and tries again without another event.
  const failures = [() => new Response("", { status: 503 }), () => Promise.reject(new Error("lost"))];
  for (const [at, failure] of failures.entries()) {
    home.network = failure;
    home.pauses = [];
    await post("more");
    await until("it has tried three times", () => home.pauses.length >= 3);
    await sleep(1500);
    home.network = (response) => response;
    await home.shows(`${6 + at} of ${6 + at} done`);
    assert(home.pauses.every((ms) => ms >= 1000));
  }
  assert.equal(home.reloads, 0);

  // The server restarts behind a proxy, which answers 502 meanwhile.
  let refusals = 0;
  home.streamNetwork = async () => ((refusals += 1), new Response("", { status: 502 }));
  home.loseStream();
  await until("the stream is refused", () => refusals > 0);
  await until("the page is quiet", () => home.loading === 0);
  home.streamNetwork = (send) => send();
  await post("after a restart");
  await home.shows("8 of 8 done");

  // However the stream, the page or both fail, it catches up by itself once they work again.
  let count = 8;
  for (const status of ["lost", 403, 408, 421, 429, 500, 502, 503, 504]) {
    for (const parts of [["streamNetwork"], ["network"], ["streamNetwork", "network"]]) {
      const working = { network: home.network, streamNetwork: home.streamNetwork };
      let tries = 0;
      for (const part of parts) {
        home[part] = async () => {
          tries += 1;
          if (status === "lost") throw new Error("lost");
          return new Response("", { status });
        };
      }
      home.loseStream();
      await post("during an outage");
      await until(`${parts} is tried again after ${status}`, () => tries >= 5);
      Object.assign(home, working);
      count += 1;
      await home.shows(`${count} of ${count} done`);
      await until("it has one stream", () => home.streams.size === 1);
    }
  }
  assert.equal(home.reloads, 0);
  assert(home.pauses.every((ms) => ms >= 1000));

  // A browser has only six HTTP/1.1 connections to a server, for all of its tabs.
  const tabs = [home];
  const streamCount = () => tabs.reduce((sum, tab) => sum + tab.streams.size, 0);
  for (let i = 0; i < 6; i += 1) {
    tabs.at(-1).setHidden(true);
    await until(`a connection is free for tab ${i + 2}`, () => streamCount() < 6);
    tabs.push(await openTab(`/app/sets/${ids[1]}`));
  }
  tabs.at(-1).setHidden(true);
  home.setHidden(false);

  // Whatever happens in whatever order, a tab has one stream while it's shown and none while it isn't.
  const steps = {
    hide: (tab) => tab.setHidden(true),
    show: (tab) => tab.setHidden(false),
    lose: (tab) => tab.loseStream(),
    refuse: (tab) => tab.refuseStream?.(),
  };
  const names = Object.keys(steps);
  for (const hidden of [false, true]) {
    for (const order of names.flatMap((a) => names.flatMap((b) => names.map((c) => [a, b, c])))) {
      const tab = await openTab("/", { hidden });
      for (const name of order) steps[name](tab);
      await sleep(30);
      const wanted = tab.document.hidden ? 0 : 1;
      await until(`it has ${wanted} streams after ${order}`, () => tab.streams.size === wanted);
      tab.setHidden(true);
    }
  }

  // A tab that's shown again catches up.
  home.setHidden(true);
  await post("while hidden");
  count += 1;
  home.setHidden(false);
  await home.shows(`${count} of ${count} done`);

  // A page that was opened while its set was queued gets the box for atoms and the form for a copy once it closes.
  const closedPage = await (await call("GET", `/app/sets/${ids[0]}`)).text();
  const early = await openTab(`/app/sets/${ids[0]}`, { html: closedPage.replace(/<section id="kept">.*<\/section>/s, "") });
  await until("the box appears", () => early.document.kept?.html.includes('<textarea name="atoms"'));
  assert(early.document.kept.html.includes('<input name="origin"'));
  early.setHidden(true);

  // After an answer or a refusal, the page is still redrawn, and the box and the answer are left alone.
  const action = closedPage.match(/action="([^"]+)">\s*<label>Atoms/)[1];
  const checked = [];
  for (const form of [{ atoms: "Na1 0 0 0" }, { atoms: "Na1 0 0" }, { atoms: "Na1 0 0", download: "true" }]) {
    const reply = await fetch(process.env.URL + action, { method: "POST", headers: { cookie }, body: new URLSearchParams(form) });
    const tab = await openTab(action, { html: await reply.text() });
    const { live, kept, fields } = tab.document;
    assert(kept.html.includes(`>${form.atoms}</textarea>`) && !live.html.includes("<textarea"));
    fields[0].value = form.atoms;
    tab.loseStream();
    await until("it's redrawn", () => tab.document.live !== live);
    assert.equal(tab.document.kept, kept);
    checked.push(tab);
  }

  // So it is after a copy is refused, and the name and the origin are left alone.
  {
    const address = closedPage.match(/action="([^"]+\/copy)">/)[1];
    const body = new URLSearchParams({ name: "my copy", origin: "1/4,0" });
    const reply = await fetch(process.env.URL + address, { method: "POST", headers: { cookie }, body });
    const tab = await openTab(address, { html: await reply.text() });
    const { live, kept, fields } = tab.document;
    assert(kept.html.includes('value="my copy"') && kept.html.includes('value="1/4,0"') && !live.html.includes("<input"));
    fields[2].value = "1/4,0";
    tab.loseStream();
    await until("it's redrawn", () => tab.document.live !== live);
    assert(tab.document.live.html.includes("order 2"));
    assert.equal(tab.document.kept, kept);
    checked.push(tab);
  }

  // A deleted set's page is loaded again as a whole, unless that would lose what's typed.
  const page = await openTab(`/app/sets/${ids[0]}`);
  await page.shows("order 2");
  assert.equal(page.reloads, 0);
  await call("DELETE", `/sets/${ids[0]}`);
  await until("the page is loaded again", () => page.reloads > 0);
  for (const tab of checked) {
    await tab.shows("has been deleted");
    assert.equal(tab.reloads, 0);
    tab.setHidden(true);
  }

  // So is a page whose session has ended, unless that would lose what the member has typed.
  const untouched = await openTab("/");
  home.document.fields[1].value = "-x,y,-z+1/2";
  await call("POST", "/logout");
  for (const tab of [home, untouched]) tab.loseStream();
  await until("the untouched page is loaded again", () => untouched.reloads > 0);
  await home.shows("signed out");
  await signIn("/login");
  await home.shows(`${count - 1} of ${count - 1} done`);
  assert.equal(home.reloads, 0);
} finally {
  server.kill("SIGKILL");
}
process.exit(0);
