// Runs the built server's live.js on that server's own pages and events, in a stand-in for a tab.
import assert from "node:assert/strict";
import { spawn } from "node:child_process";
import { once } from "node:events";
import { setTimeout as sleep } from "node:timers/promises";
import vm from "node:vm";

const INVERSION = [[-1, 0, 0], [0, -1, 0], [0, 0, -1]];
let cookie = "";

function call(method, path, body) {
  const headers = { cookie, "content-type": "application/json" };
  return fetch(process.env.URL + path, { method, headers, body: body && JSON.stringify(body) });
}

async function post(name) {
  const response = await call("POST", "/sets", { name, generators: [{ rotation: INVERSION }] });
  return (await response.json()).id;
}

async function until(what, isTrue) {
  for (const deadline = Date.now() + 30_000; !isTrue(); await sleep(5)) {
    assert(Date.now() < deadline, `it never happened that ${what}`);
  }
}

// As much of a document as the script uses: the live part, and the menus in it.
function parse(html) {
  const document = {
    live: null,
    getElementById: (id) =>
      [document.live, ...(document.live?.selects ?? [])].find((node) => node?.id === id) ?? null,
  };

  const part = html.match(/<div id="live">(.*)<\/div>\s*<script/s)?.[1];
  if (part === undefined) return document;

  const menus = [...part.matchAll(/<select[^>]* id="([^"]+)".*?<option value="([^"]*)"/gs)];
  const selects = menus.map(([, id, value]) => ({ id, value }));
  document.live = {
    id: "live",
    html: part,
    selects,
    querySelectorAll: (selector) => (selector === "select" ? selects : []),
    replaceWith(fresh) {
      assert.equal(this.owner.live, this);
      this.owner.live = Object.assign(fresh, { owner: this.owner });
    },
    owner: document,
  };
  return document;
}

// `tab.network` is given each response on its way to the script, and may hold it up or replace it.
async function openTab(path) {
  const html = await (await call("GET", path)).text();
  const tab = { document: parse(html), network: (response) => response };
  Object.assign(tab, { events: 0, loading: 0, reloads: 0, pauses: [] });
  tab.shows = (text) => until(`${path} shows ${text}`, () => tab.document.live.html.includes(text));

  class EventSource {
    constructor(url) {
      this.url = url;
    }

    async addEventListener(name, listener) {
      let unread = "";
      try {
        const stream = (await call("GET", this.url)).body.pipeThrough(new TextDecoderStream());
        for await (const chunk of stream) {
          const events = (unread + chunk).split("\n\n");
          unread = events.pop();
          for (const event of events) {
            if (event.match(/^event: ?(.*)$/m)?.[1] !== name) continue;
            tab.events += 1;
            listener();
          }
        }
      } catch {} // The server has been stopped.
    }
  }

  const script = await call("GET", html.match(/<script type="module" src="([^"]+)"/)[1]);
  vm.runInNewContext(`"use strict";${await script.text()}`, {
    document: tab.document,
    location: { href: path, reload: () => void (tab.reloads += 1) },
    DOMParser: class {
      parseFromString = parse;
    },
    EventSource,
    setTimeout(resume, ms) {
      tab.pauses.push(ms);
      setTimeout(resume, 10);
    },
    async fetch(url) {
      tab.loading += 1;
      try {
        return await tab.network(await call("GET", url));
      } finally {
        tab.loading -= 1;
      }
    },
  });

  await until("the first event comes", () => tab.events > 0);
  return tab;
}

const server = spawn(process.env.PROGRAM, { stdio: ["ignore", "pipe", "inherit"] });
try {
  await once(server.stdout, "data");
  const joined = await call("POST", "/join", { name: "ann", password: "a long password" });
  cookie = joined.headers.get("set-cookie").split(";")[0];

  // The page follows its member's sets.
  const home = await openTab("/");
  const ids = [await post("first"), await post("second")];
  await home.shows("2 of 2 done");

  // The groups that were picked for a comparison stay picked.
  const picked = () => home.document.live.selects.map((select) => select.value);
  assert.equal(picked().length, 2);
  home.document.live.selects.forEach((select, at) => (select.value = ids[at]));
  await post("third");
  await home.shows("3 of 3 done");
  assert.deepEqual(picked(), ids);

  // While an answer is late, no other request is made, and what changes meanwhile isn't missed.
  const held = [];
  home.network = (response) => new Promise((resolve) => held.push(() => resolve(response)));
  await post("fourth");
  await until("an answer is held up", () => held.length > 0);
  const events = home.events;
  await post("fifth");
  await until("another event comes", () => home.events > events);
  await sleep(1500);
  assert.equal(home.loading, 1);
  home.network = (response) => response;
  held[0]();
  await home.shows("5 of 5 done");

  // After a server error or a lost connection, it pauses and tries again without another event.
  const failures = [() => new Response("", { status: 503 }), () => Promise.reject(new Error("lost"))];
  for (const [at, failure] of failures.entries()) {
    home.network = failure;
    home.pauses = [];
    await post("more");
    await until("it has tried three times", () => home.pauses.length >= 3);
    await sleep(1500);
    home.network = (response) => response;
    await home.shows(`${6 + at} of ${6 + at} done`);
    assert(home.pauses.every((ms) => ms >= 1000));
  }
  assert.equal(home.reloads, 0);

  // A deleted set's page is loaded again as a whole.
  const page = await openTab(`/app/sets/${ids[0]}`);
  await page.shows("order 2");
  assert.equal(page.reloads, 0);
  await call("DELETE", `/sets/${ids[0]}`);
  await until("the page is loaded again", () => page.reloads > 0);
} finally {
  server.kill("SIGKILL");
}
process.exit(0);
