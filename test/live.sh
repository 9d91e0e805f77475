#!/bin/sh
# Tests the script that redraws a page. There's no browser here, so it runs in Node.js.
if ! command -v nodejs > /dev/null; then
  echo "nodejs isn't installed" > "$SKIP_FILE"
  exit 0
fi

exec nodejs "$(dirname "$0")/support/live.mjs"
