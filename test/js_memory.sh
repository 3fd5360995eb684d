#!/bin/sh
# Checks how much memory sketches take in a build for JavaScript, which Stet's own tests can't see.
set -eu

if ! command -v node > /dev/null; then
  echo "node isn't installed" > "$SKIP_FILE"
  exit 0
fi

built=$(mktemp -d)
trap 'rm -rf "$built"' EXIT
stet build hosts/shelf.stet --lib js -o "$built"

# With one thread, nothing is still being compiled or freed while the memory is read.
node --expose-gc --single-threaded hosts/js_memory.mjs "$built/index.js"
