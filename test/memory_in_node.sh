#!/bin/sh
# Builds a library for JavaScript, and runs memory_in_node.mjs on it.
set -eu

if ! command -v node > /dev/null; then
  echo "node isn't installed" > "$SKIP_FILE"
  exit 0
fi

built=$(mktemp -d)
trap 'rm -rf "$built"' EXIT
stet build measured/node_library.stet --lib js -o "$built"

# With one thread, nothing is still being compiled or freed while the memory is read.
node --expose-gc --single-threaded test/memory_in_node.mjs "$built/index.js"
