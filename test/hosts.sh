#!/bin/sh
# Builds the package for the browser, in both forms, and calls each from JavaScript.
set -e

if ! command -v node >/dev/null; then
  echo "node isn't installed" >"$SKIP_FILE"
  exit 0
fi

for form in js wasm; do
  stet build factorizer.stet --lib $form -o tmp/hosts/$form
  stet build test/hosts/encoders.stet --lib $form -o tmp/hosts/$form-encoders
  node test/hosts/check.mjs tmp/hosts/$form/index.js tmp/hosts/$form-encoders/index.js
done
