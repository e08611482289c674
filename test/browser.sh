# Helpers for the scripts that print from a real browser. Sourcing this skips the script if there's
# no Chromium. It has no #! line, so it isn't run as a test itself.

if ! command -v chromium > /dev/null; then
  echo "Chromium isn't installed" > "$SKIP_FILE"
  exit 0
fi

browse() {
  chromium --headless --no-sandbox --disable-background-networking --user-data-dir=profile "$@"
}

# Prints a file with the default settings, and lists its pages' sizes to the nearest millimeter.
printed_pages() {
  browse --print-to-pdf="$1.pdf" "$1" >&2
  grep -a '^/MediaBox' "$1.pdf" | awk '{ printf "%.0f x %.0f\n", $4 * 25.4 / 72, $5 * 25.4 / 72 }'
}
