#!/bin/sh
# Starts the built server, opens its first screen in Chromium, and saves a picture in tmp/frames.png.
# It fails on a 500, or if the page is blank, or logs or throws an error.
# It's skipped if Chromium doesn't start. To have it fail instead, as in CI, remove --skip-without-chromium.

# On a busy machine, Chromium is still writing to its profile when screenshots.mjs removes that, which
# then fails. So this starts it with the profile in this script's own folder.
export REAL_CHROME="${CHROME:-${CHROME_PATH:-chromium}}" CHROME="$PWD/start-chromium"
cat > "$CHROME" <<'END'
#!/bin/sh
for flag; do
  shift
  case $flag in --user-data-dir=*) flag="--user-data-dir=$(dirname "$0")/profile" ;; esac
  set -- "$@" "$flag"
done
exec "$REAL_CHROME" "$@"
END
chmod +x "$CHROME"

cd "$(dirname "$0")/.." || exit
exec node "$STET_ROOT/web/browser/screenshots.mjs" --skip-without-chromium "$PROGRAM" tmp/frames.png
