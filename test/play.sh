#!/bin/sh
# Starts the built server, opens its first screen in Chromium, and saves a picture in tmp/frames.png.
# It fails on a 500, or if the page is blank, or logs or throws an error.
# It's skipped if Chromium doesn't start. To have it fail instead, as in CI, remove --skip-without-chromium.
cd "$(dirname "$0")/.." || exit

# Chromium's helper processes outlive it for a moment, and still write to its profile. The script
# below removes its profile at once, which on a busy machine fails with ENOTEMPTY. So Chromium is
# given another profile, and that one is removed when the helpers have gone.
scratch=$(mktemp -d) || exit
clean_up() {
  for _ in $(seq 100); do
    pgrep -f "$scratch/profile" >/dev/null || break
    sleep 0.1
  done
  rm -rf "$scratch"
}
trap clean_up EXIT

if REAL_CHROME=$(command -v "${CHROME:-chromium}"); then
  cat >"$scratch/chromium" <<'END'
#!/bin/sh
for argument; do
  shift
  case $argument in
    --user-data-dir=*) set -- "$@" "--user-data-dir=$(dirname "$0")/profile" ;;
    *) set -- "$@" "$argument" ;;
  esac
done
exec "$REAL_CHROME" "$@"
END
  chmod +x "$scratch/chromium"
  export REAL_CHROME CHROME="$scratch/chromium"
fi

node "$STET_ROOT/web/browser/screenshots.mjs" --skip-without-chromium "$PROGRAM" tmp/frames.png
