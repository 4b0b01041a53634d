#!/bin/sh
# Times `stet add` with an empty cache, taking turns with a commit whose time was acceptable. Run it
# from the project's top, on an idle machine. It takes about three minutes.
set -eu

baseline=78d0e99
package=$PWD
work=$(mktemp -d)
trap 'rm -rf "$work"' EXIT
mkdir "$work/baseline"
git archive "$baseline" | tar -x -C "$work/baseline"

seconds_to_add() {
  rm -rf "$work/caller" "$work/cache"
  mkdir "$work/caller"
  cd "$work/caller"
  cp "$1/package.stet" .
  start=$(date +%s)
  STET_CACHE="$work/cache" stet add "$1" local/fairshares > "$work/said" 2>&1 ||
    { cat "$work/said" >&2; exit 1; }
  echo $(($(date +%s) - start))
}

baseline_total=0 total=0
for _ in 1 2 3; do
  before=$(seconds_to_add "$work/baseline")
  now=$(seconds_to_add "$package")
  echo "$baseline took $before s, and this package took $now s"
  baseline_total=$((baseline_total + before)) total=$((total + now))
done

# Runs of one commit differ by up to a fifth.
if [ $((total * 5)) -gt $((baseline_total * 6)) ]; then
  echo "FAILED: adding the package has got slower"
  exit 1
fi
