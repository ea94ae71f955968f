#!/bin/sh
# High contrast mode paints every background as the paper, and ticks and dots are drawn as
# backgrounds. A page test can't turn that mode on, so this gives the style sheet to Chromium itself.
set -eu
folder=$(mktemp -d)
trap 'rm -rf "$folder"' EXIT

cat > "$folder/marks.html" <<END
<style>$(cat "$(dirname "$0")/../site/style.css")</style>
<input type="checkbox" class="tick-box" checked>
<span class="tick-box is-ticked"></span>
<i class="dot" style="background-color: red"></i>
<script>
  const fill = (tag, part) => getComputedStyle(document.querySelector(tag), part).backgroundColor
  const marks = [fill("input", "::after"), fill("span", "::after"), fill("i")]
  const showing = marks.filter(mark => mark != fill("body")).length
  document.title = matchMedia("(forced-colors: active)").matches ? showing + " of 3" : "not forced"
</script>
END

showing=$(
  "${CHROME_PATH:-${CHROME:-chromium}}" --headless --no-sandbox --user-data-dir="$folder/profile" \
    --force-high-contrast --dump-dom "file://$folder/marks.html" 2>/dev/null |
    sed -n 's|.*<title>\(.*\)</title>.*|\1|p'
)

echo "Marks that show in high contrast: $showing"
[ "$showing" = "3 of 3" ]
