#!/bin/sh
# After 75 seconds the browser has put the first layer on disk, so the crash leaves an older wall
# there. Run this from the project's top.
set -eu
stet build
SITE=site/tmp/site test/crash.mjs 75
