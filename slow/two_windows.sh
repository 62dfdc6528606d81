#!/bin/sh
# Every pair of changes in two windows, which takes a few minutes. Run it from the project's top.
set -e
stet build
SITE=site/tmp/site test/two_windows.mjs --thorough
