#!/bin/sh
# Runs test/picture.mjs on a GPU that's drawn in software, and really restarts it.
set -e
cd "$(dirname "$0")/.."
stet build
SITE=site/tmp/site test/picture.mjs --real-gpu
