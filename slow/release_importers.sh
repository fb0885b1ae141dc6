#!/bin/sh
# Releases and runs the programs of test/importer.sh, which takes a few minutes. Run it from the
# project's top. A release proves the package's `proved require` lines again, which can fail there
# even though it passes here. With --fresh, the result doesn't depend on this machine's cache.
set -eu

BUILD_IMPORTER='stet release --fresh' exec sh test/importer.sh
