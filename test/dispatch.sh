#!/bin/sh
# Runs the old Go module's own tests.
set -e
export GOCACHE="$PWD/go-cache"
cd "$(dirname "$0")/.."
go test ./dispatch
