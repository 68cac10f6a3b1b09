#!/bin/sh
# Builds the library for Go, and runs the Go tests. It starts in the package's folder.
set -e

stet build patrol.stet --lib c -o go/patrol/lib
cd go
go vet ./...
go test -count=1 -race ./...
