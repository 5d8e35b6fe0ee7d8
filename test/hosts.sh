#!/bin/sh
# Builds the library, and runs the Go package's tests against it. It runs in the project's folder.
set -e

stet build mealshares.stet --lib c -o go/lib
cd go
go vet ./...
go test -count=1 ./...
