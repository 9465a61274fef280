#!/bin/sh
# Builds one of these checks as a user's program is built, and runs it. Any more arguments go to
# `stet build`. A .stet script in test/ would get a development build, which has no vector
# instructions.
set -e
name=$1
shift
folder=$(mktemp -d)
trap 'rm -rf "$folder"' EXIT
stet build "checks/$name.stet" "$@" -o "$folder/$name"
"$folder/$name"
