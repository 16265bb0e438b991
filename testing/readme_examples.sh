#!/bin/sh
# Usage: readme_examples.sh FOLDER
#
# Writes each of README.md's programs to FOLDER/LINE.stet, where LINE is its line there. The `text`
# block that follows it, which shows what it prints, goes to FOLDER/LINE.txt.
awk -v folder="$1" '
  $0 == "```" { file = "" }
  file { print > file }
  /^```stet/ { example = folder "/" NR; file = example ".stet" }
  $0 == "```text" && example { file = example ".txt"; example = "" }
' "$(dirname "$0")/../README.md"
