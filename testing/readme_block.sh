#!/bin/sh
# Prints README.md's block of this language that has this number, as in `readme_block.sh stet 3`.
awk -v fence="\`\`\`$1" -v wanted="$2" '
  $0 == "```" { inside = 0 }
  inside { print }
  $0 == fence { inside = ++seen == wanted }
' "$(dirname "$0")/../README.md"
