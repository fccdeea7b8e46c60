#!/bin/sh
# Runs README.md's example, and compares what it prints with what's shown there. Inside this folder,
# the package is imported without its scope.
set -e
block() { sed -n "/^\`\`\`$1\$/,/^\`\`\`\$/p" README.md | sed '1d;$d'; }

mkdir -p tmp/readme
block stet | sed 's|observatory/tracetrigger|tracetrigger|' > tmp/readme/example.stet
stet run tmp/readme/example.stet > tmp/readme/printed
block text | diff - tmp/readme/printed
