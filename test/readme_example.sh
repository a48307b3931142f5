#!/bin/sh
# Runs README.md's first example, and compares what it prints with what README.md says it does.
set -eu

# Prints the first block of README.md that's in the given language.
first_block() {
  awk -v fence='```'"$1" '$0 == fence { inside = 1; next } inside && /^```/ { exit } inside' README.md
}

# Inside its own folder, the package goes by its name alone.
mkdir -p tmp/readme
first_block stet | sed 's|^import text/|import |' > tmp/readme/main.stet
stet run tmp/readme/main.stet > tmp/readme/printed.txt
first_block text | diff - tmp/readme/printed.txt
