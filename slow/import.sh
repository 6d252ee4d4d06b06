#!/bin/sh
# Follows README.md in a new project: adds the package, proves and releases the first example, and
# compares what it prints. Run it from the package's folder.
#
# A user's project proves the package's claims again, without proofs/found/. So a claim can pass
# here and still stop every user's release.
set -eu

package=$PWD
project=$(mktemp -d)
trap 'rm -rf "$project"' EXIT

# Prints README.md's first block of code in a language.
first_block() {
  awk -v fence="\`\`\`$1" 'inside && /^```/ { exit } inside; $0 == fence { inside = 1 }' \
    "$package/README.md"
}

# This machine's cache could also hold a proof that a user wouldn't find.
export STET_CACHE="$project/cache"

mkdir "$project/example"
cd "$project/example"
stet new . tool
rm -r src/* test
first_block stet > src/main.stet
stet add "$package" local/scopebreaker
stet prove
stet release -o out/example
out/example > printed.txt
first_block text | diff - printed.txt
