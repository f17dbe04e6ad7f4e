#!/bin/sh
# Adds the package to a new project, as a user would, and runs the README's examples there.
set -eu

package=$PWD
project=$(mktemp -d)
trap 'rm -rf "$project"' EXIT
cd "$project"

# Prints the README's code block that has the given language and number.
readme_block() {
  awk -v start="\`\`\`$1" -v number="$2" \
    '$0 == "```" { inside = 0 } inside; $0 == start { inside = ++seen == number }' \
    "$package/README.md"
}

stet new . tool empty > new.log
stet add "$package" local/lazygreedy > add.log 2>&1
if grep terminate add.log; then
  echo "an importer is warned of a loop that may not end"
  exit 1
fi

for example in $(seq "$(grep -c '^```stet$' "$package/README.md")"); do
  readme_block stet $example > src/main.stet
  readme_block text $example > expected.txt
  stet run src/main.stet > printed.txt
  diff expected.txt printed.txt
done
