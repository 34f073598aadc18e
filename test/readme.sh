#!/bin/sh
# Runs each example in README.md from a new project, as a user would, and compares what it prints
# with the block that follows it. Then does the same for the demo, with its copy of the watchdog.
set -eu

package=$PWD
project=$(mktemp -d)
trap 'rm -rf "$project"' EXIT
cd "$project"
mkdir src
cp "$package/package.stet" .
stet add "$package" vessel/satmodem

# Prints README.md's fenced block with this number, counting from 1.
block() {
  awk -v wanted="$1" '/^```/ { fences++; next } fences == 2 * wanted - 1' "$package/README.md"
}

examples=$(grep -c '^```stet' "$package/README.md")
for example in $(seq "$examples"); do
  block $((2 * example - 1)) > src/main.stet
  stet run > printed.txt
  block $((2 * example)) | diff - printed.txt
done

for file in main.stet watchdog.stet; do
  sed 's|^import satmodem|import vessel/satmodem|' "$package/demo/$file" > "src/$file"
done

stet run > printed.txt
diff "$package/demo/expected.txt" printed.txt
