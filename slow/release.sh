#!/bin/sh
# Releases programs that use the package, each from scratch and in a new project of its own.
#
# A program's release proves the package's claims again, without the searches that are saved in
# proofs/found. So it can fail though `stet prove` passes here. Run this after any change to the
# package's code or its proofs. It takes a few minutes.
set -eu

package=$(cd "$(dirname "$0")/.." && pwd)
work=$(mktemp -d)
trap 'rm -rf "$work"' EXIT

# Makes a project whose only code is what's on standard input, and releases it.
release() {
  echo "Releasing $1"
  stet new "$work/$1" tool empty > /dev/null
  cd "$work/$1"
  cat > src/main.stet
  stet add "$package" local/steering > /dev/null
  stet release --fresh
}

readme_example() {
  awk -v wanted="$1" '
    /^```/ { is_inside = /^```stet/ && ++count == wanted; next }
    is_inside
  ' "$package/README.md"
}

# An example shows what it prints in a comment, beside the print or on the line above it.
shown_output() {
  awk '
    { comment = $0; if (!sub(/^.*\/\/ /, "", comment)) comment = "" }
    /Console\.print/ && comment above != "" { print (comment != "" ? comment : above) }
    { above = /^ *\/\// ? comment : "" }
  '
}

examples=$(grep -c '^```stet' "$package/README.md")
for number in $(seq "$examples"); do
  readme_example "$number" | release "example$number"
  readme_example "$number" | shown_output > "$work/shown"
  "$work/example$number/out/main" > "$work/printed"
  diff "$work/shown" "$work/printed"
done

echo "Every program was released, and printed what it should."
