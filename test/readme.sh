#!/bin/sh
# Runs each of README.md's examples, and compares what it prints with the text that follows it.
set -eu

mkdir -p tmp
folder=$(mktemp -d tmp/readme.XXXXXX)
trap 'rm -r "$folder"' EXIT

# Inside its own project, the package is imported as plain `lda`.
awk -v folder="$folder" '
  /^```stet$/ { file = folder "/example" ++count ".stet"; next }
  /^```text$/ { file = folder "/example" count ".txt"; next }
  /^```$/ { file = "" }
  file != "" { sub(/^import cable\/lda/, "import lda"); print > file }
' README.md

for example in "$folder"/example*.stet; do
  stet run "$example" > "$folder/printed"
  diff "${example%.stet}.txt" "$folder/printed"
done
