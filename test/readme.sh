#!/bin/sh
# Follows README.md as a new user would. Each of its programs has to print what's shown below it.
set -eu

package=$PWD
folder=$(mktemp -d)
trap 'rm -rf "$folder"' EXIT
cd "$folder"

# The nth example goes in n.stet, and what it should print in n.text.
awk '
  /^```stet$/ { file = ++n ".stet"; printf "" > (n ".text"); next }
  /^```text$/ { file = n ".text"; next }
  /^```/ { file = ""; next }
  file { print > file }
' "$package/README.md"

stet new desk tool empty
cd desk
stet add "$package" desk/recalls
awk '
  { print }
  /^package desk\/recalls/ { print "  may use files" }
  /^limits/ { print "  may edit journal"; print "  may edit elsewhere" }
' package.stet > ../package.stet
mv ../package.stet package.stet

for n in $(seq "$(grep -c '^```stet$' "$package/README.md")"); do
  cp "../$n.stet" src/main.stet
  grep -q '^fn main' src/main.stet || printf '\nfn main() {}\n' >> src/main.stet
  stet run > ../printed
  diff "../$n.text" ../printed
done
