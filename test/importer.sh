#!/bin/sh
# Adds the package to a new program, and runs the README's examples there. That program has no
# claims, so it shouldn't have to prove any of the package's.
set -eu

package=$PWD
work=$(mktemp -d)
trap 'rm -rf "$work"' EXIT

cd "$work"
stet new user tool empty
cd user
stet add "$package" me/headermap
echo "  may use Random" >> package.stet

# Runs the example under this heading, and compares what it prints with this text.
check_example() {
  sed -n "/^$1\$/,/^    }\$/s/^    //p" "$package/README.md" > src/main.stet
  stet prove > ../report 2>&1 || { cat ../report; exit 1; }
  if grep '^Proved' ../report; then
    echo "an importer had to prove the package's claims"
    exit 1
  fi

  stet run src/main.stet > ../output
  printf "$2" | cmp - ../output
}

check_example '# headermap' 'a=1\nb=2\nHost: example.com\r\nSet-Cookie: a=1\r\nSET-COOKIE: b=2\r\n\n'
check_example '## Folding long lines' 'Subject: one two\r\n three four five six\r\n\n'
check_example '## Reading a block' '2 headers, and then hello\n'
